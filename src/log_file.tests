import ./random_logs { Forum, hour, random_forum, untidy_forum }
import ./report { Status }
import ./samples {
  day, granted, ledger_of, log_text, on, removal, removed, sample_policy, three_strikes, warned,
  warned_for,
}
import ./statuses { blocks_in, rungs_in }

const x_as_abuse =
  `{"type": "removed", "at": "2026-01-02T02:00:00+02:00", "member": "ann", "post": "x",`
    + ` "category": "abuse", "posted_at": "2026-01-01T00:00:00Z", "moderator": "mo"}`

test "offsets, extra fields, blank lines and CR LF are accepted" {
  ledger = replay(sample_policy(), "\r\n{x_as_abuse}\r\n\r\n", day(1))
  expect ledger.blocked_until("ann", :posting, day(1)) == :at(day(3))
  expect replay(sample_policy(), "", day(1)).member_names().is_empty()
}

test "lines are put in time order, and those after the chosen time are left out" {
  log = three_strikes()
  expect replay(sample_policy(), log_text(log.reversed()), day(10)) == ledger_of(log)
  expect replay(sample_policy(), log_text(log), day(10) - 1us) == ledger_of(log[..4])
}

test "a line that isn't well formed refuses the log, even if it's after the chosen time" {
  bad = each(
    "not JSON",
    `{"type": "banned"}`,
    x_as_abuse.replace(`"ann"`, `""`).replace(`"x"`, `"y"`),
    x_as_abuse.replace("posted_at", "posted").replace(`"x"`, `"y"`),
    `{"type": "warned", "at": "2026-01-03T00:00:00Z", "member": "ann", "posts": []}`,
    `{"type": "warned", "at": "2026-01-03T00:00:00Z", "member": "ann", "posts": ["x"], "category": 7}`,
    `{"type": "appeal", "at": "2026-01-03T00:00:00Z", "member": "ann", "posts": ["x"]}`,
  )
  expect replay(sample_policy(), "{x_as_abuse}\n\n{bad}", day(each(1, 9))) fails BadLine {
    line_number: 3,
    ..,
  }
}

test "a line that's refused holds back its member, by its number" {
  bad = each(
    x_as_abuse.replace("abuse", "spam"),
    `{"type": "warned", "at": "2026-01-01T00:00:00Z", "member": "ann", "posts": ["x"]}`,
  )
  expect replay(sample_policy(), "{x_as_abuse}\n\n{bad}", day(9)).held_back()
    is [Hold { member: "ann", line_number: 3, .. }]
}

test "the lines after a refused one are read as usual" {
  log = [removed("a", day(0), "puns"), removed("b", day(1)), removed("b", day(2), member: "bob")]
  expect replay(sample_policy(), log_text(log), day(9)).held_back().map(hold => hold.reason)
    == ["the policy has no ladder for puns", "post b is already removed"]
}

test "a repeat is passed over, however its fields are written" {
  repeat = each(
    x_as_abuse,
    x_as_abuse.replace(`"mo"`, `"jo"`),
    x_as_abuse.replace("T02:00:00+02:00", "T00:00:00Z"),
  )
  expect replay(sample_policy(), "{x_as_abuse}\n{repeat}\n{repeat}", day(9))
    == replay(sample_policy(), x_as_abuse, day(9))
}

test "a repeat that can be accepted is an event of its own" {
  log = [removed("x", day(0), "abuse"), granted(["x"], day(0)), removed("x", day(0), "abuse")]
  expect replay(sample_policy(), log_text(log), day(1)).blocked_until("ann", :posting, day(1))
    == :at(day(2))
}

test "replaying a log is the same as recording its events" (seed: u64) {
  forum = random_forum(seed)
  expect replay(forum.policy, log_text(forum.log), day(99)) == ledger_of(forum.log, forum.policy)
}

type Answer = told(Status) | held(Hold)

// Records only the member's own lines, as far as the first that's refused and isn't a repeat.
fn answer_alone(forum: Forum, name: Str, now: Moment) -> Answer {
  own = forum.log
    .filter(event => event.member() == name and event.at() <= now)
    .sorted_by(event => event.at())
  var ledger = Ledger(forum.policy)
  for index, event in own {
    ledger.record(event) catch refusal {
      if own[..index].has(event) { continue }
      position = forum.log.find(event) else panic("it's from the log")
      return :held(Hold { member: name, line_number: position + 1, reason: "{refusal}" })
    }
  }

  :told(ledger.status(name, now))
}

test "a member's own lines alone decide whether they're answered, and what they're told" (
  seed: u64,
) {
  forum = untidy_forum(seed)
  now = hour(each(30, 200))
  ledger = replay(forum.policy, log_text(forum.log), now)
  var holds = List<Hold>()
  for name in ["ann", "bob", "cy"] {
    match answer_alone(forum, name, now) {
      :told(status) => expect ledger.status(name, now) == status
      :held(hold) => {
        expect ledger.status(name, now) fails :held_back(_)
        expect ledger.blocked_until(name, :posting, now) fails :held_back(_)
        holds.push(hold)
      }
    }
  }

  expect ledger.held_back() == holds.sorted_by(hold => hold.line_number)
}

// Most bytes just break the JSON. A digit in place of another gets further, as a wrong time or
// post.
test "a damaged log is replayed or refused, without a panic" (seed: u64, position: u16, byte: u8) {
  forum = random_forum(seed)
  var source = log_text(forum.log).into_bytes()
  index = Int(position) % source.size
  source[index] = if source[index].is_digit() { each(byte, '0' + byte % 10) } else { byte }
  ledger = replay(forum.policy, source, day(99)) catch BadLine(_) { return }
  for name in ledger.member_names() {
    if ledger.is_held_back(name) {
      expect ledger.status(name, day(99)) fails :held_back(_)
    } else {
      expect ledger.status(name, day(99)).member == name
    }
  }
}

// Ann's p1 is removed as spam, restored, and removed as abuse. Four days on, so is her p2.
fn status_after_second_ruling(warnings: [Event]) -> Status {
  rulings: List<Event> = [
    removal("p1", "spam", on("03-01 09:00"), on("03-01 10:00")),
    granted(["p1"], on("03-01 12:00")),
    removal("p1", "abuse", on("03-01 09:00"), on("03-01 13:00")),
    removal("p2", "abuse", on("03-05 09:00"), on("03-05 10:00")),
  ]
  now = on("03-06 00:00")
  replay(sample_policy(), log_text(rulings + warnings), now).status("ann", now)
}

test "a warning about an overturned ruling doesn't count for one in another category" {
  told = status_after_second_ruling([warned_for("spam", ["p1"], on("03-02 09:00"))])
  expect blocks_in(told) == [(:posting, :at(on("03-07 10:00")))]
  expect rungs_in(told) == [1, 1]
  expect told.incidents.map(incident => incident.warned_at) == [none, none]
}

test "a warning counts for the ruling that stands if it gives that category, or none" {
  warning = each(warned_for("abuse", ["p1"], on("03-02 09:00")), warned(["p1"], on("03-02 09:00")))
  told = status_after_second_ruling([warning])
  expect blocks_in(told) == [(:posting, :permanent), (:uploads, :at(on("04-04 10:00")))]
  expect rungs_in(told) == [1, 2]
}

test "after a warning for the wrong category, the right one counts from its own delivery" {
  for_spam = warned_for("spam", ["p1"], on("03-02 09:00"))
  in_time = status_after_second_ruling([for_spam, warned_for("abuse", ["p1"], on("03-04 09:00"))])
  expect in_time.incidents[0].warned_at == on("03-04 09:00")
  expect blocks_in(in_time) == [(:posting, :permanent), (:uploads, :at(on("04-04 10:00")))]

  too_late = status_after_second_ruling([for_spam, warned_for("abuse", ["p1"], on("03-05 09:30"))])
  expect blocks_in(too_late) == [(:posting, :at(on("03-07 10:00")))]
}

const example_log: [u8] = embed "../example/log.jsonl"

// The example has eight lines, so this one is line 9.
fn example_with(line: Str, now: Moment = on("03-11 00:00")) -> Ledger {
  replay(sample_policy(), concat([example_log, line]), now)
}

const mixed_warning = `{"type": "warned", "at": "2026-03-10T13:00:00Z", "member": "ann", "posts": ["p3", "p4"], "category": "abuse"}`

test "a warning about posts in two categories counts only for those in the one that it gives" {
  now = on("03-11 00:00")
  expect example_with(mixed_warning).status("ann", now).incidents.map(each => each.warned_at)
    == [on("03-01 11:00"), on("03-03 12:05"), on("03-10 13:00")]
  expect example_with(mixed_warning.replace("abuse", "spam")).status("ann", now)
    == example_with("").status("ann", now)
}

test "a warning in a category that the policy doesn't have holds back its member" {
  expect example_with(mixed_warning.replace("abuse", "Spam")).held_back()
    == [Hold { member: "ann", line_number: 9, reason: "the policy has no ladder for Spam" }]
}

test "a member whose only line is refused is held back, and nobody else is" {
  now = on("03-11 00:00")
  ledger = example_with(
    `{"type": "removed", "at": "2026-03-10T16:00:00Z", "member": "cy", "post": "p6",`
      + ` "category": "Spam", "posted_at": "2026-03-10T14:00:00Z"}`
  )
  expect ledger.held_back()
    == [Hold { member: "cy", line_number: 9, reason: "the policy has no ladder for Spam" }]
  expect ledger.member_names() == ["ann", "bob", "cy"]
  expect ledger.blocked_until("cy", :posting, now) fails :held_back(_)
  expect ledger.preview_appeal("cy", ["p6"], now) fails :held_back(_)
  expect ledger.blocked_until("ann", :posting, now) == :at(on("03-12 12:00"))
  expect ledger.status("dee", now).blocked.is_empty()
}
