// What's left of a member's blocks once a ruling is overturned, from a log to what they're told.
import ./block { End, is_later }
import ./events { Event }
import ./ledger { Ledger }
import ./policy { Feature, Sanction, Step }
import ./random_logs { Forum, names, random_forum, without_overturned }
import ./report { BlockChange, Blocked, Status }
import ./samples {
  expiring_policy, granted, ledger_of, moved, on, removal, removed, status_on, strike, warned,
}
import ./statuses { blocks_in }
import ./wording { status_text }

// As abuse, s1 is on rung 2, whose block is permanent. But a move starts no block.
fn s1_found_abusive(decided: Str = "03-10 12:00") -> List<Event> {
  strike("a1", "abuse", "03-01 09:00")
    + strike("s1", "spam", "03-10 09:00")
    + [moved(["s1"], "abuse", on(decided))]
}

test "a block ends with the ruling that brought it, though a moved post has as long a term" {
  events =
    s1_found_abusive(each("03-10 12:00", "03-20 12:00")) + strike("a2", "abuse", "03-20 09:00")
  log = events.sorted_by(event => event.at())
  now = on("03-21 10:00")
  expect ledger_of(log, expiring_policy()).preview_appeal("ann", ["a2"], now).blocks == [
    BlockChange { feature: :posting, before: :permanent, after: none },
    BlockChange { feature: :uploads, before: :at(on("04-19 10:00")), after: none },
  ]
  expect status_on("03-21 10:00", log + [granted(["a2"], now)]).blocked.is_empty()
}

test "a ruling that's made and overturned doesn't bring back what an appeal had spared" {
  log: List<Event> = [
    removal("a1", "abuse", on("03-01 08:00"), on("03-01 10:00")),
    removal("a2", "abuse", on("03-01 09:00"), on("03-01 11:00")),
    removal("a3", "abuse", on("03-01 09:02"), on("03-02 10:00")),
    granted(["a2"], on("03-02 11:00")),
  ]
  a4 = [
    removal("a4", "abuse", on("03-02 11:00"), on("03-02 12:00")),
    granted(["a4"], on("03-02 13:00")),
  ]
  expect status_on("03-02 13:00", each(log, log + a4)).blocked == [
    Blocked {
      feature: :posting,
      until: :at(on("03-03 11:00")),
      full_term_until: :at(on("03-04 10:00")),
    },
  ]
}

test "a line that overturns two rulings leaves the block of the log with neither" {
  a1 = removal("a1", "abuse", on("03-01 08:00"), on("03-01 10:00"))
  a2 = removal("a2", "abuse", on("03-01 09:00"), on("03-01 11:00"))
  a3 = removal("a3", "abuse", on("03-01 09:02"), on("03-02 10:00"))
  a4 = removal("a4", "abuse", on("03-02 11:00"), on("03-02 12:00"))
  appealed: List<Event> = [a1, a2, a3, a4, granted(["a2", "a4"], on("03-02 13:00"))]
  for log in [appealed, [a1, a3]] {
    expect blocks_in(status_on("03-02 13:00", log)) == [(:posting, :at(on("03-04 10:00")))]
  }
}

test "a post that's removed after an appeal gets no credit, even in the overturned post's burst" {
  a1 = removal("a1", "abuse", on("03-01 09:00"), on("03-01 10:00"))
  a2 = removal("a2", "abuse", on("03-01 09:02"), on("03-04 11:00"))
  told = status_on("03-04 11:00", [a1, granted(["a1"], on("03-04 10:00")), a2])
  expect blocks_in(told) == [(:posting, :at(on("03-06 11:00")))]
  expect status_on("03-04 11:00", [a1, a2]).blocked.is_empty()
}

test "a block that a move kept ends with the ruling that brought it, in either order" {
  log = strike("s1", "spam", "03-01 09:00") + strike("s2", "spam", "03-03 09:00")
  move_first = log + [moved(["s2"], "abuse", on("03-03 15:00"))]
  expect blocks_in(status_on("03-03 15:00", move_first)) == [(:posting, :at(on("03-04 10:00")))]

  both = each(
    move_first + [granted(["s1"], on("03-03 20:00"))],
    log + [granted(["s1"], on("03-03 15:00")), moved(["s2"], "abuse", on("03-03 20:00"))],
  )
  expect status_on("03-03 20:00", both).blocked.is_empty()
}

test "an overturned ruling doesn't keep a block running after a later move" {
  events = s1_found_abusive("03-20 12:00")
    + strike("a2", "abuse", "03-20 09:00")
    + strike("a3", "abuse", "03-25 09:00")
    + [granted(["a2"], on("03-26 10:00"))]
  log = events.sorted_by(event => event.at())
  expect blocks_in(status_on("03-26 10:00", log))[0] == (:posting, :permanent)

  told = status_on("03-27 10:00", log + [moved(["a3"], "spam", on("03-27 10:00"))])
  expect told.blocked.is_empty()
}

test "a later block is shown as shortened while a spared term would still be running" {
  log = s1_found_abusive()
    + strike("s2", "spam", "04-01 09:00")
    + strike("s3", "spam", "04-05 09:00")
  told = status_on("04-05 12:00", log)
  expect told.blocked
    == [Blocked { feature: :posting, until: :at(on("04-06 10:00")), full_term_until: :permanent }]
  expect status_text(told).contains(
    "\n  posting: blocked until 2026-04-06T10:00:00Z (shortened on appeal; in full, permanently)\n"
  )
}

// The second costs a day, and the third a week, until the second is overturned.
fn spam_in_april() -> List<Event> {
  strike("s2", "spam", "04-01 09:00")
    + strike("s3", "spam", "04-05 09:00")
    + strike("s4", "spam", "04-10 09:00")
    + [granted(["s3"], on("04-10 13:00"))]
}

test "a term that was spared uses up no later credit" {
  expect status_on("04-10 13:00", s1_found_abusive() + spam_in_april()).blocked.is_empty()
}

test "a term that a move lifted uses up no later credit, even if the post is moved back" {
  log = strike("a1", "abuse", "03-01 09:00")
    + strike("a2", "abuse", "03-05 09:00")
    + [moved(["a2"], "spam", on("03-05 12:00")), moved(["a2"], "abuse", on("03-30 12:00"))]
  expect status_on("04-10 13:00", log + spam_in_april()).blocked.is_empty()
}

test "a spared term uses up no later credit, even if another post of its burst comes to open it" {
  events = s1_found_abusive()
    + strike("s0", "spam", "03-10 09:02")
    + [moved(["s0"], "abuse", on("03-10 12:00")), granted(["s1"], on("03-30 12:00"))]
  log = events.sorted_by(event => event.at())
  expect status_on("04-10 13:00", log + spam_in_april()).blocked.is_empty()
}

test "later credit comes off what's left of a term, and not off the part that was spared" {
  var policy = expiring_policy()
  policy.ladders["noise"] = [Step { sanction: Sanction { posting: :lasts(2h) } }]

  // As abuse, s2 would cost two days, but it keeps its one.
  log = strike("n1", "noise", "02-01 09:00")
    + strike("s1", "spam", "03-01 09:00")
    + strike("s2", "spam", "03-03 09:00")
    + [moved(["s2"], "abuse", on("03-03 15:00")), granted(["n1"], on("03-03 20:00"))]
  expect blocks_in(status_on("03-03 20:00", log, policy)) == [(:posting, :at(on("03-04 08:00")))]
}

// Says whether none of the member's blocks ends later than it does in the other ledger.
fn blocks_no_longer(ledger: Ledger, other: Ledger, member: Str, now: Moment) -> Bool {
  for feature in Feature.all {
    end = ledger.blocked_until(member, feature, now) else continue
    if is_later(end, other.blocked_until(member, feature, now) else :at(now)) { return false }
  }

  true
}

test "no block ever ends later than in the log without any overturned ruling" (seed: u64) {
  Forum { policy, log } = random_forum(seed, has_moves: each(false, true))
  var ledger = Ledger(policy)
  for index, event in log {
    ledger.record(event)
    clean = ledger_of(without_overturned(log[..=index]), policy)
    for name in names { expect blocks_no_longer(ledger, clean, name, event.at()) }
  }
}

fn is_won(event: Event) -> Bool { event is :appeal(appeal) and appeal.outcome is not :denied }

test "a ruling that's made and overturned between two won appeals leaves no block longer" (
  seed: u64,
) {
  Forum { policy, log } = random_forum(seed)
  category = each("spam", "abuse")
  var plain = Ledger(policy)
  for index, event in log {
    plain.record(event)
    member = event.member()
    var mistaken = copy plain, unmistaken = copy plain, now = event.at()
    mistaken.record(removed("mistake", now, category, member))
    mistaken.record(warned(["mistake"], now, member))

    // It's overturned after a few more events.
    for later in log[index + 1..].first_items(index % 5) {
      if later.member() == member and is_won(later) { break }
      mistaken.record(later)
      unmistaken.record(later)
      now = later.at()
    }

    mistaken.record(granted(["mistake"], now, member))
    expect blocks_no_longer(mistaken, unmistaken, member, now)
  }
}
