import ./block { earliest, is_later, latest }
import ./model { Model }
import ./policy { Ladder, Sanction, Step }
import ./random_logs { Forum, hour, names, random_forum, without_overturned }
import ./samples { day, denied, granted, ledger_of, removed, three_strikes, warned, warned_for }
import ./statuses { incidents_without_previews }

// What's blocked for ann: posting, messaging and uploads.
fn Ledger.ends(self, now: Moment) -> List<End?> {
  Feature.all.map(feature => @blocked_until("ann", feature, now))
}

test "a first offense is only a warning, and ignoring it is restricted" {
  var ledger = ledger_of([removed("a", day(0)), warned(["a"], day(1))])
  expect ledger.ends(day(1)) == [none, none, none]
  ledger.record(removed("b", day(2)))
  expect ledger.ends(day(2)) == [:at(day(3)), none, none]
  expect ledger.ends(day(3)) == [none, none, none]
  expect ledger.blocked_until("bob", :posting, day(2)) is none
}

test "restrictions from different categories are combined for each feature" {
  ledger = ledger_of([
    removed("a", day(0)),
    warned(["a"], day(0)),
    removed("b", day(1)),
    removed("x", day(1), "abuse"),
    warned(["b", "x"], day(1)),
    removed("y", day(4), "abuse"),
    removed("c", day(5)),
  ])
  expect ledger.ends(day(5)) == [:permanent, :at(day(12)), :at(day(34))]
}

test "a second post in a burst doesn't restart the restriction" {
  ledger = ledger_of([removed("x", day(0), "abuse"), removed("y", day(0) + 5m, "abuse")])
  expect ledger.ends(day(1)) == [:at(day(2)), none, none]
}

test "an event that makes no sense is refused" {
  var ledger = ledger_of([removed("a", day(1))])
  early = Removed { at: day(2), member: "ann", post: "b", category: "spam", posted_at: day(3) }
  expect ledger.record(:removed(early)) fails :removed_before_posted("b")
  expect ledger.record(removed("b", day(0))) fails :out_of_order("ann")
  expect ledger.record(removed("b", day(2), "puns")) fails :unknown_category("puns")
  expect ledger.record(removed("a", day(2))) fails :already_removed("a")
  expect ledger.record(removed("a", day(2), member: "bob")) fails :already_removed("a")
  expect ledger.record(warned(["a", "b"], day(2))) fails :never_removed("ann", "b")
  expect ledger.record(warned(["a"], day(2), "bob")) fails :never_removed("bob", "a")
  expect ledger.record(warned_for("Spam", ["a"], day(2))) fails :unknown_category("Spam")
  expect ledger.ends(day(0)) fails :out_of_order("ann")
}

test "recording an event twice is refused, and holds nobody back" {
  var ledger = ledger_of([removed("a", day(0))])
  expect ledger.record(removed("a", day(0))) fails :already_removed("a")
  expect ledger.held_back().is_empty()
}

test "a post's name is taken in the whole forum while its ruling stands" {
  var ledger = ledger_of([removed("a", day(0))])
  expect ledger.record(removed("a", day(1), "abuse", "bob")) fails :already_removed("a")
  ledger.record(granted(["a"], day(1)))
  ledger.record(removed("a", day(1), "abuse", "bob"))
  expect ledger.blocked_until("bob", :posting, day(1)) == :at(day(3))
  expect ledger.record(granted(["a"], day(2))) fails :already_overturned("a")
}

test "overturning the latest ruling lifts its restrictions" {
  ledger = ledger_of(three_strikes() + [granted(["c"], day(11))])
  expect ledger.ends(day(11)) == [none, none, none]
}

test "overturning an earlier ruling lowers the rung, and its time is credited" {
  // Without b, c would have cost one day, and ann has already served one for b.
  now = day(10) + 1h
  expect ledger_of(three_strikes() + [granted(["b"], now)]).ends(now) == [none, none, none]
}

test "time served in one category is credited in another" {
  ledger = ledger_of([
    removed("a", day(0)),
    warned(["a"], day(1)),
    removed("b", day(2)),
    removed("x", day(10), "abuse"),
    granted(["a"], day(10)),
  ])
  expect ledger.ends(day(10)) == [:at(day(11)), none, none]
}

// Abuse costs 30 days, spam is only a warning, and fraud is a permanent block.
fn flat_policy() -> Policy {
  Policy.parse(
    `{"burst_window": "10m", "ladders": {`
      + `"abuse": [{"posting": "30d"}], "spam": [{}], "fraud": [{"posting": "permanent"}]}}`
  )
}

// Ann serves 30 days for a, which is overturned just as b is removed.
fn credit_for_a(category_of_b: Str) -> List<Event> {
  [removed("a", day(0), "abuse"), removed("b", day(40), category_of_b), granted(["a"], day(40))]
}

test "an appeal against a mere warning doesn't spend old credit on a later offense" {
  log = credit_for_a("abuse")
    + [removed("c", day(41), "abuse"), removed("s", day(42)), granted(["s"], day(42))]
  expect ledger_of(log, flat_policy()).ends(day(42)) == [:at(day(71)), none, none]
}

test "credit that paid off a term doesn't come back when that's overturned too" {
  log = credit_for_a("abuse") + [removed("c", day(100), "abuse"), granted(["b"], day(101))]
  expect ledger_of(log, flat_policy()).ends(day(101)) == [:at(day(130)), none, none]
}

test "a permanent block doesn't keep credit for a later offense" {
  log = credit_for_a("fraud") + [removed("c", day(41), "abuse"), granted(["b"], day(41))]
  expect ledger_of(log, flat_policy()).ends(day(41)) == [:at(day(70)), none, none]
}

test "the next offense after an appeal is on the recomputed ladder" {
  ledger = ledger_of(three_strikes() + [granted(["b"], day(11)), removed("d", day(20))])
  expect ledger.ends(day(20)) == [:at(day(21)), none, none]
}

test "a denied appeal changes nothing, and can be made again" {
  var ledger = ledger_of(three_strikes())
  ledger.record(denied(["c"], day(11)))
  expect ledger == ledger_of(three_strikes())
  ledger.record(granted(["c"], day(12)))
  expect ledger.ends(day(12)) == [none, none, none]
}

test "an appeal needs a ruling that stands against that member" {
  var ledger = ledger_of(three_strikes() + [granted(["a"], day(11))])
  expect ledger.record(granted(["b", "a"], day(12))) fails :already_overturned("a")
  expect ledger.record(granted(["z"], day(12))) fails :never_removed("ann", "z")
  expect ledger.record(granted(["b"], day(12), "bob")) fails :never_removed("bob", "b")
}

test "a warning that arrives after its ruling was overturned counts for nothing" {
  ledger = ledger_of([
    removed("a", day(0)),
    granted(["a"], day(1)),
    warned(["a"], day(2)),
    removed("b", day(3)),
  ])
  expect ledger.ends(day(3)) == [none, none, none]
}

test "a restored post can be removed again, under another rule" {
  ledger = ledger_of([removed("a", day(0)), granted(["a"], day(1)), removed("a", day(2), "abuse")])
  expect ledger.ends(day(2)) == [:at(day(4)), none, none]
}

test "a post that's removed again has no warning until another is delivered" {
  log = [removed("a", day(0)), warned(["a"], day(0)), granted(["a"], day(1)), removed("a", day(2))]
  expect ledger_of(log + [removed("b", day(4))]).ends(day(4)) == [none, none, none]
  expect ledger_of(log + [warned(["a"], day(3)), removed("b", day(4))]).ends(day(4))
    == [:at(day(5)), none, none]
}

test "a warning for another category doesn't count later, when the post is removed in that one" {
  ledger = ledger_of([
    removed("a", day(0)),
    warned_for("abuse", ["a"], day(1)),
    granted(["a"], day(2)),
    removed("a", day(2), "abuse"),
    removed("b", day(5), "abuse"),
  ])
  expect ledger.ends(day(5)) == [:at(day(7)), none, none]
}

test "a denied appeal doesn't make an earlier event out of order" {
  ledger = ledger_of([removed("a", day(0)), denied(["a"], day(5)), removed("x", day(1), "abuse")])
  expect ledger.ends(day(1)) == [:at(day(3)), none, none]
}

test "a term that would run past the last moment ends then" {
  ledger = ledger_of([removed("x", latest - 1h, "abuse")])
  expect ledger.ends(latest - 1us) == [:at(latest), none, none]
  expect ledger.ends(latest) == [none, none, none]
}

test "time served is credited across the whole range of dates" {
  now = latest - 72h
  ledger = ledger_of([
    removed("a", earliest),
    warned(["a"], earliest),
    removed("b", earliest + 1h),
    removed("x", now, "abuse"),
    granted(["b"], now),
  ])
  expect ledger.ends(now) == [:at(now + 24h), none, none]
}

test "the ledger agrees with the model after every event" (seed: u64) {
  forum = random_forum(seed)
  var ledger = Ledger(forum.policy), models = Map.of(names, name => (name, Model(forum.policy)))
  for event in forum.log {
    name = event.member()
    ledger.record(event)
    edit model = models[name]
    model.record(event)

    history = ledger.members[name].history
    groups = model.incidents()
    expect history.incidents.size == groups.size
    expect history.rulings.size == groups.sum(group => group.size)
    for index, group in groups {
      for post in group {
        expect history.rulings[post.id].incident == index
        expect history.incidents[index].rung == model.rung(post)
      }
    }

    for feature in Feature.all {
      now = event.at()
      expect ledger.blocked_until(name, feature, now) == model.blocked_until(feature, now)
    }
  }
}

test "blocks agree with the model in every hour, and so does the status after a quiet spell" (
  seed: u64,
) {
  forum = random_forum(seed)
  var ledger = Ledger(forum.policy), models = Map.of(names, name => (name, Model(forum.policy)))
  for index, event in forum.log {
    ledger.record(event)
    models[event.member()].record(event)

    // A day after the last event, every term has ended.
    next = forum.log.get(index + 1)?.at() else (event.at() + 24h)
    for name, model in models {
      for offset in 0..=(next - event.at()) / 1h {
        now = event.at() + 1h * offset
        for feature in Feature.all {
          expect ledger.blocked_until(name, feature, now) == model.blocked_until(feature, now)
        }
      }
    }

    model = models[event.member()]
    told = ledger.status(event.member(), next)
    expect told.blocked == model.blocked(next)
    expect incidents_without_previews(told) == model.incident_reports()
    expect told.next_offenses == model.next_offenses(next)
  }
}

test "a member's status is the same under another name, with nobody else in the log" (seed: u64) {
  forum = random_forum(seed)
  name = each("ann", "bob")
  now = forum.log[forum.log.size - 1].at()
  alone = forum.log.filter(event => event.member() == name).map(event => match event {
    :removed(removal) => Event.removed(Removed { ..removal, member: "cy" })
    :warned(warning) => :warned(Warned { ..warning, member: "cy" })
    :appeal(appeal) => :appeal(Appeal { ..appeal, member: "cy" })
  })

  expect ledger_of(alone, forum.policy).status("cy", now)
    == Status { ..ledger_of(forum.log, forum.policy).status(name, now), member: "cy" }
}

test "warnings that are about other categories have no say in a ladder" (seed: u64) {
  forum = random_forum(seed, has_moves: each(false, true))
  Forum { policy, log } = each(forum, forum.without_expiry())
  category = each("spam", "abuse")
  relevant = log.filter(
    event => not (event is :warned(warning)
      and warning.category is some(named)
      and named != category)
  )
  spared = ledger_of(relevant, policy)
  for name, member in ledger_of(log, policy).members {
    history = spared.members[name].history
    now = member.updated_at
    expect member.history.next_rung(category, now) == history.next_rung(category, now)
    for post, ruling in member.history.rulings {
      if ruling.removal.category == category {
        expect ruling.rung == history.rulings[post].rung
        expect ruling.expiry == history.rulings[post].expiry
      }
    }
  }
}

// overturning.tests compares the blocks in these two logs.
test "appeals leave the ladders as they are in the log without any overturned ruling" (seed: u64) {
  has_moves = each(false, true)
  Forum { policy, log } = random_forum(seed, has_moves)
  now = log[log.size - 1].at()
  appealed = ledger_of(log, policy)
  clean = ledger_of(without_overturned(log), policy)
  for name, member in appealed.members {
    told = appealed.status(name, now)
    expected = clean.status(name, now)
    expect incidents_without_previews(told) == incidents_without_previews(expected)
    expect told.next_offenses == expected.next_offenses

    // A ruling also holds the numbers of its moves, which the two logs may count differently.
    if not has_moves and clean.members.get(name) is some(twin) {
      expect member.history.rulings == twin.history.rulings
      expect member.history.incidents == twin.history.incidents
    }
  }
}

test "a ruling that blocks nothing changes no block by being overturned" (seed: u64) {
  Forum { policy, log } = random_forum(seed)
  var ladders = copy policy.ladders
  ladders["trivial"] = [Step { sanction: Sanction {} }]
  var plain = Ledger(policy), noisy = Ledger(Policy { ..policy, ladders })
  for event in log {
    name = event.member()
    now = event.at()
    plain.record(event)
    noisy.record(event)
    noisy.record(removed("trifle", now, "trivial", name))
    noisy.record(granted(["trifle"], now, name))
    for feature in Feature.all {
      expect noisy.blocked_until(name, feature, now) == plain.blocked_until(name, feature, now)
    }
  }
}

// Ann's part of a random forum, with one rung on each ladder and each post in a burst of its own.
// So an appeal takes away the terms for its own posts, and changes no other.
fn forum_of_fixed_terms(seed: u64) -> Forum {
  Forum { policy, log } = random_forum(seed, has_moves: false)
  ladders = Map.of_pairs(policy.ladders.map((category, ladder) => (category, Ladder([ladder[0]]))))
  var events = log.filter(event => event.member() == "ann")
  for index, edit event in events {
    if edit event is :removed(removal) { removal.posted_at = hour(-index) }
  }

  Forum { policy: Policy { burst_window: 0s, ladders }, log: events }
}

fn Incident.end(self, feature: Feature) -> End {
  if @sanction.term(feature) is some(term) { End.of(term, @imposed_at) } else { :at(@imposed_at) }
}

test "an appeal takes no more off a new term than was served for the rulings that it overturns" (
  seed: u64,
) {
  Forum { policy, log } = forum_of_fixed_terms(seed)
  feature = each(Feature.all)
  var ledger = Ledger(policy), clock = hour(0)
  var blocked_hours = List<Moment>(), since_last_appeal = Set<Text>()
  for event in log {
    while clock < event.at() {
      if ledger.blocked_until("ann", feature, clock) is not none { blocked_hours.push(clock) }
      clock += 1h
    }

    incidents: List<Incident> = ledger.members.get("ann")?.history.incidents else []
    ledger.record(event)
    if event is :removed(removal) { since_last_appeal.add(removal.post) }
    if event is :appeal(appeal) and appeal.outcome is :granted {
      overturned = incidents.filter(each => appeal.posts.has(each.opened_by))
      served = 1h * blocked_hours.count(
        time => overturned.any(
          each => each.imposed_at <= time and is_later(each.end(feature), :at(time))
        )
      )

      end = ledger.blocked_until("ann", feature, clock) else :at(clock)
      for incident in ledger.members["ann"].history.incidents {
        if since_last_appeal.has(incident.opened_by) and end is :at(lifted_at) {
          expect not is_later(incident.end(feature), :at(lifted_at + served))
        }
      }

      since_last_appeal.clear()
    }
  }
}
