// Appeals that move a post to another category, from a log to what its member is told.
import ./block { End, is_later }
import ./events { Appeal, Event, Posts, Removed }
import ./ledger { Ledger }
import ./policy { Feature, Policy }
import ./random_logs { Forum, other_category, random_forum }
import ./report { Blocked, IncidentReport, NextOffense, Status }
import ./samples {
  expiring_policy, granted, ledger_of, moved, on, removal, status_on, strike, warned, warned_for,
}
import ./statuses { blocks_in, expiries_in, incident_of, incidents_without_previews, places_in }
import ./wording { status_text }

fn abusive_p1() -> List<Event> { strike("p1", "abuse", "03-01 09:00") }
fn p1_to_spam() -> List<Event> { [moved(["p1"], "spam", on("03-02 10:00"))] }

test "a moved post keeps its times and its warning, and takes its new category's sanction" {
  expect blocks_in(status_on("03-02 09:59", abusive_p1())) == [(:posting, :at(on("03-03 10:00")))]

  told = status_on("03-02 10:00", abusive_p1() + p1_to_spam())
  expect told.blocked.is_empty() and places_in(told) == ["p1: spam 1"]
  expect told.incidents[0].imposed_at == on("03-01 10:00")
  expect told.incidents[0].warned_at == on("03-01 11:00")
  expect expiries_in(told) == [on("03-31 09:00")]
  expect told.next_offenses == [NextOffense { category: "spam", rung: 2, until: on("03-31 09:00") }]
}

test "a moved post doesn't count against a later one in its old category" {
  log = abusive_p1() + p1_to_spam() + strike("p2", "abuse", "03-10 09:00")
  told = status_on("03-10 11:00", log)
  expect places_in(told) == ["p1: spam 1", "p2: abuse 1"]
  expect blocks_in(told) == [(:posting, :at(on("03-12 10:00")))]
}

test "a moved post ignores the warnings in its new category" {
  log = strike("s1", "spam", "02-20 09:00") + abusive_p1()
  expect blocks_in(status_on("03-01 16:00", log)) == [(:posting, :at(on("03-03 10:00")))]

  told = status_on("03-01 16:00", log + [moved(["p1"], "spam", on("03-01 16:00"))])
  expect places_in(told) == ["s1: spam 1", "p1: spam 2"]
  expect expiries_in(told)[1] == on("05-30 09:00")
  expect blocks_in(told) == [(:posting, :at(on("03-02 10:00")))]
}

test "a move lowers the posts that it leaves behind, and the time served is credited" {
  log = abusive_p1() + strike("p2", "abuse", "03-01 21:00")
  expect blocks_in(status_on("03-02 10:00", log))[0] == (:posting, :permanent)

  told = status_on("03-02 10:00", log + p1_to_spam())
  expect places_in(told) == ["p1: spam 1", "p2: abuse 1"]
  expect told.blocked == [
    Blocked {
      feature: :posting,
      until: :at(on("03-03 10:00")),
      full_term_until: :at(on("03-03 22:00")),
    },
  ]
}

test "moved posts join a burst in their new category" {
  burst = strike("s1", "spam", "03-01 08:56") + abusive_p1() + strike("p2", "abuse", "03-01 09:04")
  log = burst.sorted_by(event => event.at()) + [moved(["p1", "p2"], "spam", on("03-02 10:00"))]
  told = status_on("03-02 10:00", log)
  expect places_in(told) == ["s1 p1 p2: spam 1"] and told.blocked.is_empty()
  expect told.incidents[0].imposed_at == on("03-01 09:56")
  expect expiries_in(told) == [on("03-31 09:04")]
}

test "a move can split a burst, so that its later post brings a block" {
  s1 = abusive_p1() + [removal("s1", "spam", on("03-10 09:00"), on("03-10 10:00"))]
  s2 = [removal("s2", "spam", on("03-10 09:02"), on("03-10 13:00"))]
  told = status_on("03-10 14:00", s1 + [moved(["p1"], "spam", on("03-10 12:00"))] + s2)
  expect places_in(told) == ["p1: spam 1", "s1: spam 1", "s2: spam 2"]
  expect blocks_in(told) == [(:posting, :at(on("03-11 13:00")))]

  unmoved = status_on("03-10 14:00", s1 + s2)
  expect places_in(unmoved) == ["p1: abuse 1", "s1 s2: spam 1"] and unmoved.blocked.is_empty()
}

test "a moved post that was removed first opens the incident that it joins, and lifts its block" {
  log = strike("s1", "spam", "03-01 09:00")
    + [removal("a1", "abuse", on("03-01 09:02"), on("03-05 10:00"))]
  expect blocks_in(status_on("03-05 11:00", log)) == [(:posting, :at(on("03-07 10:00")))]

  told = status_on("03-05 11:00", log + [moved(["s1"], "abuse", on("03-05 11:00"))])
  expect places_in(told) == ["s1 a1: abuse 1"] and told.blocked.is_empty()
  expect told.incidents[0].imposed_at == on("03-01 10:00")
}

test "a post that joins a moved post's incident brings no sanction, though none was imposed" {
  s1 = strike("a1", "abuse", "03-01 09:00") + strike("s1", "spam", "03-10 09:00")
  a2 = [removal("a2", "abuse", on("03-10 09:02"), on("03-10 13:00"))]
  told = status_on("03-10 14:00", s1 + [moved(["s1"], "abuse", on("03-10 12:00"))] + a2)
  expect places_in(told) == ["a1: abuse 1", "s1 a2: abuse 2"] and told.blocked.is_empty()
  expect blocks_in(status_on("03-10 14:00", s1 + a2))
    == [(:posting, :permanent), (:uploads, :at(on("04-09 13:00")))]
}

test "a warning that was owed before a move is still owed" {
  log = abusive_p1()[..1] + p1_to_spam()
  owed = status_on("03-02 10:00", log)
  expect owed.incidents[0].warned_at is none and owed.next_offenses.is_empty()

  told = status_on("03-03 09:00", log + [warned_for("spam", ["p1"], on("03-03 09:00"))])
  expect told.next_offenses == [NextOffense { category: "spam", rung: 2, until: on("03-31 09:00") }]
}

test "a moved post can be appealed again, but is still removed until then" {
  log = abusive_p1() + p1_to_spam()
  now = on("03-05 09:00")
  expect status_on("03-05 09:00", log + [granted(["p1"], now)]).incidents.is_empty()
  expect places_in(status_on("03-05 09:00", log + [moved(["p1"], "abuse", now)])) == ["p1: abuse 1"]

  var ledger = ledger_of(log, expiring_policy())
  expect ledger.record(removal("p1", "spam", on("03-01 09:00"), now)) fails :already_removed("p1")
}

test "a move to a harsher sanction starts no block" {
  log = strike("s1", "spam", "03-01 09:00") + [moved(["s1"], "abuse", on("03-01 12:00"))]
  told = status_on("03-01 12:00", log)
  expect places_in(told) == ["s1: abuse 1"] and told.blocked.is_empty()
}

test "a move needs a category of the policy, and rulings that stand in other categories" {
  now = on("03-05 09:00")
  log = abusive_p1()
    + strike("s1", "spam", "03-02 09:00")
    + strike("p2", "abuse", "03-03 09:00")
    + [granted(["p2"], now)]
  var ledger = ledger_of(log)
  expect ledger.record(moved(["p1"], "scam", now)) fails :unknown_category("scam")
  expect ledger.record(moved(["p1", "s1"], "spam", now)) fails :already_in_category("s1", "spam")
  expect ledger.record(moved(["p1", "p2"], "spam", now)) fails :already_overturned("p2")
  expect ledger.record(moved(["p1"], "spam", now, "bob")) fails :never_removed("bob", "p1")
  expect ledger == ledger_of(log)
}

test "a move doesn't raise a post that's already in the new category, then or later" {
  log = abusive_p1() + strike("s1", "spam", "03-01 21:00") + p1_to_spam()
  told = status_on("03-02 10:00", log)
  expect places_in(told) == ["p1: spam 1", "s1: spam 1"]
  expect expiries_in(told) == [on("03-31 09:00"), on("03-31 21:00")]

  other_appeal = strike("p2", "abuse", "03-03 09:00") + [granted(["p2"], on("03-04 09:00"))]
  expect places_in(status_on("03-04 09:00", log + other_appeal)) == places_in(told)
}

test "a moved post counts against one that's removed after the move, even at that very time" {
  late = [removal("s1", "spam", on("03-01 21:00"), on("03-02 10:00"))]
  expect places_in(status_on("03-02 10:00", abusive_p1() + p1_to_spam() + late))
    == ["p1: spam 1", "s1: spam 2"]
  expect places_in(status_on("03-02 10:00", abusive_p1() + late + p1_to_spam()))
    == ["p1: spam 1", "s1: spam 1"]
}

test "a moved post counts against one that's moved with it or after it, and not before it" {
  log = abusive_p1() + strike("p2", "abuse", "03-01 21:00")
  p2_to_spam = [moved(["p2"], "spam", on("03-02 10:00"))]
  together: List<Event> = [moved(["p2", "p1"], "spam", on("03-02 10:00"))]
  for moves in [together, p1_to_spam() + p2_to_spam] {
    expect places_in(status_on("03-02 10:00", log + moves)) == ["p1: spam 1", "p2: spam 2"]
  }

  expect places_in(status_on("03-02 10:00", log + p2_to_spam + p1_to_spam()))
    == ["p1: spam 1", "p2: spam 1"]
}

test "a moved post doesn't hold another on a rung that an overturned ruling put it on" {
  log = strike("s1", "spam", "02-20 09:00")
    + abusive_p1()
    + strike("s2", "spam", "03-01 21:00")
    + p1_to_spam()
  expect places_in(status_on("03-02 10:00", log)) == ["s1: spam 1", "p1: spam 2", "s2: spam 2"]
  expect places_in(status_on("03-02 11:00", log + [granted(["s1"], on("03-02 11:00"))]))
    == ["p1: spam 1", "s2: spam 1"]
}

test "a move doesn't lengthen a strike, and nor does moving it back" {
  log = strike("s1", "spam", "03-01 09:00") + [moved(["s1"], "abuse", on("03-02 10:00"))]
  told = status_on("03-02 10:00", log)
  expect expiries_in(told) == [on("03-31 09:00")]
  expect told.next_offenses
    == [NextOffense { category: "abuse", rung: 2, until: on("03-31 09:00") }]
  expect places_in(status_on("03-31 11:00", log + strike("p2", "abuse", "03-31 09:00")))
    == ["s1: abuse 1", "p2: abuse 1"]

  there_and_back = abusive_p1() + p1_to_spam() + [moved(["p1"], "abuse", on("03-03 10:00"))]
  expect expiries_in(status_on("03-03 10:00", there_and_back)) == [on("03-31 09:00")]
}

test "an incident expires with the last of its strikes, which needn't be its last post's" {
  burst = abusive_p1() + strike("s1", "spam", "03-01 09:04")
  log = burst.sorted_by(event => event.at()) + [moved(["s1"], "abuse", on("03-02 10:00"))]
  told = status_on("03-02 10:00", log)
  expect places_in(told) == ["p1 s1: abuse 1"] and expiries_in(told) == [on("2027-03-01 09:00")]
}

fn two_spam_posts() -> List<Event> {
  strike("s1", "spam", "01-01 09:00") + strike("s2", "spam", "01-20 09:00")
}

test "a moved strike lasts no longer than a first one in its old category, even on the same ladder" {
  var policy = expiring_policy()
  policy.ladders["ads"] = policy.ladders["spam"]
  told = status_on(
    "01-25 09:00",
    two_spam_posts() + [moved(["s1", "s2"], "ads", on("01-25 09:00"))],
    policy,
  )
  expect places_in(told) == ["s1: ads 1", "s2: ads 2"]
  expect expiries_in(told) == [on("01-31 09:00"), on("02-19 09:00")]
}

test "how long a moved strike lasts doesn't depend on a ruling that's overturned later" {
  log = two_spam_posts() + [moved(["s2"], "abuse", on("01-25 09:00"))]
  expect expiries_in(status_on("01-25 09:00", log)) == [on("01-31 09:00"), on("02-19 09:00")]

  later = [granted(["s1"], on("01-26 09:00"))] + abusive_p1()
  told = status_on("03-01 11:00", log + later)
  expect places_in(told) == ["s2: abuse 1", "p1: abuse 1"]
  expect expiries_in(told)[0] == on("02-19 09:00")
}

test "a warning in the category that a post has left doesn't make its strike last longer" {
  s1 = strike("s1", "spam", "03-01 09:00")
  s2 = strike("s2", "spam", "03-05 09:00") + [moved(["s2"], "abuse", on("03-08 10:00"))]
  warned_for_spam = s1[..1] + [warned_for("spam", ["s1"], on("03-01 11:00"))] + s2
  both_moved = s1 + s2 + [moved(["s1"], "abuse", on("03-09 10:00"))]
  log = each(warned_for_spam, both_moved) + strike("a1", "abuse", "04-30 09:00")
  told = status_on("04-30 11:00", log)
  expect incident_of(told, "s2").expires_at == on("04-04 09:00")
  expect incident_of(told, "a1").rung == 1
  expect blocks_in(told) == [(:posting, :at(on("05-02 10:00")))]
}

fn warned_for_abuse() -> List<Event> {
  abusive_p1()[..1] + [warned_for("abuse", ["p1"], on("03-01 11:00"))]
}

test "a warning that gave the old category doesn't count in the new one, so another is owed" {
  log = warned_for_abuse() + p1_to_spam()
  told = status_on("03-02 10:00", log)
  expect told.incidents[0].warned_at is none and told.next_offenses.is_empty()
  expect status_text(told).contains("\n    Warning: not yet delivered\n")
  expect places_in(status_on("03-10 11:00", log + strike("s1", "spam", "03-10 09:00")))
    == ["p1: spam 1", "s1: spam 1"]
}

test "a warning after a move counts in the new category, from its own delivery" {
  delivered = on("03-03 09:00")
  log = warned_for_abuse()
    + p1_to_spam()
    + [each(warned_for("spam", ["p1"], delivered), warned(["p1"], delivered))]
    + [removal("s1", "spam", on("03-02 12:00"), on("03-04 09:00"))]
    + strike("s2", "spam", "03-10 09:00")
  told = status_on("03-10 11:00", log)
  expect places_in(told) == ["p1: spam 1", "s1: spam 1", "s2: spam 2"]
  expect told.incidents[0].warned_at == delivered
}

test "a reminder that gave no category counts after a move, and the first warning after a move back" {
  reminded = warned_for_abuse() + [warned(["p1"], on("03-01 12:00"))] + p1_to_spam()
  expect status_on("03-02 10:00", reminded).next_offenses.map(each => each.category) == ["spam"]
  expect status_on("03-02 10:00", reminded).incidents[0].warned_at == on("03-01 12:00")

  back = warned_for_abuse() + p1_to_spam() + [moved(["p1"], "abuse", on("03-03 10:00"))]
  expect status_on("03-03 10:00", back).next_offenses.map(each => each.category) == ["abuse"]
  expect status_on("03-03 10:00", back).incidents[0].warned_at == on("03-01 11:00")
}

test "a warning that gives the old category counts for nothing if it arrives after the move" {
  log = abusive_p1()[..1] + p1_to_spam() + [warned_for("abuse", ["p1"], on("03-03 09:00"))]
  told = status_on("03-03 09:00", log)
  expect told.incidents[0].warned_at is none and told.next_offenses.is_empty()
}

test "a move keeps every post in one incident, and makes nothing worse but its own posts' rungs" (
  seed: u64,
) {
  Forum { policy, log } = random_forum(seed)
  var ledger = Ledger(policy)
  for event in log {
    before = copy ledger
    ledger.record(event)
    :appeal(Appeal { at, member, posts, outcome: :granted_in_part(move) }) = event else continue
    was = before.status(member, at)
    told = ledger.status(member, at)
    expect told.incidents.flat_map(each => each.posts).sorted()
      == was.incidents.flat_map(each => each.posts).sorted()
    for old_incident in was.incidents {
      for post in old_incident.posts {
        incident = incident_of(told, post)
        if posts.has(post) {
          expect incident.category == move.category
        } else {
          expect incident.category == old_incident.category and incident.rung <= old_incident.rung
        }
      }
    }

    for blocked in told.blocked {
      expect before.blocked_until(member, blocked.feature, at) is some(end)
        and not is_later(blocked.until, end)
    }
  }
}

test "a warning is only shown as delivered if it gave its incident's category, or none" (
  seed: u64,
) {
  Forum { policy, log } = random_forum(seed)
  var ledger = Ledger(policy)
  for event in log {
    ledger.record(event)
    for incident in ledger.status(event.member(), event.at()).incidents {
      delivered = incident.warned_at else continue
      expect log.any(
        each => each is :warned(warning)
          and warning.at == delivered
          and warning.member == event.member()
          and warning.posts.any(post => incident.posts.has(post))
          and (warning.category is none or warning.category == incident.category)
      )
    }
  }
}

fn Status.ladder(self, category: Str) -> (List<IncidentReport>, List<NextOffense>) {
  (
    incidents_without_previews(self).filter(each => each.category == category),
    @next_offenses.filter(each => each.category == category),
  )
}

test "a move leaves the old ladder just as overturning the post would" (seed: u64) {
  Forum { policy, log } = random_forum(seed, has_moves: false)
  now = log[log.size - 1].at()
  for incident in ledger_of(log, policy).status("ann", now).incidents {
    IncidentReport { category, posts, .. } = incident
    move = moved(posts, other_category(category), now)
    expect ledger_of(log + [move], policy).status("ann", now).ladder(category)
      == ledger_of(log + [granted(posts, now)], policy).status("ann", now).ladder(category)
  }
}

test "overturning every ruling in one category changes nothing on the other's ladder" (seed: u64) {
  Forum { policy, log } = random_forum(seed)
  now = log[log.size - 1].at()
  category = each("spam", "abuse")
  before = ledger_of(log, policy).status("ann", now)
  others = before.incidents.filter(each => each.category != category).flat_map(each => each.posts)
  appeal = granted(Posts.of(others) else return, now)
  expect ledger_of(log + [appeal], policy).status("ann", now).ladder(category)
    == before.ladder(category)
}

// Says whether no strike lasts longer than it did, and no other post is higher.
fn keeps_the_rules(status: Status, before: Status, moved_post: Str) -> Bool {
  status.incidents.all(incident => incident.posts.all(post => {
    was = incident_of(before, post)
    (post == moved_post or incident.rung <= was.rung)
      and (was.expires_at is none
        or (incident.expires_at is some(at) and was.expires_at is some(limit) and at <= limit))
  }))
}

fn posted_at(post: Str, log: [Event]) -> Moment {
  removals = log.filter_map(event => if event is :removed(removed) { removed } else { none })
  removals.last_where(removed => removed.post == post)?.posted_at else panic("it's removed")
}

test "where no rule forbids it, a move gives the ladders of a log that had the right category" (
  seed: u64,
) {
  forum = random_forum(seed, has_moves: false)

  // With no burst window, an incident's expiry is that of each of its posts.
  policy = Policy { ..forum.policy, burst_window: 0s }
  log = forum.log.map(event => if event is :warned(warning) {
    warned(warning.posts, warning.at, warning.member)
  } else {
    event
  })

  now = log[log.size - 1].at()
  before = ledger_of(log, policy).status("ann", now)
  for incident in before.incidents {
    post = incident.posts[0]
    category = other_category(incident.category)
    right_log = log.map(event => if event is :removed(removed) and removed.post == post {
      Event.removed(Removed { ..removed, category })
    } else {
      event
    })

    expected = ledger_of(right_log, policy).status("ann", now)
    if not keeps_the_rules(expected, before, post) { continue }

    // Nor may the moved strike outlast a first one in its old category.
    if policy.ladders[incident.category][0].expires_after is some(length) {
      limit = posted_at(post, log) + length
      if incident_of(expected, post).expires_at.map(at => at > limit) else true { continue }
    }

    told = ledger_of(log + [moved([post], category, now)], policy).status("ann", now)
    for each in ["spam", "abuse"] { expect told.ladder(each) == expected.ladder(each) }
  }
}
