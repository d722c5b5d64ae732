// Strikes that expire, from a log to what its member is told.
import ./events { Event }
import ./ledger { Ledger }
import ./policy { Feature }
import ./random_logs { Forum, random_forum }
import ./report {
  AppealEffect, BlockChange, IncidentReport, NextOffense, NextRungChange, RungChange, Status,
}
import ./samples {
  expiring_policy, granted, ledger_of, on, removal, sample_policy, status_on, strike, warned,
}
import ./statuses { blocks_in, expiries_in, incident_of, places_in, rungs_in }

test "a warning from years ago only counts if its strike never expires" {
  log = strike("p1", "abuse", "2019-03-01 09:00") + strike("p2", "abuse", "03-05 09:00")
  told = status_on("03-06 00:00", log)
  expect rungs_in(told) == [1, 1]
  expect blocks_in(told) == [(:posting, :at(on("03-07 10:00")))]
  expect expiries_in(told) == [on("2020-02-29 09:00"), on("2027-03-05 09:00")]
  expect told.next_offenses
    == [NextOffense { category: "abuse", rung: 2, until: on("2027-03-05 09:00") }]

  as_before = status_on("03-06 00:00", log, sample_policy())
  expect blocks_in(as_before)[0] == (:posting, :permanent)
  expect expiries_in(as_before) == [none, none]
  expect as_before.next_offenses == [NextOffense { category: "abuse", rung: 2, until: none }]
}

test "only the time that a post was made matters, and a reminder extends nothing" {
  reminded = strike("p1", "spam", "01-01 09:00") + [warned(["p1"], on("01-30 09:00"))]
  in_time =
    status_on("03-02 00:00", reminded + strike("p2", "spam", "01-31 08:59", on("03-01 10:00")))
  expect rungs_in(in_time) == [1, 2]
  expect expiries_in(in_time) == [on("01-31 09:00"), on("05-01 08:59")]
  expect blocks_in(in_time) == [(:posting, :at(on("03-02 10:00")))]

  too_late =
    status_on("03-02 00:00", reminded + strike("p2", "spam", "01-31 09:00", on("03-01 10:00")))
  expect rungs_in(too_late) == [1, 1] and too_late.blocked.is_empty()
}

fn three_spam_posts() -> List<Event> {
  strike("p1", "spam", "01-01 09:00")
    + strike("p2", "spam", "01-20 09:00")
    + strike("p3", "spam", "04-01 09:00")
}

test "heavier strikes last longer, and stay on the record once they've expired" {
  told = status_on("04-03 10:00", three_spam_posts())
  expect rungs_in(told) == [1, 2, 3]
  expect expiries_in(told) == [on("01-31 09:00"), on("04-20 09:00"), on("09-28 09:00")]
  expect blocks_in(told)
    == [(:posting, :at(on("04-08 10:00"))), (:messaging, :at(on("04-08 10:00")))]
  expect told.next_offenses == [NextOffense { category: "spam", rung: 3, until: on("09-28 09:00") }]

  clear = status_on("09-28 09:00", three_spam_posts())
  expect rungs_in(clear) == [1, 2, 3] and clear.next_offenses.is_empty()
  expect clear.incidents.all(each => each.if_overturned.next_offenses.is_empty())
}

fn preview_against(post: Str) -> AppealEffect {
  ledger_of(three_spam_posts(), expiring_policy()).preview_appeal("ann", [post], on("04-03 10:00"))
}

fn both_restored() -> List<BlockChange> {
  [Feature.posting, :messaging].map(feature => BlockChange {
    feature,
    before: :at(on("04-08 10:00")),
    after: none,
  })
}

test "an appeal against an expired strike shortens the next, so that a later post drops too" {
  expect preview_against("p1") == AppealEffect {
    blocks: both_restored(),
    other_posts: [
      RungChange { post: "p2", before: 2, after: 1 },
      RungChange { post: "p3", before: 3, after: 1 },
    ],
    next_offenses: [
      NextRungChange {
        category: "spam",
        before: 3,
        after: 2,
        before_until: on("09-28 09:00"),
        after_until: on("05-01 09:00"),
      },
    ],
  }

  told = status_on("04-03 10:00", three_spam_posts() + [granted(["p1"], on("04-03 10:00"))])
  expect rungs_in(told) == [1, 1] and told.blocked.is_empty()
  expect expiries_in(told) == [on("02-19 09:00"), on("05-01 09:00")]
  expect told.next_offenses == [NextOffense { category: "spam", rung: 2, until: on("05-01 09:00") }]
}

test "a preview lists a next offense that would stay on its rung, but fall sooner" {
  expect preview_against("p3") == AppealEffect {
    blocks: both_restored(),
    other_posts: [],
    next_offenses: [
      NextRungChange {
        category: "spam",
        before: 3,
        after: 3,
        before_until: on("09-28 09:00"),
        after_until: on("04-20 09:00"),
      },
    ],
  }
}

fn burst_warned_on(delivered: Str) -> List<Event> {
  [
    removal("p1", "spam", on("01-01 09:00"), on("01-01 10:00")),
    removal("p2", "spam", on("01-01 09:04"), on("01-20 10:00")),
    warned(["p1", "p2"], on(delivered)),
  ]
}

test "an incident expires with the last of its posts" {
  log = burst_warned_on("01-25 09:00") + strike("p3", "spam", "01-31 09:02")
  told = status_on("02-01 00:00", log)
  expect told.incidents[0].posts == ["p1", "p2"]
  expect told.incidents[0].expires_at == on("01-31 09:04")
  expect rungs_in(told) == [1, 2]
}

test "a warning about an expired strike is delivered, and moves nobody up" {
  log = burst_warned_on("02-05 09:00") + strike("p3", "spam", "02-06 09:00")
  told = status_on("02-07 00:00", log)
  expect told.incidents[0].warned_at == on("02-05 09:00")
  expect rungs_in(told) == [1, 1]
}

test "a block outlasts its strike" {
  told = status_on("03-02 12:00", strike("p1", "abuse", "2025-03-02 09:00", on("03-01 10:00")))
  expect expiries_in(told) == [on("03-02 09:00")] and told.next_offenses.is_empty()
  expect blocks_in(told) == [(:posting, :at(on("03-03 10:00")))]

  log = strike("p1", "abuse", "01-01 09:00") + strike("p2", "abuse", "06-01 09:00")
  years_on = status_on("2030-01-01 00:00", log)
  expect rungs_in(years_on) == [1, 2] and expiries_in(years_on) == [on("2027-01-01 09:00"), none]
  expect blocks_in(years_on) == [(:posting, :permanent)]
}

test "a post that's removed after its strike has expired is sanctioned in full" {
  told = status_on("03-01 12:00", strike("p1", "abuse", "2019-03-01 09:00", on("03-01 10:00")))
  expect blocks_in(told) == [(:posting, :at(on("03-03 10:00")))]
}

test "next offenses are in the policy's order, and leave out a strike that has had no warning" {
  log = strike("p1", "abuse", "01-01 09:00")
    + strike("p2", "spam", "01-02 09:00")
    + [removal("p3", "spam", on("01-03 09:00"), on("01-03 10:00"))]
  expect status_on("01-04 00:00", log).next_offenses == [
    NextOffense { category: "spam", rung: 2, until: on("02-01 09:00") },
    NextOffense { category: "abuse", rung: 2, until: on("2027-01-01 09:00") },
  ]
}

// Says whether every post of these incidents is on the same rung in the status.
fn keeps_rungs(status: Status, incidents: [IncidentReport]) -> Bool {
  incidents.all(each => each.posts.all(post => incident_of(status, post).rung == each.rung))
}

test "many random forums have a post that's on a lower rung because a strike had expired" {
  lowered = List.filled_by(40, seed => random_forum(u64(seed))).count(forum => {
    now = forum.log[forum.log.size - 1].at()
    lasting = ledger_of(forum.log, forum.without_expiry().policy).status("ann", now)
    not keeps_rungs(ledger_of(forum.log, forum.policy).status("ann", now), lasting.incidents)
  })

  expect lowered >= 8
}

test "neither time nor any event but a granted appeal changes a post's rung" (seed: u64) {
  Forum { policy, log } = random_forum(seed)
  var ledger = Ledger(policy), known = List<IncidentReport>()
  for event in log {
    ledger.record(event)
    told = ledger.status("ann", event.at())
    is_granted = event is :appeal(appeal) and appeal.outcome is not :denied
    if not is_granted { expect keeps_rungs(told, known) }
    expect places_in(ledger.status("ann", event.at() + 1000h)) == places_in(told)
    known = told.incidents
  }
}
