import ./ledger { Ledger }
import ./random_logs { random_forum }
import ./samples { day, granted, ledger_of, removed, three_strikes, warned }
import ./statuses { incident_of }

test "a status has the blocks, the incidents and the warnings that are owed" {
  told = ledger_of(three_strikes() + [removed("d", day(10) + 1m)]).status("ann", day(11))
  expect told.blocked == [
    Blocked { feature: :posting, until: :at(day(17)), full_term_until: :at(day(17)) },
    Blocked { feature: :messaging, until: :at(day(17)), full_term_until: :at(day(17)) },
  ]
  expect told.incidents.map(incident => incident.posts.join(" ")) == ["a", "b", "c d"]
  expect told.incidents.map(incident => incident.warned_at) == [day(1), day(3), none]
}

test "a status shows how much an appeal took off a block" {
  log = three_strikes()[..3] + [removed("x", day(10), "abuse"), granted(["b"], day(10))]
  expect ledger_of(log).status("ann", day(10)).blocked
    == [Blocked { feature: :posting, until: :at(day(11)), full_term_until: :at(day(12)) }]
}

test "a member with no rulings has a clean status" {
  expect ledger_of(three_strikes()).status("bob", day(11))
    == Status { member: "bob", at: day(11), blocked: [], incidents: [], next_offenses: [] }
}

test "a preview has the blocks and rungs that would change" {
  now = day(10) + 1h
  expect ledger_of(three_strikes()).preview_appeal("ann", ["a"], now) == AppealEffect {
    blocks: [
      BlockChange { feature: :posting, before: :at(day(17)), after: none },
      BlockChange { feature: :messaging, before: :at(day(17)), after: none },
    ],
    other_posts: [
      RungChange { post: "b", before: 2, after: 1 },
      RungChange { post: "c", before: 3, after: 2 },
    ],
    next_offenses: [
      NextRungChange {
        category: "spam",
        before: 3,
        after: 2,
        before_until: none,
        after_until: none,
      },
    ],
  }
}

test "overturning one post of a burst can change nothing" {
  ledger = ledger_of([
    removed("x", day(0), "abuse"),
    removed("y", day(0) + 1m, "abuse"),
    warned(["x", "y"], day(1)),
  ])
  expect ledger.preview_appeal("ann", [each("x", "y")], day(1))
    == AppealEffect { blocks: [], other_posts: [], next_offenses: [] }
}

test "an appeal that would be refused has no preview" {
  ledger = ledger_of(three_strikes() + [granted(["a"], day(11))])
  expect ledger.preview_appeal("ann", ["a"], day(12)) fails :already_overturned("a")
  expect ledger.preview_appeal("bob", ["b"], day(12)) fails :never_removed("bob", "b")
  expect ledger.preview_appeal("ann", ["b"], day(10)) fails :out_of_order("ann")
}

// Finds the rung of ann's next offense by having her commit it.
fn rung_of_next_offense(take ledger: Ledger, category: Str, time: Moment) -> Rung {
  ledger.record(removed("next", time, category))
  incident_of(ledger.status("ann", time), "next").rung
}

// Returns the next offense in a category, even if it's on rung 1.
fn Status.next_offense(self, category: Str) -> NextOffense {
  @next_offenses.first_where(each => each.category == category)
    else NextOffense { category, rung: 1, until: none }
}

fn falls_sooner(change: NextRungChange) -> Bool {
  change.after == change.before
    and change.after_until is some(sooner)
    and if change.before_until is some(was) { sooner < was } else { true }
}

test "an appeal changes just what its preview said, and nothing for the worse" (
  seed: u64,
  pick: u8,
) {
  forum = random_forum(seed)
  now = forum.log[forum.log.size - 1].at() + 1h
  before = ledger_of(forum.log, forum.policy)
  old_status = before.status("ann", now)
  if old_status.incidents.is_empty() { return }

  appealed = old_status.incidents[Int(pick) % old_status.incidents.size]
  effect = appealed.if_overturned
  expect effect == before.preview_appeal("ann", appealed.posts, now)
  after = ledger_of(forum.log + [granted(appealed.posts, now)], forum.policy)

  for feature in Feature.all {
    old_end = before.blocked_until("ann", feature, now)
    new_end = after.blocked_until("ann", feature, now)
    if effect.blocks.first_where(each => each.feature == feature) is some(change) {
      expect old_end == change.before and new_end == change.after and old_end != new_end
    } else {
      expect old_end == new_end
    }
  }

  new_status = after.status("ann", now)
  for incident in new_status.incidents {
    for post in incident.posts {
      if effect.other_posts.first_where(each => each.post == post) is some(change) {
        expect incident_of(old_status, post).rung == change.before and incident.rung == change.after
        expect change.after < change.before
      } else {
        expect incident_of(old_status, post).rung == incident.rung
      }
    }
  }

  expect effect.next_offenses == forum.policy.ladders.filter_map((category, _) => {
    old_next = old_status.next_offense(category)
    new_next = new_status.next_offense(category)
    if new_next == old_next { return none }
    NextRungChange {
      category,
      before: old_next.rung,
      after: new_next.rung,
      before_until: old_next.until,
      after_until: new_next.until,
    }
  })

  // By then every burst is over. Strikes may have expired, so that's the time to ask about.
  later = now + forum.policy.burst_window
  next_offenses = before.preview_appeal("ann", appealed.posts, later).next_offenses
  for category, _ in forum.policy.ladders {
    old_rung = rung_of_next_offense(before, category, later)
    new_rung = rung_of_next_offense(after, category, later)
    if next_offenses.first_where(each => each.category == category) is some(change) {
      expect old_rung == change.before and new_rung == change.after
      expect change.after < change.before or falls_sooner(change)
    } else {
      expect old_rung == new_rung
    }
  }
}
