import ./samples { day, ledger_of, removed, warned }

// What's blocked for ann: posting, messaging and uploads.
fn Ledger.ends(self, now: Moment) -> List<End?> {
  Feature.all.map(feature => @blocked_until("ann", feature, now))
}

test "a first offense is only a warning, and ignoring it is restricted" {
  var ledger = ledger_of([removed("a", day(0)), warned(["a"], day(1))])
  expect ledger.ends(day(1)) == [none, none, none]
  ledger.record(removed("b", day(2)))
  expect ledger.ends(day(2)) == [:at(day(3)), none, none]
  expect ledger.ends(day(3)) == [none, none, none]
  expect ledger.blocked_until("bob", :posting, day(2)) is none
}

test "restrictions from different categories are combined for each feature" {
  ledger = ledger_of([
    removed("a", day(0)),
    warned(["a"], day(0)),
    removed("b", day(1)),
    removed("x", day(1), "abuse"),
    warned(["b", "x"], day(1)),
    removed("y", day(4), "abuse"),
    removed("c", day(5)),
  ])
  expect ledger.ends(day(5)) == [:permanent, :at(day(12)), :at(day(34))]
}

test "a second post in a burst doesn't restart the restriction" {
  ledger = ledger_of([removed("x", day(0), "abuse"), removed("y", day(0) + 5m, "abuse")])
  expect ledger.ends(day(1)) == [:at(day(2)), none, none]
}

test "an event that makes no sense is refused" {
  var ledger = ledger_of([removed("a", day(1))])
  early = Removed { at: day(2), member: "ann", post: "b", category: "spam", posted_at: day(3) }
  expect ledger.record(:removed(early)) fails :removed_before_posted("b")
  expect ledger.record(removed("b", day(0))) fails :out_of_order("ann")
  expect ledger.record(removed("b", day(2), "puns")) fails :unknown_category("puns")
  expect ledger.record(removed("a", day(2))) fails :already_removed("a")
  expect ledger.record(removed("a", day(2), member: "bob")) fails :already_removed("a")
  expect ledger.record(warned(["a", "b"], day(2))) fails :never_removed("ann", "b")
  expect ledger.record(warned(["a"], day(2), "bob")) fails :never_removed("bob", "a")
  expect ledger.ends(day(0)) fails :out_of_order("ann")
}
