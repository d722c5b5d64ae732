import ./policy { Term }
import ./samples { day }

// An incident that blocks posting. Its post is named for the day that it's imposed.
fn incident(start: Int, term: Term) -> Incident {
  Incident {
    category: "spam",
    rung: 1,
    sanction: Sanction { posting: term },
    opened_by: "{start}",
    imposed_at: day(start),
    first_posted_at: day(start),
    last_posted_at: day(start),
  }
}

fn days(start: Int, count: Int) -> Incident { incident(start, :lasts(24h * count)) }

fn Penalty.impose(edit self, imposed: Incident) {
  @remove_post(imposed.opened_by, imposed.sanction, imposed.imposed_at)
}

fn penalty_for(incidents: [Incident]) -> Penalty {
  var posting = Penalty(:posting, day(0))
  for imposed in incidents { posting.impose(imposed) }
  posting
}

// Returns when the block ends, after an appeal on this day leaves these incidents.
fn Penalty.appeal(edit self, remaining: [Incident], today: Int) -> End? {
  @recompute(remaining, day(today))
  @block.until(day(today))
}

test "a lighter term runs from the original start" {
  var posting = penalty_for([days(0, 7)])
  expect posting.appeal([days(0, 3)], 2) == :at(day(3))
}

test "time served under an overturned restriction is credited, but only once" {
  var posting = penalty_for([days(0, 2), days(10, 7)])
  for today in [11, 12] { expect posting.appeal([days(10, 7)], today) == :at(day(15)) }
}

test "time that would have been served anyway earns no credit" {
  var posting = penalty_for([days(0, 7), days(1, 2)])
  expect posting.appeal([days(0, 7)], 4) == :at(day(7))
}

test "a term that now starts later isn't served twice" {
  var posting = penalty_for([days(0, 7)])
  expect posting.appeal([days(3, 7)], 4) == :at(day(7))
}

test "credit can't be saved for a later offense, even by a later appeal" {
  var posting = penalty_for([days(0, 7)])
  expect posting.appeal([], 8) is none
  posting.impose(days(10, 3))
  expect posting.appeal([days(10, 3)], 11) == :at(day(13))
}

test "credit comes back to its own term when a later one is overturned" {
  var posting = penalty_for([days(0, 2), days(10, 7)])
  expect posting.appeal([days(10, 7)], 11) == :at(day(15))
  posting.impose(days(12, 4))
  expect posting.appeal([days(10, 7), days(12, 4)], 13) == :at(day(16))
  expect posting.appeal([days(10, 7)], 14) == :at(day(15))
}

test "a harsher recomputation leaves the block as it was" {
  var posting = penalty_for([days(0, 2)])
  expect posting.appeal([each(days(0, 9), incident(0, :permanent))], 1) == :at(day(2))
}

test "credit waits while a permanent restriction stands" {
  var posting = penalty_for([days(0, 2), days(10, 7), incident(11, :permanent)])
  expect posting.appeal([days(10, 7), incident(11, :permanent)], 12) == :permanent
  expect posting.appeal([days(10, 7)], 13) == :at(day(15))
}
