import ./samples { at, sample_policy }

fn empty_history() -> History { History(Frozen.of(sample_policy())) }

// Removes a post a minute after it was made.
fn History.remove(edit self, post: Str, posted: Duration, category: Str = "spam") {
  _ = @add(Removal { post, category, posted_at: at(posted), removed_at: at(posted + 1m) })
}

fn History.grouping(self) -> List<Int> { @rulings.map((_, ruling) => Int(ruling.incident)) }

test "a burst is one incident, up to the very end of the window" {
  var history = empty_history()
  history.remove("a", 0m)
  history.remove("b", 4m)
  history.remove("c", 10m)
  history.remove("d", 10m + 1us)
  expect history.grouping() == [0, 0, 0, 1]
}

test "a steady stream of posts isn't one endless burst" {
  var history = empty_history()
  for number in 0..6 { history.remove("{number}", 6m * number) }
  expect history.grouping() == [0, 0, 1, 1, 2, 2]
}

test "a post that's found late joins its burst, and brings no second sanction" {
  var history = empty_history()
  history.remove("b", 5m)
  history.remove("c", 2h)
  late = Removal { post: "a", category: "spam", posted_at: at(0m), removed_at: at(9h) }
  expect history.add(late) is none
  expect history.grouping() == [0, 1, 0]
  expect history.incidents[0].imposed_at == at(6m)
}

test "each category has its own incidents" {
  var history = empty_history()
  history.remove("a", 0m)
  history.remove("b", 1m, "abuse")
  history.remove("c", 2m)
  expect history.grouping() == [0, 1, 0]
  expect history.incidents[1].sanction == Sanction { posting: :lasts(48h) }
}
