import ./samples { at, expiring_policy, sample_policy }

fn empty_history() -> History { History(Frozen.of(sample_policy())) }

// Removes a post a minute after it was made.
fn History.remove(edit self, post: Str, posted: Duration, category: Str = "spam") {
  _ = @add(Removal { post, category, posted_at: at(posted), removed_at: at(posted + 1m) })
}

fn History.grouping(self) -> List<Int> { @rulings.map((_, ruling) => Int(ruling.incident)) }

test "a burst is one incident, up to the very end of the window" {
  var history = empty_history()
  history.remove("a", 0m)
  history.remove("b", 4m)
  history.remove("c", 10m)
  history.remove("d", 10m + 1us)
  expect history.grouping() == [0, 0, 0, 1]
}

test "a steady stream of posts isn't one endless burst" {
  var history = empty_history()
  for number in 0..6 { history.remove("{number}", 6m * number) }
  expect history.grouping() == [0, 0, 1, 1, 2, 2]
}

test "a post that's found late joins its burst, and brings no second sanction" {
  var history = empty_history()
  history.remove("b", 5m)
  history.remove("c", 2h)
  late = Removal { post: "a", category: "spam", posted_at: at(0m), removed_at: at(9h) }
  expect history.add(late) is none
  expect history.grouping() == [0, 1, 0]
  expect history.incidents[0].imposed_at == at(6m)
}

test "each category has its own incidents" {
  var history = empty_history()
  history.remove("a", 0m)
  history.remove("b", 1m, "abuse")
  history.remove("c", 2m)
  expect history.grouping() == [0, 1, 0]
  expect history.incidents[1].sanction == Sanction { posting: :lasts(48h) }
}

fn History.rungs(self) -> List<Int> { @rulings.map((_, ruling) => Int(ruling.rung)) }

test "each ignored warning is a rung, and the top rung repeats" {
  var history = empty_history()
  for number in 0..5 {
    history.remove("{number}", 2h * number)
    history.warn("{number}", at(2h * number + 1h))
  }

  expect history.rungs() == [1, 2, 3, 3, 3]
}

test "a post made before a warning, or just as it arrives, doesn't ignore it" {
  var history = empty_history()
  history.remove("a", 0m)
  history.warn("a", at(2h))
  _ = history.add(Removal { post: "b", category: "spam", posted_at: at(1h), removed_at: at(3h) })
  _ = history.add(Removal { post: "c", category: "spam", posted_at: at(2h), removed_at: at(3h) })
  expect history.rungs() == [1, 1, 1]

  // This one is in c's burst, but c mustn't share its sanction.
  history.remove("d", 2h + 1us)
  expect history.rungs() == [1, 1, 1, 2]
  expect history.grouping() == [0, 1, 2, 3]
}

test "several warnings for one rung are one step up" {
  var history = empty_history()
  for number in 0..3 { history.remove("{number}", 1h * number) }
  for number in 0..3 { history.warn("{number}", at(5h)) }
  history.remove("next", 6h)
  expect history.rungs() == [1, 1, 1, 2]
}

test "a quick warning doesn't split its own burst" {
  var history = empty_history()
  history.remove("a", 0m)
  history.warn("a", at(2m))
  history.remove("b", 10m)
  history.remove("c", 11m)
  expect history.rungs() == [1, 1, 2]
  expect history.grouping() == [0, 0, 1]
}

test "a warning counts only in its category, and from its first delivery" {
  var history = empty_history()
  history.remove("a", 0m)
  history.warn("a", at(1h))
  history.warn("a", at(4h))
  history.remove("b", 2h, "abuse")
  history.remove("c", 3h)
  expect history.rungs() == [1, 1, 2]
}

test "without a ruling, the later ones move down the ladder" {
  var history = empty_history()
  for number in 0..3 {
    history.remove("{number}", 2h * number)
    history.warn("{number}", at(2h * number + 1h))
  }

  expect history.without(Set.of(["0"])).rungs() == [1, 2]
  expect history.without(Set.of(["0", "1"])).rungs() == [1]
  expect history.without(Set()) == history
}

test "a warning about only an overturned post can't have been ignored" {
  var history = empty_history()
  history.remove("a", 0m)
  history.remove("b", 5m)
  history.warn("a", at(1h))
  history.remove("c", 2h)
  expect history.without(Set.of(["a"])).rungs() == [1, 1]
  expect history.without(Set.of(["b"])).rungs() == [1, 2]
}

test "the rest of a burst is still an incident, from its own first removal" {
  var history = empty_history()
  history.remove("a", 0m)
  history.remove("b", 5m)
  rest = history.without(Set.of(["a"]))
  expect rest.incidents.size == 1 and rest.incidents[0].imposed_at == at(6m)
}

// Each post is compared with every listed warning, and a status does that again for each incident.
test "a backlog of warnings that's delivered newest first leaves a short list after an appeal" {
  var history = empty_history()
  for number in 0..100 { history.remove("{number}", 1h * number) }
  for number in 0..100 { history.warn("{99 - number}", at(200h + 1s * number)) }
  expect history.without(Set.of(["0"])).warnings.groups.size == 1
}

// Spam's strikes last 30, 90 and 180 days. The first post is made at the start, and warned about.
fn warned_once() -> History {
  var history = History(Frozen.of(expiring_policy()))
  history.remove("a", 0m)
  history.warn("a", at(1h))
  history
}

test "a strike that expires in the middle of a burst splits it" {
  var history = warned_once()
  history.remove("b", 24h * 30 - 1us)
  history.remove("c", 24h * 30)
  expect history.rungs() == [1, 2, 1]
  expect history.grouping() == [0, 1, 2]
}

test "a post that's found late is judged by the strikes of its own time" {
  var history = warned_once()
  history.remove("b", 24h * 100)
  history.warn("b", at(24h * 101))
  for made in [29, 30, 101, 102] {
    _ = history.add(Removal {
      post: "{made}",
      category: "spam",
      posted_at: at(24h * made),
      removed_at: at(24h * 999),
    })
  }

  expect history.rungs() == [1, 1, 2, 1, 1, 2]
}

test "a lower strike still counts after a higher one has expired" {
  var history = warned_once()
  history.remove("b", 24h)
  history.remove("c", 24h * 80)
  history.warn("b", at(24h * 81))
  history.warn("c", at(24h * 81))
  history.remove("d", 24h * 90)
  history.remove("e", 24h * 91)
  history.remove("f", 24h * 110)
  expect history.rungs() == [1, 2, 1, 3, 2, 1]
}
