import ./samples { day }

fn days(count: Int) -> Term { :lasts(24h * count) }

test "a block is over at its end" {
  var block = Block(day(0))
  expect block.until(day(0)) is none
  block.impose(days(2), day(1))
  expect block.until(day(3) - 1us) == :at(day(3))
  expect block.until(day(3)) is none
}

test "overlapping restrictions last until the latest end, and are served once" {
  var block = Block(day(0))
  block.impose(days(7), day(0))
  block.impose(days(1), day(2))
  expect block.until(day(4)) == :at(day(7))
  block.impose(days(3), day(6))
  expect block.until(day(6)) == :at(day(9))
  expect block.served_by(day(20)) == 24h * 9
}

test "a gap between restrictions isn't time served" {
  var block = Block(day(0))
  block.impose(days(1), day(0))
  block.impose(days(3), day(5))
  expect block.served_by(day(6)) == 48h
}

test "nothing cuts a permanent restriction short" {
  var block = Block(day(0))
  block.impose(:permanent, day(0))
  block.impose(days(1), day(1))
  expect block.until(day(1000)) == :permanent
  expect block.served_by(day(1000)) == 24h * 1000
}

// A block made of restrictions that each have a first day and a number of days.
fn block_of(restrictions: [(Int, Int)]) -> Block {
  var block = Block(day(0))
  for (start, count) in restrictions { block.impose(days(count), day(start)) }
  block
}

test "a lighter term runs from the original start" {
  var block = block_of([(0, 7)])
  block.relieve(block_of([(0, 3)]), day(2))
  expect block.until(day(2)) == :at(day(3))
}

test "time served under an overturned restriction is credited, but only once" {
  var block = block_of([(0, 2), (10, 7)])
  for now in [11, 12] {
    block.relieve(block_of([(10, 7)]), day(now))
    expect block.until(day(now)) == :at(day(15))
  }
}

test "time that would have been served anyway earns no credit" {
  var block = block_of([(0, 7), (1, 2)])
  block.relieve(block_of([(0, 7)]), day(4))
  expect block.until(day(4)) == :at(day(7))
}

test "a term that now starts later isn't served twice" {
  var block = block_of([(0, 7)])
  block.relieve(block_of([(3, 7)]), day(4))
  expect block.until(day(4)) == :at(day(7))
}

test "credit can't be saved for a later offense, even by a later appeal" {
  var block = block_of([(0, 7)])
  block.relieve(block_of([]), day(8))
  block.impose(days(3), day(10))
  block.relieve(block_of([(10, 3)]), day(11))
  expect block.until(day(11)) == :at(day(13))
}

test "a harsher recomputation leaves the block as it was" {
  var block = block_of([(0, 2)])
  var permanent = Block(day(0))
  permanent.impose(:permanent, day(0))
  block.relieve(each(block_of([(0, 9)]), permanent), day(1))
  expect block.until(day(1)) == :at(day(2))
}

test "credit waits while a permanent restriction stands" {
  var block = block_of([(0, 2), (10, 7)]), deserved = block_of([(10, 7)])
  block.impose(:permanent, day(11))
  deserved.impose(:permanent, day(11))
  block.relieve(deserved, day(12))
  expect block.until(day(12)) == :permanent
  block.relieve(block_of([(10, 7)]), day(13))
  expect block.until(day(13)) == :at(day(15))
}
