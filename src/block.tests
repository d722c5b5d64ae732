import ./samples { day }

test "a block is over at its end" {
  var block = Block(day(0))
  expect block.until(day(0)) is none
  block.impose(:at(day(3)), day(1))
  expect block.until(day(3) - 1us) == :at(day(3))
  expect block.until(day(3)) is none
}

test "overlapping restrictions last until the latest end, and are served once" {
  var block = Block(day(0))
  block.impose(:at(day(7)), day(0))
  block.impose(:at(day(3)), day(2))
  expect block.until(day(4)) == :at(day(7))
  block.impose(:at(day(9)), day(6))
  expect block.until(day(6)) == :at(day(9))
  expect block.served_by(day(20)) == 24h * 9
}

test "a gap between restrictions isn't time served" {
  var block = Block(day(0))
  block.impose(:at(day(1)), day(0))
  block.impose(:at(day(8)), day(5))
  expect block.served_by(day(6)) == 48h
}

test "nothing cuts a permanent restriction short" {
  var block = Block(day(0))
  block.impose(:permanent, day(0))
  block.impose(:at(day(2)), day(1))
  expect block.until(day(1000)) == :permanent
  expect block.served_by(day(1000)) == 24h * 1000
}
