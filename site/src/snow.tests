fn showing_dirt(column: Column) -> u16? { column.top().map(top => column.dirt[top]) }

test "new snow hides a visit, and melting shows it again" {
  var column = Column.bare()
  column.cover(15_000)
  column.soil(600)
  expect showing_dirt(column) == 600

  column.cover(10_000)
  expect showing_dirt(column) == 0

  expect column.melt(5_000) == 0
  expect showing_dirt(column) == 600
}

test "dirt sinks as the snow melts, and all of it reaches the ground in the end" {
  var column = Column.bare()
  column.cover(20_000)
  column.soil(600)
  expect column.melt(10_000) == 300
  expect showing_dirt(column) == 300
  expect column.melt(10_000) == 300
  expect showing_dirt(column) is none
}

test "bare ground keeps no record" {
  var column = Column.bare()
  column.soil(600)
  column.cover(1)
  expect showing_dirt(column) == 0
}

test "a layer that's nearly black takes what dirt it can, and the rest washes out" {
  var column = Column.bare()
  column.cover(10_000)
  column.soil(900)
  column.cover(10_000)
  column.soil(600)
  expect column.melt(10_000) == 500
  expect showing_dirt(column) == 1_000
}
