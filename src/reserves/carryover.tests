test "a surplus can be spent in parts, but only once" {
  var carryover = Carryover()
  carryover.add(0, 100, periods: 5)
  expect carryover.draw(1, 60) == [Draw { from: 0, amount: 60 }]
  expect carryover.draw(2, 0) == []
  expect carryover.draw(3, 60) == [Draw { from: 0, amount: 40 }]
  expect carryover.draw(4, 60) == []
}

test "a surplus lapses after its last period" {
  var carryover = Carryover()
  carryover.add(0, 100, periods: 2)
  expect carryover.draw(2, 1) == [Draw { from: 0, amount: 1 }]
  expect carryover.draw(3, 1) == []
}

test "what lapses soonest is spent first, and the older of a tie" {
  var carryover = Carryover()
  carryover.add(0, 10, periods: 9)
  carryover.add(1, 10, periods: 2)
  carryover.add(2, 10, periods: 1)
  expect carryover.draw(3, 25).map(draw => draw.from) == [1, 2, 0]
  expect carryover.draw(4, 25) == [Draw { from: 0, amount: 5 }]
}
