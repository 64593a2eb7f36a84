test "the history ends with a page for a day that isn't finished" {
  var game = Game.new()
  game.tank.add(:starter, :ammonia_eaters, 100)
  game.tank.add(:starter, :nitrite_eaters, 200)
  _ = game.end_day()
  expect game.history().map(day => (day.ammonia_eaters, day.nitrite_eaters)) == [(95, 186)]
  _ = game.act(:vacuum)
  expect game.history().map(day => (day.ammonia_eaters, day.nitrite_eaters))
    == [(95, 186), (91, 177)]
  expect game.history()[1].outcomes == [:vacuumed]
}

test "a page has the next morning's flow, or the flow just now if its day isn't finished" {
  var game = Game.new()
  _ = game.act(:feed(200))
  _ = game.end_day()
  _ = game.act(:rinse(:tank))
  expect game.history().map(day => day.morning_flow) == [:slow, :full]
}

test "a page has the flow that its night began with, if it has had one" {
  var game = Game.new()
  _ = game.act(:feed(200))
  for _ in 0..2 { _ = game.end_day() }
  _ = game.act(:vacuum)
  expect game.history().map(day => day.bedtime_flow) == [some(:full), some(:slow), none]
}
