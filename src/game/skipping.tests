test "skipped days repeat today's feeding, and stop for pocket money" {
  var game = Game.new()
  _ = game.act(:feed(3))
  _ = game.pass_days(30)
  expect game.day() == 8 and game.pinches == 200 - 7 * 3
}

test "a day's feeding is repeated even if it's more than one command can give" {
  var game = Game.new()
  game.tank.add(:feeding, :sludge, 40_000)  // Otherwise the flow would drop, and stop the skip.
  _ = game.act(:buy(:supply(:food), 10))
  _ = game.act(:feed(999))
  _ = game.act(:feed(1))
  _ = game.pass_days(5)
  expect game.day() == 3 and game.pinches == 200
  expect game.diary.map(day => pinches_fed(day.outcomes)) == [1_000, 1_000]
}

test "a ration of nothing is repeated, once no fish is hiding" {
  var game = Game.new()
  _ = game.act(:buy(:fish(:glimmerpip), 1))
  _ = game.act(:change_water(60))
  mornings = [4, 4, 4].map(days => {
    _ = game.pass_days(days)
    game.day()
  })

  expect mornings == [2, 3, 7] and game.pinches == 200
}

test "skipping days comes to the same as playing them one at a time" (
  plan: List<(Action, Nights)>,
  days: Count,
) {
  var game = Game.new()
  for (action, nights) in plan.first_items(8) {
    for _ in 0..nights { _ = game.end_day() }
    _ = game.act(action) catch _ { continue }
  }

  var played = copy game
  ration = pinches_fed(game.today)
  flow = game.tank.flow()
  _ = game.pass_days(days)
  _ = played.end_day()
  while played.day() < game.day() {
    expect played.day() % 7 != 1 and played.diary[played.diary.size - 1].fish_in_trouble.is_empty()
    expect played.tank.flow() == flow
    for done in 0..ration by 999 { _ = played.act(:feed(min(ration - done, 999))) }
    _ = played.end_day()
  }

  expect played == game
}

test "skipping stops on the first morning of distress" {
  var game = Game.new()
  _ = game.act(:buy(:fish(:moonveil), 1))
  _ = game.act(:feed(4))
  expect game.pass_days(7).is_empty()
  expect game.diary[0].water.ammonia == 247  // This is just under a moonveil's limit.
  expect game.day() == 3 and game.school[0].health == :distressed(:ammonia)
}

test "skipping stops when the food runs out" {
  var game = Game.new()
  _ = game.act(:feed(90))
  _ = game.pass_days(5)
  expect game.day() == 3 and game.pinches == 20
}

test "skipping stops on each morning when the flow has dropped, and not because it's still low" {
  var game = Game.new(), mornings = List<(Int, Int)>()
  _ = game.act(:feed(180))
  _ = game.pass_days(1)
  while game.day() < 8 {
    mornings.push((game.day(), game.tank.flow().percent))
    _ = game.pass_days(9)
  }

  expect mornings == [(2, 50), (3, 10)] and game.day() == 8
}

test "skipping stops when a rinsed filter slows again, though only to what it was that morning" {
  var game = Game.new()
  _ = game.act(:feed(180))
  _ = game.pass_days(1)
  expect game.tank.flow() is :slow
  _ = game.act(:rinse(:tank))
  expect game.tank.flow() is :full
  _ = game.pass_days(9)
  expect game.day() == 3 and game.tank.flow() is :slow
}
