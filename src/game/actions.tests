test "food that the fish don't eat sinks into the muck" {
  var game = Game.new()
  _ = game.act(:buy(:fish(:emberfin), 2))
  expect game.dollars == 12 and game.appetite() == 4
  expect game.act(:feed(7)) == :fed(4, 3)
  expect game.tank.amount(:meals) == 12_000 and game.tank.amount(:muck) == 9_000
  expect game.pinches == 193 and game.appetite() == 0
}

test "money, strips and food run out, and the shop sells more" {
  var game = Game.new()
  expect game.act(:buy(:fish(:moonveil), 2)) fails :too_dear(24)
  for _ in 0..4 { _ = game.act(:use_strip) }
  expect game.act(:use_strip) fails :no_strips
  _ = game.act(:feed(200))
  expect game.act(:feed(1)) fails :too_little_food

  _ = game.act(:buy(:supply(:strips), 2))
  _ = game.act(:buy(:supply(:food), 1))
  expect (game.dollars, game.strips, game.pinches) == (14, 8, 200)
}

test "vacuuming spares the bacteria, and scrubbing doesn't" {
  colony = each(cycle.Colony.all).cells
  var game = mature_game()
  _ = game.act(:buy(:fish(:glimmerpip), 1))
  grown = game.tank.amount(colony)
  muck = game.tank.amount(:muck)
  water = game.tank.water()
  _ = game.act(:vacuum)
  expect game.tank.amount(colony) > grown * 9 / 10 and game.tank.amount(:muck) < muck / 3
  expect game.tank.water() == water and not game.has_frightened_fish()
  _ = game.act(:scrub)
  expect game.tank.amount(colony) < grown / 50 and game.tank.amount(:muck) == 0
  expect game.tank.water() == Water {} and game.has_frightened_fish()
}

// A game whose tank holds the same amount in every pool.
fn game_with_everywhere(amount: Micrograms) -> Game {
  var game = Game.new()
  for pool in Pool.all { game.tank.add(:feeding, pool, amount) }
  game
}

test "each kind of cleaning takes its own part of each pool" {
  // The pools are in Pool's order: what's dissolved, bacteria, fish, meals, muck, sludge, algae and
  // plants.
  (action, left) = each(
    (Action.change_water(30), [700, 700, 700, 1000, 1000, 1000, 1000, 1000, 1000, 1000, 1000]),
    (Action.vacuum, [1000, 1000, 1000, 950, 950, 1000, 1000, 250, 1000, 100, 1000]),
    (Action.rinse(:tank), [900, 900, 900, 950, 950, 1000, 1000, 1000, 250, 1000, 1000]),
    (Action.rinse(:tap), [1000, 1000, 1000, 100, 100, 1000, 1000, 1000, 0, 1000, 1000]),
    (Action.scrub, [0, 0, 0, 10, 10, 1000, 1000, 0, 0, 0, 1000]),
  )

  var game = game_with_everywhere(1_000)
  _ = game.act(action)
  expect Pool.all.all(pool => game.tank.amount(pool) == left[Int(pool)])
}

test "a rinse rounds down what it takes of each colony, and reports the total" {
  (rinse, left) = each((Rinse.tank, 38), (Rinse.tap, 4))
  var game = game_with_everywhere(39)
  expect game.act(:rinse(rinse)) == :rinsed(rinse, 2 * (39 - left))
  expect game.tank.amount(each(cycle.Colony.all).cells) == left
}

test "a rinse is free, and Dad doesn't pay for one" {
  var game = mature_game()
  _ = game.act(:rinse(each(Rinse.all)))
  expect game.dollars == 40 and game.is_offer_open()
}

test "both kinds of the starter's bacteria are recorded as the starter's" {
  var game = Game.new()
  _ = game.act(:buy(:supply(:starter), 1))
  expect game.tank.record == [:entered(:starter, 250), :entered(:starter, 250)]
  expect game.tank.amount(each(cycle.Colony.all).cells) == 250
}

test "Dad pays for one scrub, and not before he has offered to" {
  var early = Game.new()
  expect early.act(:scrub) == :scrubbed(false, 0) and early.dollars == 20

  var game = mature_game()
  expect game.is_payday() and game.dollars == 40
  expect game.act(:scrub) is :scrubbed(true, _)
  expect game.act(:scrub) is :scrubbed(false, _) and game.dollars == 50
}

test "the tank's record matches what the player did" (plan: List<(Action, Nights)>) {
  var game = Game.new(), pinches = 0
  for (action, nights) in plan {
    _ = game.act(action) catch _ { continue }
    if action is :feed(more) { pinches += more }
    for _ in 0..nights { _ = game.end_day() }
  }

  expect game.tank.amount(:fish) == game.school.sum(fish => fish.species.body)
  expect 3_000 * pinches
    == game.tank.record.sum(entry => if entry is :entered(:feeding, amount) { amount } else { 0 })
}
