test "food that the fish don't eat sinks into the muck" {
  var game = Game.new()
  _ = game.act(:buy(:fish(:emberfin), 2))
  expect game.dollars == 12 and game.appetite() == 4
  expect game.act(:feed(7)) == :fed(4, 3)
  expect game.tank.amount(:meals) == 12_000 and game.tank.amount(:muck) == 9_000
  expect game.pinches == 193 and game.appetite() == 0
}

test "money, strips and food run out, and the shop sells more" {
  var game = Game.new()
  expect game.act(:buy(:fish(:moonveil), 2)) fails :too_dear(24)
  for _ in 0..4 { _ = game.act(:use_strip) }
  expect game.act(:use_strip) fails :no_strips
  _ = game.act(:feed(200))
  expect game.act(:feed(1)) fails :too_little_food

  _ = game.act(:buy(:supply(:strips), 2))
  _ = game.act(:buy(:supply(:food), 1))
  expect (game.dollars, game.strips, game.pinches) == (14, 8, 200)
}

test "pocket money comes at the start of each later week" {
  var game = Game.new(), paydays = List<Int>()
  while not game.is_over() {
    before = game.dollars
    _ = game.end_day()
    if game.dollars != before { paydays.push(game.day()) }
  }

  expect paydays == [8, 15, 22, 29, 36]
  expect game.dollars == 45 and game.diary.size == 42
}

test "changing more than half of the water in a day frightens the fish" {
  var game = Game.new()
  second = each(25, 26)
  _ = game.act(:buy(:fish(:glimmerpip), 1))
  _ = game.act(:change_water(25))
  _ = game.act(:change_water(second))
  _ = game.end_day()
  expect game.school[0].is_hiding == (second == 26)
  expect not game.has_frightened_fish()
}

type Chore = buy_fish | change(Percent) | rinse(Rinse) | scrub | sleep

test "a fish hides just if over half of the water was changed while it was in the tank" (
  chores: List<Chore>,
) {
  // For each fish, by name, the percentage that it has seen changed today.
  var game = Game.new(), seen = Map<Text, Int>()
  for chore in chores + [Chore.sleep] {
    match chore {
      :buy_fish => _ = game.act(:buy(:fish(:glimmerpip), 1)) catch _ { continue }
      :change(percent) => {
        _ = game.act(:change_water(percent))
        for fish in game.school { seen.get_or_insert(fish.name, 0) += percent }
      }
      :rinse(rinse) => {
        _ = game.act(:rinse(rinse))
        for fish in game.school {
          seen.get_or_insert(fish.name, 0) += if rinse is :tank { 10 } else { 0 }
        }
      }
      :scrub => {
        _ = game.act(:scrub)
        for fish in game.school { seen.get_or_insert(fish.name, 0) += 100 }
      }
      :sleep => {
        _ = game.end_day()
        for fish in game.school {
          expect fish.is_hiding == (seen.get_or_insert(fish.name, 0) > 50)
        }

        seen.clear()
      }
    }
  }
}

test "a dead fish is netted out, and its name isn't used again" {
  var game = Game.new()
  _ = game.act(:buy(:fish(:glimmerpip), 1))
  for _ in 0..9 { expect game.end_day().is_empty() }
  expect game.end_day() == [Loss { name: "Pip", species: :glimmerpip, death: :starved }]
  expect game.tank.record.last() == :left(:dead_fish, 10_000)
  _ = game.act(:buy(:fish(:glimmerpip), 1))
  expect game.school[0].name == "Dot"
}

test "skipped days repeat today's feeding, and stop for pocket money" {
  var game = Game.new()
  _ = game.act(:feed(3))
  _ = game.pass_days(30)
  expect game.day() == 8 and game.pinches == 200 - 7 * 3
}

test "skipping days comes to the same as playing them one at a time" (
  plan: List<(Action, Nights)>,
  days: Count,
) {
  var game = Game.new()
  for (action, nights) in plan.first_items(8) {
    for _ in 0..nights { _ = game.end_day() }
    _ = game.act(action) catch _ { continue }
  }

  var played = copy game
  ration = pinches_fed(game.today)
  flow = game.tank.flow()
  _ = game.pass_days(days)
  _ = played.end_day()
  while played.day() < game.day() {
    expect played.day() % 7 != 1 and played.diary[played.diary.size - 1].fish_in_trouble.is_empty()
    expect played.tank.flow() == flow
    for done in 0..ration by 999 { _ = played.act(:feed(min(ration - done, 999))) }
    _ = played.end_day()
  }

  expect played == game
}

test "skipping stops on each morning when the flow has dropped, and not because it's still low" {
  var game = Game.new(), mornings = List<(Int, Int)>()
  _ = game.act(:feed(180))
  _ = game.pass_days(1)
  while game.day() < 8 {
    mornings.push((game.day(), game.tank.flow().percent))
    _ = game.pass_days(9)
  }

  expect mornings == [(2, 50), (3, 10)] and game.day() == 8
}

test "skipping stops when a rinsed filter slows again, though only to what it was that morning" {
  var game = Game.new()
  _ = game.act(:feed(180))
  _ = game.pass_days(1)
  expect game.tank.flow() is :slow
  _ = game.act(:rinse(:tank))
  expect game.tank.flow() is :full
  _ = game.pass_days(9)
  expect game.day() == 3 and game.tank.flow() is :slow
}

test "skipping stops when the food runs out" {
  var game = Game.new()
  _ = game.act(:feed(90))
  _ = game.pass_days(5)
  expect game.day() == 3 and game.pinches == 20
}

test "a day's feeding is repeated even if it's more than one command can give" {
  var game = Game.new()
  game.tank.add(:feeding, :sludge, 40_000)  // Otherwise the flow would drop, and stop the skip.
  _ = game.act(:buy(:supply(:food), 10))
  _ = game.act(:feed(999))
  _ = game.act(:feed(1))
  _ = game.pass_days(5)
  expect game.day() == 3 and game.pinches == 200
  expect game.diary.map(day => pinches_fed(day.outcomes)) == [1_000, 1_000]
}

test "a ration of nothing is repeated, once no fish is hiding" {
  var game = Game.new()
  _ = game.act(:buy(:fish(:glimmerpip), 1))
  _ = game.act(:change_water(60))
  mornings = [4, 4, 4].map(days => {
    _ = game.pass_days(days)
    game.day()
  })

  expect mornings == [2, 3, 7] and game.pinches == 200
}

test "skipping stops on the first morning of distress" {
  var game = Game.new()
  _ = game.act(:buy(:fish(:moonveil), 1))
  _ = game.act(:feed(4))
  expect game.pass_days(7).is_empty()
  expect game.diary[0].water.ammonia == 247  // This is just under a moonveil's limit.
  expect game.day() == 3 and game.school[0].health == :distressed(:ammonia)
}

// A tank with no fish, whose bacteria have grown on four weeks of food, in a filter that was
// rinsed whenever it slowed.
fn mature_game() -> Game {
  var game = Game.new()
  while game.day() < offer_day {
    if game.tank.flow() is not :full { _ = game.act(:rinse(:tank)) }
    _ = game.act(:feed(5))
    _ = game.end_day()
  }

  game
}

test "vacuuming spares the bacteria, and scrubbing doesn't" {
  colony = each(cycle.Colony.all).cells
  var game = mature_game()
  _ = game.act(:buy(:fish(:glimmerpip), 1))
  grown = game.tank.amount(colony)
  muck = game.tank.amount(:muck)
  water = game.tank.water()
  _ = game.act(:vacuum)
  expect game.tank.amount(colony) > grown * 9 / 10 and game.tank.amount(:muck) < muck / 3
  expect game.tank.water() == water and not game.has_frightened_fish()
  _ = game.act(:scrub)
  expect game.tank.amount(colony) < grown / 50 and game.tank.amount(:muck) == 0
  expect game.tank.water() == Water {} and game.has_frightened_fish()
}

// A game whose tank holds the same amount in every pool.
fn game_with_everywhere(amount: Micrograms) -> Game {
  var game = Game.new()
  for pool in Pool.all { game.tank.add(:feeding, pool, amount) }
  game
}

test "each kind of cleaning takes its own part of each pool" {
  // The pools are in Pool's order: what's dissolved, bacteria, fish, meals, muck, sludge, algae and
  // plants.
  (action, left) = each(
    (Action.change_water(30), [700, 700, 700, 1000, 1000, 1000, 1000, 1000, 1000, 1000, 1000]),
    (Action.vacuum, [1000, 1000, 1000, 950, 950, 1000, 1000, 250, 1000, 100, 1000]),
    (Action.rinse(:tank), [900, 900, 900, 950, 950, 1000, 1000, 1000, 250, 1000, 1000]),
    (Action.rinse(:tap), [1000, 1000, 1000, 100, 100, 1000, 1000, 1000, 0, 1000, 1000]),
    (Action.scrub, [0, 0, 0, 10, 10, 1000, 1000, 0, 0, 0, 1000]),
  )

  var game = game_with_everywhere(1_000)
  _ = game.act(action)
  expect Pool.all.all(pool => game.tank.amount(pool) == left[Int(pool)])
}

test "a rinse rounds down what it takes of each colony, and reports the total" {
  (rinse, left) = each((Rinse.tank, 38), (Rinse.tap, 4))
  var game = game_with_everywhere(39)
  expect game.act(:rinse(rinse)) == :rinsed(rinse, 2 * (39 - left))
  expect game.tank.amount(each(cycle.Colony.all).cells) == left
}

test "a rinse is free, and Dad doesn't pay for one" {
  var game = mature_game()
  _ = game.act(:rinse(each(Rinse.all)))
  expect game.dollars == 40 and game.is_offer_open()
}

test "both kinds of the starter's bacteria are recorded as the starter's" {
  var game = Game.new()
  _ = game.act(:buy(:supply(:starter), 1))
  expect game.tank.record == [:entered(:starter, 250), :entered(:starter, 250)]
  expect game.tank.amount(each(cycle.Colony.all).cells) == 250
}

test "Dad pays for one scrub, and not before he has offered to" {
  var early = Game.new()
  expect early.act(:scrub) == :scrubbed(false, 0) and early.dollars == 20

  var game = mature_game()
  expect game.is_payday() and game.dollars == 40
  expect game.act(:scrub) is :scrubbed(true, _)
  expect game.act(:scrub) is :scrubbed(false, _) and game.dollars == 50
}

test "the history ends with a page for a day that isn't finished" {
  var game = Game.new()
  game.tank.add(:starter, :ammonia_eaters, 100)
  game.tank.add(:starter, :nitrite_eaters, 200)
  _ = game.end_day()
  expect game.history().map(day => (day.ammonia_eaters, day.nitrite_eaters)) == [(95, 186)]
  _ = game.act(:vacuum)
  expect game.history().map(day => (day.ammonia_eaters, day.nitrite_eaters))
    == [(95, 186), (91, 177)]
  expect game.history()[1].outcomes == [:vacuumed]
}

test "a page has the next morning's flow, or the flow just now if its day isn't finished" {
  var game = Game.new()
  _ = game.act(:feed(200))
  _ = game.end_day()
  _ = game.act(:rinse(:tank))
  expect game.history().map(day => day.flow) == [:slow, :full]
}

test "a page has the flow that its night began with, if it has had one" {
  var game = Game.new()
  _ = game.act(:feed(200))
  for _ in 0..2 { _ = game.end_day() }
  _ = game.act(:vacuum)
  expect game.history().map(day => day.bedtime_flow) == [some(:full), some(:slow), none]
}

type Nights = Int where 0 <= it <= 4

test "the tank's record matches what the player did" (plan: List<(Action, Nights)>) {
  var game = Game.new(), pinches = 0
  for (action, nights) in plan {
    _ = game.act(action) catch _ { continue }
    if action is :feed(more) { pinches += more }
    for _ in 0..nights { _ = game.end_day() }
  }

  expect game.tank.amount(:fish) == game.school.sum(fish => fish.species.body)
  expect 3_000 * pinches
    == game.tank.record.sum(entry => if entry is :entered(:feeding, amount) { amount } else { 0 })
}

test "however bad things get, fresh water, clean gravel and a fast see every fish through the night" (
  plan: List<(Action, Nights)>,
  rotting: Count,
) {
  var game = Game.new()
  _ = game.act(:buy(:fish(:moonveil), 1))
  _ = game.act(:buy(:supply(:food), 4))
  _ = game.act(:feed(rotting))
  for (action, nights) in plan {
    _ = game.act(action) catch _ { continue }
    for _ in 0..nights {
      _ = game.end_day()
      var rescued = copy game
      _ = rescued.act(:change_water(100))
      for _ in 0..5 { _ = rescued.act(:vacuum) }
      expect rescued.end_day().all(loss => loss.death is :starved)
    }
  }
}

test "a checkpoint brings back all that a copy of the game would" (plan: List<(Action, Nights)>) {
  var game = each(Game.new(), mature_game())
  for (action, nights) in plan {
    before = copy game
    checkpoint = game.checkpoint()
    _ = game.act(action) catch _ { continue }

    var rewound = copy game
    rewound.rewind(checkpoint)
    expect rewound == before
    for _ in 0..nights { _ = game.end_day() }
  }
}
