test "pocket money comes at the start of each later week" {
  var game = Game.new(), paydays = List<Int>()
  while not game.is_over() {
    before = game.dollars
    _ = game.end_day()
    if game.dollars != before { paydays.push(game.day()) }
  }

  expect paydays == [8, 15, 22, 29, 36]
  expect game.dollars == 45 and game.diary.size == 42
}

test "changing more than half of the water in a day frightens the fish" {
  var game = Game.new()
  second = each(25, 26)
  _ = game.act(:buy(:fish(:glimmerpip), 1))
  _ = game.act(:change_water(25))
  _ = game.act(:change_water(second))
  _ = game.end_day()
  expect game.school[0].is_hiding == (second == 26)
  expect not game.has_frightened_fish()
}

type Chore = buy_fish | change(Percent) | rinse(Rinse) | scrub | sleep

test "a fish hides just if over half of the water was changed while it was in the tank" (
  chores: List<Chore>,
) {
  // For each fish, by name, the percentage that it has seen changed today.
  var game = Game.new(), seen = Map<Text, Int>()
  for chore in chores + [Chore.sleep] {
    match chore {
      :buy_fish => _ = game.act(:buy(:fish(:glimmerpip), 1)) catch _ { continue }
      :change(percent) => {
        _ = game.act(:change_water(percent))
        for fish in game.school { seen.get_or_insert(fish.name, 0) += percent }
      }
      :rinse(rinse) => {
        _ = game.act(:rinse(rinse))
        for fish in game.school {
          seen.get_or_insert(fish.name, 0) += if rinse is :tank { 10 } else { 0 }
        }
      }
      :scrub => {
        _ = game.act(:scrub)
        for fish in game.school { seen.get_or_insert(fish.name, 0) += 100 }
      }
      :sleep => {
        _ = game.end_day()
        for fish in game.school {
          expect fish.is_hiding == (seen.get_or_insert(fish.name, 0) > 50)
        }

        seen.clear()
      }
    }
  }
}

test "a dead fish is netted out, and its name isn't used again" {
  var game = Game.new()
  _ = game.act(:buy(:fish(:glimmerpip), 1))
  for _ in 0..9 { expect game.end_day().is_empty() }
  expect game.end_day() == [Loss { name: "Pip", species: :glimmerpip, death: :starved }]
  expect game.tank.record.last() == :left(:dead_fish, 10_000)
  _ = game.act(:buy(:fish(:glimmerpip), 1))
  expect game.school[0].name == "Dot"
}

test "skipped days repeat today's feeding, and stop for pocket money" {
  var game = Game.new()
  _ = game.act(:feed(3))
  _ = game.pass_days(30)
  expect game.day() == 8 and game.pinches == 200 - 7 * 3
}

test "skipping days comes to the same as playing them one at a time" (
  plan: List<(Action, Nights)>,
  days: Count,
) {
  var game = Game.new()
  for (action, nights) in plan.first_items(8) {
    for _ in 0..nights { _ = game.end_day() }
    _ = game.act(action) catch _ { continue }
  }

  var played = copy game
  ration = pinches_fed(game.today)
  flow = game.tank.flow()
  _ = game.pass_days(days)
  _ = played.end_day()
  while played.day() < game.day() {
    expect played.day() % 7 != 1 and played.diary[played.diary.size - 1].fish_in_trouble.is_empty()
    expect played.tank.flow() == flow
    for done in 0..ration by 999 { _ = played.act(:feed(min(ration - done, 999))) }
    _ = played.end_day()
  }

  expect played == game
}

test "skipping stops on each morning when the flow has dropped, and not because it's still low" {
  var game = Game.new(), mornings = List<(Int, Int)>()
  _ = game.act(:feed(180))
  _ = game.pass_days(1)
  while game.day() < 8 {
    mornings.push((game.day(), game.tank.flow().percent))
    _ = game.pass_days(9)
  }

  expect mornings == [(2, 50), (3, 10)] and game.day() == 8
}

test "skipping stops when a rinsed filter slows again, though only to what it was that morning" {
  var game = Game.new()
  _ = game.act(:feed(180))
  _ = game.pass_days(1)
  expect game.tank.flow() is :slow
  _ = game.act(:rinse(:tank))
  expect game.tank.flow() is :full
  _ = game.pass_days(9)
  expect game.day() == 3 and game.tank.flow() is :slow
}

test "skipping stops when the food runs out" {
  var game = Game.new()
  _ = game.act(:feed(90))
  _ = game.pass_days(5)
  expect game.day() == 3 and game.pinches == 20
}

test "a day's feeding is repeated even if it's more than one command can give" {
  var game = Game.new()
  game.tank.add(:feeding, :sludge, 40_000)  // Otherwise the flow would drop, and stop the skip.
  _ = game.act(:buy(:supply(:food), 10))
  _ = game.act(:feed(999))
  _ = game.act(:feed(1))
  _ = game.pass_days(5)
  expect game.day() == 3 and game.pinches == 200
  expect game.diary.map(day => pinches_fed(day.outcomes)) == [1_000, 1_000]
}

test "a ration of nothing is repeated, once no fish is hiding" {
  var game = Game.new()
  _ = game.act(:buy(:fish(:glimmerpip), 1))
  _ = game.act(:change_water(60))
  mornings = [4, 4, 4].map(days => {
    _ = game.pass_days(days)
    game.day()
  })

  expect mornings == [2, 3, 7] and game.pinches == 200
}

test "skipping stops on the first morning of distress" {
  var game = Game.new()
  _ = game.act(:buy(:fish(:moonveil), 1))
  _ = game.act(:feed(4))
  expect game.pass_days(7).is_empty()
  expect game.diary[0].water.ammonia == 247  // This is just under a moonveil's limit.
  expect game.day() == 3 and game.school[0].health == :distressed(:ammonia)
}

// A tank with no fish, whose bacteria have grown on four weeks of food, in a filter that was
// rinsed whenever it slowed.
fn mature_game() -> Game {
  var game = Game.new()
  while game.day() < offer_day {
    if game.tank.flow() is not :full { _ = game.act(:rinse(:tank)) }
    _ = game.act(:feed(5))
    _ = game.end_day()
  }

  game
}

test "the history ends with a page for a day that isn't finished" {
  var game = Game.new()
  game.tank.add(:starter, :ammonia_eaters, 100)
  game.tank.add(:starter, :nitrite_eaters, 200)
  _ = game.end_day()
  expect game.history().map(day => (day.ammonia_eaters, day.nitrite_eaters)) == [(95, 186)]
  _ = game.act(:vacuum)
  expect game.history().map(day => (day.ammonia_eaters, day.nitrite_eaters))
    == [(95, 186), (91, 177)]
  expect game.history()[1].outcomes == [:vacuumed]
}

test "a page has the next morning's flow, or the flow just now if its day isn't finished" {
  var game = Game.new()
  _ = game.act(:feed(200))
  _ = game.end_day()
  _ = game.act(:rinse(:tank))
  expect game.history().map(day => day.flow) == [:slow, :full]
}

test "a page has the flow that its night began with, if it has had one" {
  var game = Game.new()
  _ = game.act(:feed(200))
  for _ in 0..2 { _ = game.end_day() }
  _ = game.act(:vacuum)
  expect game.history().map(day => day.bedtime_flow) == [some(:full), some(:slow), none]
}

type Nights = Int where 0 <= it <= 4

test "however bad things get, fresh water, clean gravel and a fast see every fish through the night" (
  plan: List<(Action, Nights)>,
  rotting: Count,
) {
  var game = Game.new()
  _ = game.act(:buy(:fish(:moonveil), 1))
  _ = game.act(:buy(:supply(:food), 4))
  _ = game.act(:feed(rotting))
  for (action, nights) in plan {
    _ = game.act(action) catch _ { continue }
    for _ in 0..nights {
      _ = game.end_day()
      var rescued = copy game
      _ = rescued.act(:change_water(100))
      for _ in 0..5 { _ = rescued.act(:vacuum) }
      expect rescued.end_day().all(loss => loss.death is :starved)
    }
  }
}
