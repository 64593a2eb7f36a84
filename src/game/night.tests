test "pocket money comes at the start of each later week" {
  var game = Game.new(), paydays = List<Int>()
  while not game.is_over() {
    before = game.dollars
    _ = game.end_day()
    if game.dollars != before { paydays.push(game.day()) }
  }

  expect paydays == [8, 15, 22, 29, 36]
  expect game.dollars == 45 and game.diary.size == 42
}

test "a dead fish is netted out, and its name isn't used again" {
  var game = Game.new()
  _ = game.act(:buy(:fish(:glimmerpip), 1))
  for _ in 0..9 { expect game.end_day().is_empty() }
  expect game.end_day() == [Loss { name: "Pip", species: :glimmerpip, death: :starved }]
  expect game.tank.record.last() == :left(:dead_fish, 10_000)
  _ = game.act(:buy(:fish(:glimmerpip), 1))
  expect game.school[0].name == "Dot"
}

test "changing more than half of the water in a day frightens the fish" {
  var game = Game.new()
  second = each(25, 26)
  _ = game.act(:buy(:fish(:glimmerpip), 1))
  _ = game.act(:change_water(25))
  _ = game.act(:change_water(second))
  _ = game.end_day()
  expect game.school[0].is_hiding == (second == 26)
  expect not game.has_frightened_fish()
}

type Chore = buy_fish | change(Percent) | rinse(Rinse) | scrub | sleep

test "a fish hides just if over half of the water was changed while it was in the tank" (
  chores: List<Chore>,
) {
  // For each fish, by name, the percentage that it has seen changed today.
  var game = Game.new(), seen = Map<Text, Int>()
  for chore in chores + [Chore.sleep] {
    match chore {
      :buy_fish => _ = game.act(:buy(:fish(:glimmerpip), 1)) catch _ { continue }
      :change(percent) => {
        _ = game.act(:change_water(percent))
        for fish in game.school { seen.get_or_insert(fish.name, 0) += percent }
      }
      :rinse(rinse) => {
        _ = game.act(:rinse(rinse))
        for fish in game.school {
          seen.get_or_insert(fish.name, 0) += if rinse is :tank { 10 } else { 0 }
        }
      }
      :scrub => {
        _ = game.act(:scrub)
        for fish in game.school { seen.get_or_insert(fish.name, 0) += 100 }
      }
      :sleep => {
        _ = game.end_day()
        for fish in game.school {
          expect fish.is_hiding == (seen.get_or_insert(fish.name, 0) > 50)
        }

        seen.clear()
      }
    }
  }
}

test "however bad things get, fresh water, clean gravel and a fast see every fish through the night" (
  plan: List<(Action, Nights)>,
  rotting: Count,
) {
  var game = Game.new()
  _ = game.act(:buy(:fish(:moonveil), 1))
  _ = game.act(:buy(:supply(:food), 4))
  _ = game.act(:feed(rotting))
  for (action, nights) in plan {
    _ = game.act(action) catch _ { continue }
    for _ in 0..nights {
      _ = game.end_day()
      var rescued = copy game
      _ = rescued.act(:change_water(100))
      for _ in 0..5 { _ = rescued.act(:vacuum) }
      expect rescued.end_day().all(loss => loss.death is :starved)
    }
  }
}
