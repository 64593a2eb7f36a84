import ./game { Action }
import ./helpers { one_line }

type Nights = Int where 0 <= it <= 2

test "every column of the chart has had its night, or is said to be unfinished" (
  plan: List<(Action, Nights)>,
) {
  var game = Game.new(), nights_passed = 0
  for (action, nights) in plan.first_items(20) {
    _ = game.act(action) catch _ { continue }
    for _ in 0..nights { _ = game.pass_days(1) }
    nights_passed += nights
  }

  review = write(game)
  died = review.lines().first_where(line => line.contains("died │")) else return
  columns = died.trim().char_count() - "died ││".char_count()
  said = one_line(review)
  expect said.contains("You stopped") == (columns > nights_passed)
  expect columns == nights_passed or said.contains("You stopped during day {columns},")
}

// Plays a night, and returns whether it began with a flow under 100%.
fn sleep(edit game: Game, rinses_first: Bool) -> Bool {
  while rinses_first and game.tank.flow() is not :full { _ = game.act(:rinse(:tank)) }
  is_slow = game.tank.flow().percent < 100
  _ = game.pass_days(1)
  is_slow
}

test "sludge is blamed just if some night of the game began with a slow filter" (
  plan: List<(Action, Nights)>,
) {
  // 180 pinches are enough to slow the filter by the next morning.
  var game = Game.new(), had_slow_night = false
  _ = game.act(:feed(each(1, 180)))
  (always_rinses, plays_to_the_end) = (each(false, true), each(false, true))
  for (action, nights) in plan.first_items(20) {
    _ = game.act(action) catch _ { continue }
    for _ in 0..nights {
      if sleep(edit game, always_rinses) { had_slow_night = true }
    }
  }

  while plays_to_the_end and not game.is_over() {
    // This only slows it for the last morning and the extra week, which don't count.
    if game.day() == 42 and game.pinches >= 180 { _ = game.act(:feed(180)) }
    if sleep(edit game, always_rinses) { had_slow_night = true }
  }

  expect write(game).count("Sludge slowed") == if had_slow_night { 1 } else { 0 }
}
