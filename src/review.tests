import ./game { Action }

type Nights = Int where 0 <= it <= 2

test "every column of the chart has had its night, or is said to be unfinished" (
  plan: List<(Action, Nights)>,
) {
  var game = Game.new(), nights_passed = 0
  for (action, nights) in plan.first_items(20) {
    _ = game.act(action) catch _ { continue }
    for _ in 0..nights { _ = game.pass_days(1) }
    nights_passed += nights
  }

  review = write(game)
  died = review.lines().first_where(line => line.contains("died │")) else return
  columns = died.trim().char_count() - "died ││".char_count()
  said = review.words().list().join(" ")
  expect said.contains("You stopped") == (columns > nights_passed)
  expect columns == nights_passed or said.contains("You stopped during day {columns},")
}
