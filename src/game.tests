// What the tests of the parts in game/ share.

type Nights = Int where 0 <= it <= 4

// A tank with no fish, whose bacteria have grown on four weeks of food, in a filter that was
// rinsed whenever it slowed.
fn mature_game() -> Game {
  var game = Game.new()
  while game.day() < offer_day {
    if game.tank.flow() is not :full { _ = game.act(:rinse(:tank)) }
    _ = game.act(:feed(5))
    _ = game.end_day()
  }

  game
}
