// Plays on in a copy of the game, to see how the tank would do on food alone.
part of game

// The diary's next pages, if the fish got all that they would eat each day, and no other care.
// The food doesn't come out of the player's tub, so it can't run out.
pub fn Game.forecast(self, nights: Size) -> List<Day> {
  var future = copy self
  for _ in 0..nights {
    ration = Size(future.appetite())
    future.pinches += ration
    future.give_ration(ration)
    _ = future.end_day()
  }

  future.diary[@diary.size..]
}
