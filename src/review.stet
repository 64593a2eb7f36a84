// What's printed after the game, when the hidden chemistry is revealed.
import ./books
import ./chart
import ./game { Game }
import ./lessons
import ./prose { paragraph }
import ./stars

fn caption(game: Game) -> Text {
  unfinished = if game.today.is_empty() {
    ""
  } else {
    " You stopped during day {game.day()}, so the last one shows how things stood just then."
  }

  paragraph(
    "Each column is a day: what you did, and how things stood by the next morning.{unfinished}"
  )
}

pub fn write(game: Game) -> Text {
  days = game.history()
  if days.is_empty() {
    return "The tank is just as you found it, so there's nothing to chart.\n"
  }

  "WHAT YOU COULDN'T SEE\n"
    + caption(game)
    + "\n{chart.draw(days)}"
    + "\nWHERE THE NITROGEN WENT (mg)\n{books.write(game.tank)}"
    + "\nWHAT WAS GOING ON\n{lessons.write(days)}"
    + if game.is_over() { "\n{stars.write(game)}" } else { "" }
}
