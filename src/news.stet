// What the player is told on waking: deaths, pocket money, Dad's offer and the shop's tip.
import ./calendar { last_day, offer_dollars, tip_day, weekly_dollars }
import ./fish { Loss }
import ./game { Game }
import ./prose { paragraph }
import ./scene

fn offer() -> Text {
  paragraph(
    "Dad peers into the tank. \"When did you last clean that filter? There's "
      + "${offer_dollars} in it for you if you give the whole thing a proper scrub.\""
  )
}

fn tip() -> Text {
  paragraph(
    "The woman at the shop has a tip. \"Your filter will go on clogging after the holidays. "
      + "Rinse the sponge in tank water on day {last_day}, even if it isn't slow.\""
  )
}

// The reply to `next`, which ends with the morning's look at the tank unless the game is over.
pub fn write(game: Game, days_asked: Int, days_passed: Int, losses: [Loss]) -> Text {
  var news = ""
  if days_asked > 1 {
    news.add("{days_passed.with_noun("day goes", "days go")} by.\n")
  }

  for loss in losses { news.add(scene.describe_loss(loss)) }
  if game.is_over() { return "{news}The holidays are over.\n" }
  if game.is_payday() { news.add("Pocket money! You get ${weekly_dollars}.\n") }
  if game.is_payday() and game.is_offer_open() { news.add(offer()) }
  if game.day() == tip_day or game.day() == last_day { news.add(tip()) }
  news + scene.describe(game)
}
