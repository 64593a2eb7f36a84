// Judges a finished game. There are three stars to win.
import ./fish { Fish, Species }
import ./game { Day, Game }
import ./prose { listed, paragraph }
import ./shop { wished_for }

// A fish only counts once it has lived in the tank this long, so last-minute shopping wins nothing.
const settling_nights = 7
const unattended_nights = 7

pub table Star | goal: Str {
  wish_list    | "Every fish on your wish list has lived in the tank for a week."
  no_losses    | "You kept fish for a week or more, and none died."
  balanced     | "Your fish could go another week on food alone, with no distress."
}

fn counts(fish: Fish) -> Bool {
  fish.nights >= settling_nights and fish.belly() is not :starving
}

fn has_wish_list(school: [Fish]) -> Bool {
  Species.all.all(
    species => school.count(fish => fish.species == species and counts(fish)) >= wished_for(species)
  )
}

fn is_calm(morning: Day) -> Bool {
  morning.fish_in_trouble.is_empty() and morning.losses.is_empty()
}

// The last morning is judged like those that would follow it.
fn stays_safe_unattended(game: Game) -> Bool {
  mornings = game.diary.last_items(1) + game.forecast(unattended_nights)
  mornings.all(day => is_calm(day))
}

pub fn is_won(star: Star, game: Game) -> Bool {
  game.school.any(fish => counts(fish)) and match star {
    :wish_list => has_wish_list(game.school)
    :no_losses => game.losses().is_empty()
    :balanced => stays_safe_unattended(game)
  }
}

table remark(stars: Int) -> Str {
  0    => "\"Nearly everyone's first tank goes like that,\" she says. \"Now you know why.\""
  1    => "\"It's a start,\" she says. \"Next time, let the filter set the pace.\""
  2    => "\"Not bad at all,\" she says. \"You're very nearly a fishkeeper.\""
  else => "\"You don't keep fish,\" she says. \"You keep bacteria.\" She means it as praise."
}

// Names the fish that fit, in the order bought, or says nothing if none does.
fn roll_call(heading: Str, school: [Fish], fits: fn(Fish) -> Bool) -> Text {
  names = school.filter(fits).map(fish => fish.name)
  if names.is_empty() { "" } else { paragraph("{heading}: {listed(names)}.") }
}

fn ailment(fish: Fish) -> Str {
  match fish.health {
    :distressed(poison) | :dying(poison) => poison.name
    :well | :mending => "hunger"
  }
}

// Says what would go wrong first, if the extra week is all that loses the third star. A fish is
// always in trouble before it dies, so that's never a death.
fn foreseen_trouble(game: Game) -> Text {
  if not game.school.any(fish => counts(fish)) { return "" }
  if not game.diary.last_items(1).all(day => is_calm(day)) { return "" }
  for at, day in game.forecast(unattended_nights) {
    fish = day.fish_in_trouble.first() else continue
    nights = (at + 1).with_noun("night", "nights")
    sludge = if fish.is_in_distress() and day.had_slow_night() {
      " Sludge would be slowing the filter by then."
    } else {
      ""
    }

    return paragraph(
      "On food alone, {fish.name} would suffer from {ailment(fish)} after {nights}.{sludge}"
    )
  }

  ""
}

pub fn write(game: Game) -> Text {
  var lines = "", won = 0
  for star in Star.all {
    is_star_won = is_won(star, game)
    if is_star_won { won += 1 }
    lines.add("  {if is_star_won { "★ won   " } else { "☆ missed" }}  {star.goal}\n")
  }

  "YOU WON {won} OF {Star.all.size} STARS\n{lines}"
    + roll_call(
      "Starving on the last morning, and so not counted",
      game.school,
      fish => fish.belly() is :starving,
    )
    + roll_call("In distress on the last morning", game.school, fish => fish.is_in_distress())
    + foreseen_trouble(game)
    + paragraph("You tell the woman at the shop. {remark(won)}")
}
