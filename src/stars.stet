// Judges a finished game. There are three stars to win.
import ./fish { Fish, Species }
import ./game { Day, Game }
import ./prose { listed, paragraph }
import ./shop { wished_for }

// A fish only counts once it has lived in the tank this long, so last-minute shopping wins nothing.
const settling_nights = 7
const unattended_nights = 7

table Star  | goal: Str {
  wish_list | "Every fish on your wish list has lived in the tank for a week."
  no_losses | "You kept fish for a week or more, and none died."
  balanced  | "Your fish could go another week on food alone, with no distress."
}

fn counts(fish: Fish) -> Bool {
  fish.nights >= settling_nights and fish.belly() is not :starving
}

fn has_wish_list(school: [Fish]) -> Bool {
  Species.all.all(
    species => school.count(fish => fish.species == species and counts(fish)) >= wished_for(species)
  )
}

fn is_calm(morning: Day) -> Bool {
  morning.fish_in_trouble.is_empty() and morning.losses.is_empty()
}

// How the fish would do on food alone, from the last morning through the extra week.
type Outlook = safe | trouble_already | trouble_ahead(nights: Size, morning: Day)

fn outlook_for(game: Game) -> Outlook {
  if game.diary.last() is some(morning) and not is_calm(morning) { return :trouble_already }
  for at, morning in game.forecast(unattended_nights) {
    if not is_calm(morning) { return :trouble_ahead(at + 1, morning) }
  }

  :safe
}

// The third star and the reason for losing it both come from the outlook, so they always agree.
// With no fish that counts, there's no outlook and no star.
type Verdict { won: List<Star>, outlook: Outlook? }

fn judge(game: Game) -> Verdict {
  if not game.school.any(fish => counts(fish)) { return Verdict { won: [], outlook: none } }
  outlook = outlook_for(game)
  won = Star.all.filter(star => match star {
    :wish_list => has_wish_list(game.school)
    :no_losses => game.losses().is_empty()
    :balanced => outlook is :safe
  })

  Verdict { won, outlook }
}

table remark(stars: Int) -> Str {
  0    => "\"Nearly everyone's first tank goes like that,\" she says. \"Now you know why.\""
  1    => "\"It's a start,\" she says. \"Next time, let the filter set the pace.\""
  2    => "\"Not bad at all,\" she says. \"You're very nearly a fishkeeper.\""
  else => "\"You don't keep fish,\" she says. \"You keep bacteria.\" She means it as praise."
}

// Names the fish that fit, in the order bought, or says nothing if none does.
fn roll_call(heading: Str, school: [Fish], fits: fn(Fish) -> Bool) -> Text {
  names = school.filter(fits).map(fish => fish.name)
  if names.is_empty() { "" } else { paragraph("{heading}: {listed(names)}.") }
}

fn ailment(fish: Fish) -> Str {
  match fish.health {
    :distressed(poison) | :dying(poison) => poison.name
    :well | :mending => "hunger"
  }
}

// Says what would go wrong first, if the extra week is all that loses the third star.
fn foreseen_trouble(verdict: Verdict) -> Text {
  some(:trouble_ahead(nights, morning)) = verdict.outlook else return ""
  fish = morning.fish_in_trouble.first() else panic("a fish is in trouble before it dies")
  sludge = if fish.is_in_distress() and morning.had_slow_night() {
    " Sludge would be slowing the filter by then."
  } else {
    ""
  }

  paragraph(
    "On food alone, {fish.name} would suffer from {ailment(fish)} after "
      + "{nights.with_noun("night", "nights")}.{sludge}"
  )
}

pub fn write(game: Game) -> Text {
  verdict = judge(game)
  var lines = ""
  for star in Star.all {
    lines.add("  {if verdict.won.has(star) { "★ won   " } else { "☆ missed" }}  {star.goal}\n")
  }

  "YOU WON {verdict.won.size} OF {Star.all.size} STARS\n{lines}"
    + roll_call(
      "Starving on the last morning, and so not counted",
      game.school,
      fish => fish.belly() is :starving,
    )
    + roll_call("In distress on the last morning", game.school, fish => fish.is_in_distress())
    + foreseen_trouble(verdict)
    + paragraph("You tell the woman at the shop. {remark(verdict.won.size)}")
}
