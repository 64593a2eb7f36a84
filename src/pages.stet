// The welcome, the help and the shop's catalogue.
import unicode
import ./calendar { last_day, weekly_dollars }
import ./fish { Species, gentle_percent }
import ./game { Game }
import ./prose { listed, paragraph }
import ./shop { Supply, wished_for }

pub fn welcome() -> Text {
  wishes =
    Species.all.map(species => wished_for(species).with_noun(species.name, "{species.name}s"))
  "THE FIRST FISH TANK\n\n"
    + paragraph(
      "Forty litres of tap water, a heater, a filter, and nothing alive. You have the "
        + "{last_day} days of the summer holidays, and ${weekly_dollars} of pocket money a week. "
        + "Your wish list is taped to the wall: {listed(wishes)}. Have them all home a "
        + "week before the end, lose none, and leave a tank that can look after itself."
    )
    + "\n"
    + paragraph(
      "\"Go slowly,\" said the woman at the shop. \"Anyone can keep fish. It's what you "
        + "can't see that you have to keep alive.\""
    )
    + "\n{help()}"
}

pub fn help() -> Text {
  """
    Do as much as you like each day, and then type next.
      feed [N]        as much as the fish will eat, or N pinches
      change [N]      change N% of the water, or 25% (over {gentle_percent}% a day scares fish)
      test            spend a test strip
      vacuum          a quick tidy of the gravel and the glass
      rinse tank|tap  wash the filter sponge, in tank water or under the tap
      scrub           a thorough cleaning: new water, and everything like new
      shop            see what's for sale, and your wish list
      buy [N] THING   such as: buy 2 glimmerpips
      undo            take back the last thing you did today
      next [N]        go to bed; with N, feed as you did today for up to N days
      look, help, quit

    """
}

table about_fish(species: Species) -> Str {
  :glimmerpip => "tiny, and tough as a boot"
  :mudwhisker => "fairly hardy"
  :emberfin   => "likes its water clean"
  :moonveil   => "very delicate"
}

fn about_supply(supply: Supply) -> Text {
  match supply {
    :plant => "feeds on nitrate"
    :starter => "a squeeze of live bacteria from the shop's oldest filter"
    :strips => "a pack of {shop.strips_per_pack}, for ammonia, nitrite and nitrate"
    :food => "a tub of {shop.pinches_per_tub} pinches"
  }
}

pub fn catalogue(game: Game) -> Text {
  var rows = List<List<Text>>()
  for species in Species.all {
    owned = game.school.count(fish => fish.species == species)
    about = "{about_fish(species)}; eats {species.appetite} a day; you have {owned} of {wished_for(species)}"
    rows.push(["  {species.name}", "${species.dollars}", about])
  }

  for supply in Supply.all {
    rows.push(["  {supply.name}", "${supply.dollars}", about_supply(supply)])
  }

  "You have ${game.dollars}. The shop sells:\n{unicode.format_table(rows, [:left, :right])}"
}
