// What the player sees through the glass each morning. None of it gives a number for the water.
import ./calendar { last_day }
import ./fish { Fish, Loss, Species }
import ./game { Game }
import ./prose { listed, paragraph }
import ./tank { Flow }

table pastime(species: Species, mood: Int) -> Str {
  :glimmerpip | 0 => "flickering about like dropped sequins"
  :glimmerpip | 1 => "riding the filter's current, over and over"
  :glimmerpip | 2 => "following your finger along the glass"
  :glimmerpip | 3 => "chasing a bubble all the way to the top"
  :glimmerpip | _ => "blinking green in the shadow of the heater"
  :mudwhisker | 0 => "turning over the gravel, one stone at a time"
  :mudwhisker | 1 => "dozing under the driftwood, whiskers out"
  :mudwhisker | 2 => "digging a hole, for private reasons"
  :mudwhisker | 3 => "filling in a hole"
  :mudwhisker | _ => "pushing a pebble the length of the tank"
  :emberfin   | 0 => "glowing like a coal in a draught"
  :emberfin   | 1 => "picking a fight with a reflection"
  :emberfin   | 2 => "patrolling the front glass, fins spread"
  :emberfin   | 3 => "guarding a corner that nobody else wants"
  :emberfin   | _ => "showing off, in orange and then in scarlet"
  :moonveil   | 0 => "drifting by, trailing silver"
  :moonveil   | 1 => "turning one slow circle under the lamp"
  :moonveil   | 2 => "unfolding a tail as wide as your hand"
  :moonveil   | 3 => "watching you back"
  :moonveil   | _ => "hanging in mid-water like a paper lantern"
}

const moods = 5

// Distress comes before anything else, so that nothing can hide it.
fn behaviour(fish: Fish, day: Int) -> Str {
  match fish.health {
    :dying(:ammonia) => "lying on the gravel with raw red gills, close to death"
    :dying(:nitrite) => "barely gulping, with brown gills, close to death"
    :dying(:nitrate) => "rolling over in the current, grey and close to death"
    :distressed(:ammonia) => "darting and scraping on the stones, gills red and sore"
    :distressed(:nitrite) => "gasping at the surface, gills turning brown"
    :distressed(:nitrate) => "moping in a corner, faded and listless"
    _ if fish.belly() is :starving => "too weak to do more than drift"
    _ if fish.is_hiding => "hiding after yesterday's upheaval, and won't eat today"
    :mending => "breathing more easily, but still pale"
    :well if fish.nights == 0 => "nosing into every corner of a new home"
    :well if fish.belly() is :hungry => "begging at the glass"
    :well => pastime(fish.species, (day + 2 * Int(fish.species)) % moods)
  }
}

// Fish of one species that look alike share a line. A line about trouble starts with a "!".
fn describe_school(school: [Fish], day: Int) -> Text {
  var groups = Map<(Species, Text, Bool), List<Text>>()
  for fish in school {
    ribs = if fish.belly() is :starving { ", and starving" } else { "" }
    fast = if fish.is_hiding and fish.is_in_trouble() {
      ", and won't eat after yesterday's upheaval"
    } else {
      ""
    }

    look = "{behaviour(fish, day)}{ribs}{fast}"
    groups.get_or_insert((fish.species, look, fish.is_in_trouble()), []).push(fish.name)
  }

  var lines = ""
  for (species, look, is_in_trouble), names in groups {
    who = if names.size == 1 { "{species.name} is" } else { "{species.name}s are" }
    mark = if is_in_trouble { "  ! " } else { "    " }
    lines.add(paragraph("{listed(names)} the {who} {look}.", mark, "      "))
  }

  lines
}

// What to do about a fish that's close to death, if there is one.
fn advice(school: [Fish], flow: Flow) -> Text {
  if not school.any(fish => fish.health is :dying(_)) { return "" }
  is_any_starving = school.any(fish => fish.belly() is :starving)
  rinse = if flow is :full { "" } else { " Rinse that sponge too, in tank water." }
  paragraph(
    "You ring the shop. \"No food today, since it turns into ammonia. Change all of the water "
      + "at once, with change 100, and vacuum until the gravel is clean.{rinse}\""
      + if is_any_starving { " But a starving fish may not survive the fast." } else { "" }
  )
}

table glass(algae_milligrams: Int) -> Str {
  0..=1  => "The glass is spotless"
  2..=14 => "There's a green haze on the glass"
  else   => "The glass is furred with green"
}

table gravel(muck_milligrams: Int) -> Str {
  0..=7   => "the gravel is clean"
  8..=29  => "a little muck has settled in the gravel"
  30..=99 => "the gravel is grubby"
  else    => "the gravel is thick with rotting muck"
}

// The shop says to vacuum until the gravel is clean, and a rescue is proved for under 60 mg of
// muck.
claim every milligrams: Size {
  gravel(milligrams) != "the gravel is clean" or milligrams < 60
}

// The only sight of the bacteria, which look just like dirt.
table sponge(bacteria_micrograms: Int) -> Str {
  0..=999     => "white"
  1000..=5999 => "going beige"
  else        => "brown and slimy"
}

pub table flow_note(flow: Flow) -> Str {
  :full    => ""
  :slow    => " The filter is running slowly."
  :trickle => " The filter is down to a trickle."
}

table greenery(plant_milligrams: Int) -> Str {
  0        => ""
  1..=49   => " The leaves are yellowing."
  50..=149 => " The greenery sways in the current."
  else     => " The greenery is turning into a jungle."
}

fn describe_tank(game: Game) -> Text {
  tank = game.tank
  paragraph(
    "{glass(tank.amount(:algae) / 1000)}, and {gravel(tank.amount(:muck) / 1000)}. "
      + "The filter sponge is {sponge(tank.bacteria())}.{flow_note(tank.flow())}"
      + greenery(tank.amount(:plants) / 1000)
  )
}

pub fn describe(game: Game) -> Text {
  purse = "${game.dollars}, {game.strips.with_noun("strip", "strips")}, "
    + "{game.pinches.with_noun("pinch", "pinches")} of food"
  school = if game.school.is_empty() {
    "    There are no fish.\n"
  } else {
    describe_school(game.school, game.day()) + advice(game.school, game.tank.flow())
  }

  "== Day {game.day()} of {last_day} == {purse}\n{describe_tank(game)}{school}"
}

pub fn describe_loss(loss: Loss) -> Text {
  cause = if loss.death is :starved { "starved" } else { "died" }
  paragraph(
    "{loss.name} the {loss.species.name} {cause} in the night. You fetch the net.",
    "  x ",
    "    ",
  )
}
