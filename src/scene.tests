import ./fish { disturb, share_food }
import ./helpers { one_line }
import ./tank { Water }

test "a new tank is clean and empty" {
  expect describe(Game.new()) == """
    == Day 1 of 42 == $20, 4 strips, 200 pinches of food
    The glass is spotless, and the gravel is clean. The filter sponge is white.
        There are no fish.

    """
}

test "fish that look alike share a line, and a distressed one stands out" {
  var school = [
    Fish.new("Pip", :glimmerpip),
    Fish.new("Opal", :moonveil),
    Fish.new("Dot", :glimmerpip),
  ]
  for edit fish in school { _ = fish.sleep(Water { nitrite: 300 }) }
  expect describe_school(school, 5) == """
        Pip and Dot the glimmerpips are flickering about like dropped sequins.
      ! Opal the moonveil is gasping at the surface, gills turning brown.

    """
}

test "a dying fish is said to be dying, however hungry or frightened it is" {
  var school = [Fish.new("Pip", each(Species.all))]
  for _ in 0..each(0, 2, 6) { _ = school[0].sleep(Water {}) }
  foul = each(Water { ammonia: 9_000 }, Water { nitrite: 9_000 }, Water { nitrate: 900_000 })
  disturb(edit school, each(0, 100))
  _ = school[0].sleep(foul)
  said = one_line(describe_school(school, 1))
  expect said.starts_with("! Pip the") and said.contains("close to death")
}

test "the shop only says to rinse the sponge while the flow is low" {
  flow = each(Flow.all)
  said = one_line(advice([fish_after(:emberfin, 1, [0, 600], 0)], flow))
  expect said.ends_with(
    if flow is :full { "is clean.\"" } else { "is clean. Rinse that sponge too, in tank water.\"" }
  )
}

// The proof that one turn is enough for a rescue needs under 60 mg of muck.
test "gravel only looks clean when there's too little muck to foul fresh water" {
  var game = Game.new()
  _ = game.act(:feed(each(1..=40)))
  expect describe(game).contains("the gravel is clean") == (game.tank.amount(:muck) < 8_000)
}

test "each poison has its own symptoms, from the first morning of distress" {
  (water, distress, dying) = each(
    (Water { ammonia: 500 }, "gills red and sore", "raw red gills, close to death"),
    (Water { nitrite: 400 }, "gills turning brown", "brown gills, close to death"),
    (Water { nitrate: 20_000 }, "faded and listless", "grey and close to death"),
  )

  var school = [Fish.new("Ash", :emberfin)]
  for night in 1..=6 {
    _ = school[0].sleep(water)
    said = one_line(describe_school(school, night))
    expect said.starts_with("! Ash") and said.contains(if night < 6 { distress } else { dying })
  }
}

test "the glass shows the algae, the gravel the muck, and the sponge both colonies" {
  var game = Game.new()
  _ = game.act(:buy(:supply(:starter), 2))
  _ = game.act(:buy(:supply(:plant), 1))
  _ = game.act(:feed(10))
  expect one_line(describe_tank(game))
    == "The glass is spotless, and the gravel is grubby. The filter sponge is going beige. "
      + "The greenery sways in the current."
}

test "a low flow is told after the sponge's colour, and before the greenery" {
  (pinches, note) = each(
    (150, ""),
    (155, " The filter is running slowly."),
    (310, " The filter is down to a trickle."),
  )

  var game = Game.new()
  _ = game.act(:buy(:supply(:food), 1))
  _ = game.act(:feed(pinches))
  _ = game.pass_days(1)
  _ = game.act(:buy(:supply(:plant), 1))
  said = one_line(describe_tank(game))
  expect said.ends_with("The filter sponge is white.{note} The greenery sways in the current.")
}

test "the sponge darkens as the two colonies grow together" {
  var game = Game.new()
  for _ in 0..30 {
    _ = game.act(:feed(5))
    _ = game.pass_days(1)
    bacteria = game.tank.amount(:ammonia_eaters) + game.tank.amount(:nitrite_eaters)
    said = describe_tank(game)
    expect said.contains("white") == (bacteria < 1_000)
    expect said.contains("slimy") == (bacteria >= 6_000)
  }
}

// A fish that has spent `nights` in the tank, and saw `percent_changed` of the water changed
// yesterday. `doses` gives the ammonia on its last two nights, as percentages of its limit.
fn fish_after(
  species: Species,
  nights: Size,
  doses: [Int],
  percent_changed: Size,
  is_fed: Bool = false,
) -> Fish {
  var school = [Fish.new("Pip", species)]
  for nights_left in reverse 0..nights {
    if is_fed { _ = share_food(edit school, 4) }
    if nights_left == 0 { disturb(edit school, percent_changed) }
    dose = if nights_left < 2 { doses[1 - nights_left] } else { 0 }
    _ = school[0].sleep(Water { ammonia: dose * species.hardiness / 20 })
  }

  school[0]
}

test "a fish is said not to eat just if it won't, whatever else is wrong with it" {
  doses = each([0, 0], [400, 0], [0, 100], [0, 600])
  fish = fish_after(each(Species.all), each(1..=9), doses, each(50, 51))
  said = one_line(describe_school([fish], 1))
  expect said.count("won't eat") == if fish.room() == 0 { 1 } else { 0 }

  // Hiding alone isn't trouble, and it comes last on a line about trouble.
  is_ill = doses[1] > 0
  is_starving = fish.nights >= 6
  expect said.starts_with("! ") == (is_ill or is_starving)
  if fish.room() == 0 and (is_ill or is_starving) {
    ribs = if is_starving { ", and starving" } else { "" }
    expect said.ends_with("{ribs}, and won't eat after yesterday's upheaval.")
  }
}

const pale = "breathing more easily, but still pale"
const hiding = "hiding after yesterday's upheaval, and won't eat today"
const weak = "too weak to do more than drift, and starving"
const sore = "darting and scraping on the stones, gills red and sore"
const raw = "lying on the gravel with raw red gills, close to death"

test "a fish shows whatever most needs care, on any day" {
  (nights, is_fed, doses, percent_changed, look) = each(
    (0, false, [0, 0], 0, "nosing into every corner of a new home"),
    (2, false, [0, 0], 0, "begging at the glass"),
    (5, false, [0, 0], 0, "begging at the glass"),
    (2, true, [160, 0], 0, pale),
    (2, true, [900, 0], 0, pale),
    (5, false, [400, 0], 0, pale),
    (1, true, [0, 0], 51, hiding),
    (5, false, [0, 0], 51, hiding),
    (2, true, [400, 0], 51, hiding),
    (6, false, [0, 0], 0, weak),
    (6, false, [400, 0], 0, weak),
    (1, true, [0, 100], 0, sore),
    (5, false, [0, 100], 0, sore),
    (6, false, [0, 100], 0, "{sore}, and starving"),
    (1, true, [0, 100], 51, "{sore}, and won't eat after yesterday's upheaval"),
    (1, true, [0, 600], 0, raw),
    (6, false, [0, 600], 0, "{raw}, and starving"),
  )

  fish = fish_after(each(Species.all), nights, doses, percent_changed, is_fed)
  for day in 1..=last_day {
    said = one_line(describe_school([fish], day))
    expect said.trim_prefix("! ") == "Pip the {fish.species.name} is {look}."
  }
}

test "a fish with nothing wrong goes through five pastimes, which no other species has" {
  (nights, is_fed, doses) = each((1, false, [0, 0]), (9, true, [0, 0]), (2, true, [140, 0]))
  var seen = Set<Text>()
  for species in Species.all {
    fish = fish_after(species, nights, doses, 50, is_fed)
    for day in 1..=5 { seen.add(behaviour(fish, day)) }
  }

  expect seen.size == 5 * Species.all.size
}

test "a pale fish doesn't share a line with a well one of its species" {
  well = fish_after(:emberfin, 2, [0, 0], 0, is_fed: true)
  mending = fish_after(:emberfin, 2, [400, 0], 0, is_fed: true)
  expect describe_school([well, mending], 1)
    == describe_school([well], 1) + describe_school([mending], 1)
}
