import ./game { Count }
import ./helpers { one_line }
import ./players { fishless, hasty, patient, play }
import ./prose { listed, paragraph }
import ./tank { Water }

fn is_won(star: Star, game: Game) -> Bool { judge(game).won.has(star) }

fn stars_for(plan: [(Int, Text)]) -> List<Star> { judge(play(plan, is_attentive: true)).won }

test "both patient ways of playing win every star" {
  expect stars_for(each(patient, fishless())).size == 3
}

test "both patient ways win every star with a last rinse, whenever the emberfins come" {
  var plan = each(patient, fishless()).filter(step => step.1 != "buy 2 emberfins")
  plan.push((each(30..=36), "buy 2 emberfins"))

  // The player either goes by the screen, or rinses on day 42 besides any rinse of a slow filter.
  heeds_tips = each(true, false)
  if not heeds_tips { plan.push((42, "rinse tank")) }
  game = play(plan, is_attentive: true, heeds_tips: heeds_tips)
  expect Star.all.all(star => is_won(star, game))
}

test "neither patient way wins the third star unless the sponge is rinsed" {
  game = play(each(patient, fishless()), is_attentive: true, when_slow: each("look", "vacuum"))
  expect not is_won(:balanced, game)
}

test "an empty tank wins nothing, and nor does last-minute shopping" {
  expect stars_for([]).is_empty()
  expect stars_for([(37, "buy glimmerpip")]).is_empty()
  expect stars_for([(36, "buy glimmerpip")]) == [:no_losses, :balanced]
}

test "a wish that's granted too late doesn't count" {
  late = patient.filter(step => step.1 != "buy moonveil") + [(37, "buy moonveil")]
  expect stars_for(late) == [:no_losses, :balanced]
}

test "a scrub on the last day leaves live fish in a tank that can't keep them" {
  expect stars_for(patient + [(42, "scrub")]) == [:wish_list, :no_losses]
}

test "a fish that nothing can save from starving couldn't go another week" {
  var game = Game.new()
  while game.day() < 34 { _ = game.pass_days(1) }
  _ = game.act(:buy(:fish(:glimmerpip), 1))
  while game.day() < 42 { _ = game.pass_days(1) }
  _ = game.act(:change_water(60))
  _ = game.pass_days(1)

  var played = copy game
  feed_and_sleep(edit played)
  expect game.is_over() and game.losses().is_empty() and played.school.is_empty()
  expect not is_won(:balanced, game)
}

test "a death costs a star" { expect not stars_for(hasty).has(:no_losses) }

test "a tank counts as safe just if really playing on for a week shows no distress" {
  var game = Game.new()
  _ = game.act(:buy(:fish(:glimmerpip), each(1..=4)))
  if each(false, true) { _ = game.act(:buy(:fish(:mudwhisker), 1)) }
  if each(false, true) { _ = game.act(:buy(:supply(:starter), 1)) }
  for _ in 0..each(0..=3) { feed_and_sleep(edit game) }

  is_safe = outlook_for(game) is :safe
  for _ in 0..7 { feed_and_sleep(edit game) }
  expect is_safe == game.diary.last_items(8).all(day => day.fish_in_trouble.is_empty())
}

test "the third star agrees with playing on, however hungry or frightened the fish are" {
  var game = Game.new()
  for _ in 0..24 {
    _ = game.act(:feed(3))
    _ = game.pass_days(1)
  }

  _ = game.act(:change_water(100))
  _ = game.pass_days(1)
  _ = game.act(:buy(:fish(each(Species.all)), each(1, 2)))
  unfed_nights = each(0..=9)
  is_frightened = each(false, true)
  for nights_left in reverse 0..9 {
    if nights_left == 0 and is_frightened { _ = game.act(:change_water(60)) }
    if nights_left < unfed_nights { _ = game.pass_days(1) } else { feed_and_sleep(edit game) }
  }

  is_star_won = is_won(:balanced, game)
  _ = game.act(:buy(:supply(:food), 1))
  for _ in 0..7 { feed_and_sleep(edit game) }
  week = game.diary.last_items(8)
  is_any_left = not game.school.is_empty()
  expect is_star_won == (is_any_left and week.all(day => day.fish_in_trouble.is_empty()))
}

fn feed_and_sleep(edit game: Game) {
  if Count.of(game.appetite()) is some(pinches) { _ = game.act(:feed(pinches)) }
  _ = game.pass_days(1)
}

test "the verdict counts the stars that it marks as won" {
  (plan, stars, praise) = each(
    (List<(Int, Text)>(), 0, "Nearly everyone's"),
    ([(36, "buy glimmerpip"), (42, "feed 99")], 1, "It's a start"),
    ([(36, "buy glimmerpip")], 2, "Not bad at all"),
    (patient, 3, "You don't keep fish"),
  )

  verdict = write(play(plan, is_attentive: true))
  expect verdict.starts_with("YOU WON {stars} OF 3 STARS\n") and verdict.contains(praise)
  expect verdict.count("★ won") == stars and verdict.count("☆ missed") == 3 - stars
}

// Plays a game whose bacteria have grown on five weeks of food, in a filter that's rinsed whenever
// it slows. The wish list comes home on day 35, with its species mixed up, apart from one fish on
// `last_purchase`. They share `ration` each day.
fn play_last_week(last_fish: Species, last_purchase: Int, ration: Size) -> Game {
  var wishes = Species.all.reversed() + [Species.glimmerpip, :emberfin, :glimmerpip, :mudwhisker]
  wishes.remove(wishes.find(last_fish) else panic("every species is wished for"))

  var game = Game.new()
  while not game.is_over() {
    if game.day() == 35 {
      _ = game.act(:change_water(100))
      for species in wishes { _ = game.act(:buy(:fish(species), 1)) }
    }

    if game.tank.flow() is not :full { _ = game.act(:rinse(:tank)) }
    if game.day() == last_purchase { _ = game.act(:buy(:fish(last_fish), 1)) }
    pinches = if game.day() < 35 { 5 } else { ration }
    if Count.of(pinches) is some(count) { _ = game.act(:feed(count)) }
    _ = game.pass_days(1)
  }

  game
}

// The names in the verdict's paragraph that starts with these words, or "" if there isn't one.
fn named_as(heading: Str, game: Game) -> Text {
  (_, some(rest)) = write(game).cut_text("\n{heading}: ") else return ""
  one_line(rest.cut_text(".\n").0)
}

test "only a fish that has had seven nights, and isn't starving, counts for a star" {
  // Short rations leave all, some or none of the fish starving.
  game = play_last_week(each(Species.all), each(35, 36, 37), each(0..=3))
  counted = game.school.filter(fish => fish.nights >= 7 and fish.belly() is not :starving)
  expect game.losses().is_empty()
  expect is_won(:wish_list, game) == (counted.size == 8)
  expect is_won(:no_losses, game) == not counted.is_empty()

  starving = game.school.filter(fish => fish.belly() is :starving).map(fish => fish.name)
  expect named_as("Starving on the last morning, and so not counted", game) == listed(starving)
  expect write(game).contains("Starving") == not starving.is_empty()
}

// Plays on for a week, and says whether any of the eight mornings shows trouble or an empty place.
fn has_trouble_from_last_morning(take game: Game) -> Bool {
  _ = game.act(:buy(:supply(:food), 1))
  for night in 0..=7 {
    if night > 0 { feed_and_sleep(edit game) }
    if not game.diary[game.diary.size - 1].losses.is_empty() { return true }
    if game.school.any(
      fish => fish.health is :distressed(_) | :dying(_) or fish.belly() is :starving
    ) {
      return true
    }
  }

  false
}

// A glimmerpip and one other fish in a new tank, with no food until `first_meal`.
fn play_pair(other: Species, bought: Int, first_meal: Int, last_meal: Count) -> Game {
  var game = Game.new()
  while game.day() < 42 {
    if game.day() == 36 { _ = game.act(:buy(:fish(:glimmerpip), 1)) }
    if game.day() == bought { _ = game.act(:buy(:fish(other), 1)) }
    if game.day() < first_meal { _ = game.pass_days(1) } else { feed_and_sleep(edit game) }
  }

  _ = game.act(:feed(last_meal))
  _ = game.pass_days(1)
  game
}

test "any trouble on the last morning loses the third star, as it does in the week after" {
  game = play_pair(each(Species.all), each(35..=41), each(36, 42), each(1, 3, 5, 60))
  has_counted_fish = game.school.any(fish => fish.nights >= 7 and fish.belly() is not :starving)
  expect is_won(:balanced, game) == (has_counted_fish and not has_trouble_from_last_morning(game))

  ill = game.school.filter(fish => fish.health is :distressed(_) | :dying(_)).map(fish => fish.name)
  expect named_as("In distress on the last morning", game) == listed(ill)
  expect write(game).contains("In distress") == not ill.is_empty()
}

test "a death on the last night loses the third star, though the survivors would be fine" {
  game = play([(36, "buy glimmerpip"), (39, "buy moonveil")], is_attentive: false)
  expect game.diary[41].losses.size == 1 and game.diary[41].fish_in_trouble.is_empty()
  expect game.school.size == 1
  expect game.forecast(7).all(day => day.losses.is_empty() and day.fish_in_trouble.is_empty())
  expect not is_won(:balanced, game)
}

// Plays on for a week, and words the first trouble that it meets, or returns "".
fn first_trouble_played(take game: Game) -> Text {
  _ = game.act(:buy(:supply(:food), 1))
  for night in 1..=7 {
    is_slow = game.tank.flow().percent < 100
    feed_and_sleep(edit game)
    for fish in game.school {
      cause = match fish.health {
        :distressed(poison) | :dying(poison) => poison.name
        _ if fish.belly() is :starving => "hunger"
        else => continue
      }

      unit = if night == 1 { "night" } else { "nights" }
      return paragraph(
        "On food alone, {fish.name} would suffer from {cause} after {night} {unit}."
          + if is_slow and cause != "hunger" {
            " Sludge would be slowing the filter by then."
          } else {
            ""
          }
      )
    }
  }

  ""
}

test "the verdict says what playing on would bring, just if that week alone loses the star" {
  game = if each(false, true) {
    play_pair(each(Species.all), each(35..=41), each(36, 40, 42), each(1, 3, 5, 60))
  } else {
    play(patient + [(each(38..=42), each("rinse tap", "vacuum", "feed 30"))], is_attentive: true)
  }

  is_week_decisive = game.school.any(fish => fish.nights >= 7)
    and game.school.all(fish => not fish.is_in_trouble())
    and game.diary[41].losses.is_empty()
  reason = if is_week_decisive { first_trouble_played(game) } else { "" }
  expect write(game).contains("On food alone") == not reason.is_empty()
  if is_week_decisive {
    expect write(game).contains("no distress.\n{reason}You tell the woman")
    expect is_won(:balanced, game) == reason.is_empty()
  }
}

test "sludge is blamed just for a poison, on a night that would begin with a slow filter" {
  // The more food has rotted, the sooner the filter slows: after, in or before the named night.
  var game = Game.new()
  while game.day() < 34 { _ = game.pass_days(1) }
  _ = game.act(:feed(each(120..=160)))
  _ = game.pass_days(1)
  for _ in 0..3 { _ = game.act(:vacuum) }
  _ = game.act(:change_water(100))
  _ = game.pass_days(1)

  // The fish are either kept going by water changes, or left to go hungry and then frightened.
  cause = each("ammonia", "hunger")
  _ = game.act(:buy(:fish(:mudwhisker), 2))
  while not game.is_over() {
    _ = game.act(:change_water(if cause == "hunger" and game.day() == 42 { 60 } else { 50 }))
    if cause == "ammonia" or game.day() <= 37 {
      feed_and_sleep(edit game)
    } else {
      _ = game.pass_days(1)
    }
  }

  reason = first_trouble_played(game)
  expect reason.contains("from {cause}") and write(game).contains("no distress.\n{reason}You tell")
}

test "the extra week isn't blamed if no fish counts, or one died on the last night" {
  var plan: List<(Int, Text)> = [(42, "change 50"), (42, "buy 5 glimmerpips")]
  has_death = each(false, true)
  if has_death { plan += [(36, "buy glimmerpip"), (39, "buy moonveil")] }
  game = play(plan, is_attentive: false)
  expect game.diary[41].losses.is_empty() == not has_death
  expect game.diary[41].fish_in_trouble.is_empty()
  expect game.forecast(7).any(day => not day.fish_in_trouble.is_empty())
  expect not write(game).contains("On food alone")
}

test "a fish that's both starving and in distress is said to suffer from its poison" {
  var fish = Fish.new("Ash", :emberfin)
  for _ in 0..6 { _ = fish.sleep(Water {}) }
  expect ailment(fish) == "hunger"
  (water, poison) = each(
    (Water { ammonia: 500 }, "ammonia"),
    (Water { nitrite: 4_000 }, "nitrite"),
    (Water { nitrate: 20_000 }, "nitrate"),
  )

  _ = fish.sleep(water)
  expect ailment(fish) == poison
}

test "the starving are named before those in distress, and a fish can be both" {
  var game = Game.new()
  while game.day() < 35 { _ = game.pass_days(1) }
  for species in [Species.emberfin, :glimmerpip, :moonveil] {
    _ = game.act(:buy(:fish(species), 1))
  }

  while game.day() < 42 { _ = game.pass_days(1) }
  _ = game.act(:feed(150))
  _ = game.pass_days(1)
  expect game.school[0].health is :distressed(_) and game.school[2].health is :dying(_)
  expect write(game).contains(
    "no distress.\nStarving on the last morning, and so not counted: Ash, Pip and Opal.\n"
      + "In distress on the last morning: Ash, Pip and Opal.\nYou tell the woman"
  )
}

test "hiding on the last morning doesn't lose the third star" {
  game = play([(36, "buy glimmerpip"), (42, "change 60")], is_attentive: false)
  expect game.school[0].is_hiding and is_won(:balanced, game)
}
