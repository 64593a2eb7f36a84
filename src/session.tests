import ./helpers { Line, after_typing, one_line, script }

test "a first day" {
  var session = Session.new()
  expect session.reply("feed").starts_with("No fish wants food now.")
  expect session.reply("buy 2 moonveils") == "That costs $24, and you have $20.\n"
  expect session.reply("buy 2 glimmerpips")
    == "You carry Pip and Dot home in a plastic bag, very carefully. You have $16\nleft.\n"
  expect session.reply("feed") == "You drop in 2 pinches. Every flake is eaten.\n"
  expect session.reply("feed 1") == "You drop in 1 pinch. It all sinks into the gravel.\n"
  expect session.reply("change 60").contains("The fish bolt for cover.")
  expect session.reply("shop").contains("you have 2 of 3")
  expect session.reply("test").count("none to speak of") == 3
  expect session.reply("next").starts_with("== Day 2 of 42 == $16, 3 strips, 197 pinches of food\n")
}

test "feeding goes by any fish that has room, though others are full or hiding" {
  var session = after_typing(
    "buy glimmerpip, {each("feed", "change 51")}, {each("look", "next")}, buy moonveil"
  )

  // The moonveil eats four pinches, and the glimmerpip one at most.
  expect session.reply("feed 3").ends_with("there's room for more.\n")
  expect session.reply("feed").ends_with("Every flake is eaten.\n")
  expect session.reply("feed").starts_with("No fish wants food now.")
}

test "feed uses up the last of the food, and then says that there's none" {
  var session = after_typing("feed 199, buy moonveil")
  expect session.reply("feed").starts_with("You drop in 1 pinch.")
  expect session.reply("feed") == "You have 0 pinches left. The shop sells food.\n"
}

test "the shop charges the price that it lists" {
  (item, dollars) = each(
    ("glimmerpip", 2),
    ("mudwhisker", 3),
    ("emberfin", 4),
    ("moonveil", 12),
    ("plant", 3),
    ("starter", 6),
    ("strips", 2),
    ("food", 2),
  )

  var session = Session.new()
  expect one_line(session.reply("shop")).contains(" {item} ${dollars} ")
  expect session.reply("buy 11 {item}") == "That costs ${11 * dollars}, and you have $20.\n"
  expect one_line(session.reply("buy {item}")).ends_with("You have ${20 - dollars} left.")
}

test "a line that's refused, or only asks to see something, changes nothing" {
  var session = after_typing("test, test, test, test, buy moonveil, feed 200")

  before = copy session.game
  (line, start) = each(
    ("test", "You have no strips left."),
    ("feed 1", "You have 0 pinches left."),
    ("feed", "No fish wants food now."),
    ("buy 3 plants", "That costs $9, and you have $8."),
    ("buy shark", "Try buy plant"),
    ("feed 1 2", "Try feed"),
    ("change 1 2", "Try change 25"),
    ("next 1 2", "Try next"),
    ("rinse", "Try rinse tank, or rinse tap.\n"),
    ("dance", "I don't know that one."),
    ("look", "== Day 1 of 42 == $8, 0 strips, 0 pinches of food"),
    ("shop", "You have $8."),
    ("help", "Do as much as you like"),
  )

  expect session.reply(line).starts_with(start)
  expect session.game == before and not session.is_over()
}

// Returns what the lines that start with "!" say, with their wrapping undone.
fn warnings(reply: Str) -> List<Text> {
  reply.replace("\n      ", " ")
    .lines()
    .filter(line => line.starts_with("  ! "))
    .map(line => "{line}")
}

test "a death is only printed after a morning that printed a warning about that fish" (
  lines: List<Line>,
) {
  var session = Session.new(), shown = List<Text>(), deaths = 0
  for line in script(lines) {
    if session.is_over() { break }
    reply = session.reply(line)
    for notice in reply.lines().filter(row => row.starts_with("  x ")) {
      name = notice[4..].cut_text(" the ").0
      sign = if notice.contains("starved") { "starving" } else { "close to death" }
      expect shown.any(
        warning => warning.contains(sign)
          and [" {name},", " {name} and ", " {name} the "].any(word => warning.contains(word))
      )
      deaths += 1
    }

    if line.starts_with("next") { shown = warnings(reply) }
  }

  expect session.is_over() and deaths == session.game.losses().size

  // No two fish had the same name, so no warning was about the wrong one.
  names = session.game.school.map(fish => fish.name) + session.game.losses().map(loss => loss.name)
  expect Set.of(names).size == names.size
}

// Drawn lines seldom get fish into deep trouble, so they follow each of these.
const openings: List<List<Line>> = [
  [],
  // Three species, which take different times to be poisoned.
  [:glimmerpips, :emberfin, :moonveil, :overfeed, :next, :next],
  // A new fish that will soon be close to death, beside starving ones that won't.
  [:glimmerpips, :skip, :big_change, :next, :moonveil, :overfeed, :overfeed, :overfeed, :next],
]

test "the shop's advice follows the fish, once, just when one is shown close to death" (
  lines: List<Line>,
) {
  var session = Session.new()
  for line in script(openings[each(0..openings.size)] + lines) {
    reply = session.reply(line)
    if session.is_over() { break }
    for screen in [reply, session.reply("look")] {
      said = one_line(screen)
      expect said.count("You ring") == if said.contains("close to death") { 1 } else { 0 }
      (_, some(advice)) = screen.cut_text("\nYou ring the shop. ") else continue
      expect one_line(advice)
        == "\"No food today, since it turns into ammonia. Change all of the water at once, with "
          + "change 100, and vacuum until the gravel is clean."
          + (if flow_told(screen) < 100 { " Rinse that sponge too, in tank water." } else { "" })
          + "\""
          + if said.contains(", and starving") {
            " But a starving fish may not survive the fast."
          } else {
            ""
          }
    }
  }
}

// The water change that a screen spells out. If there's none, a player who's wary of scaring the
// fish makes up "all of the water" from two halves.
fn changes_told(screen: Str) -> List<Text> {
  (_, some(rest)) = screen.cut_text(" with change ") else return ["change 50", "change 50"]
  ["change {rest.cut(',').0}"]
}

// The player goes by the screen alone. Returns what the next morning says.
fn do_as_the_shop_says(take session: Session, bedtime: Str) -> Text {
  screen = one_line(session.reply("look"))
  is_told_to_rinse = screen.contains("Rinse that sponge too")
  for line in changes_told(screen) { _ = session.reply(line) }
  while not one_line(session.reply("look")).contains(", and the gravel is clean. The filter") {
    _ = session.reply("vacuum")
  }

  if is_told_to_rinse { _ = session.reply("rinse tank") }
  session.reply(bedtime)
}

test "on a morning with a fish close to death, the shop's advice stops the water killing any" (
  lines: List<Line>,
) {
  var session = Session.new()
  for line in script(openings[each(0..openings.size)] + lines) {
    reply = one_line(session.reply(line))
    if session.is_over() { break }
    if not line.starts_with("next") or not reply.contains("close to death") { continue }
    expect reply.contains("You ring the shop.")
    for bedtime in ["next", "next 9"] {
      morning = one_line(do_as_the_shop_says(session, bedtime))
      expect not morning.contains("died in the night")
      expect reply.contains("may not survive") or not morning.contains("starved in the night")
    }
  }
}

test "each morning when a fish hides is shown, however many days were asked for" (
  lines: List<Line>,
) {
  var session = Session.new()
  for line in script(openings[each(0..openings.size)] + [Line.glimmerpips, :scrub, :skip] + lines) {
    was_frightened = session.game.has_frightened_fish()
    today = session.game.day()
    reply = one_line(session.reply(line))
    if session.is_over() { break }
    if not line.starts_with("next") { continue }
    if was_frightened { expect reply.contains("== Day {today + 1} of 42") }
    expect reply.contains("won't eat") == session.game.school.any(fish => fish.is_hiding)
  }
}

test "after a plain feed, every fish eats its fill on each day that's skipped" (lines: List<Line>) {
  var session = after_typing(each("look", "buy glimmerpip, scrub", "buy moonveil, change 60, next"))
  for line in script(lines) {
    if session.is_over() { break }
    var skipper = copy session
    _ = skipper.reply("feed")
    has_food = skipper.game.pinches > 0
    _ = skipper.reply("next 9")

    appetite = session.game.school.sum(fish => fish.species.appetite)
    for skipped in skipper.game.diary[session.game.day()..] {
      eaten = skipped.outcomes.sum(outcome => if outcome is :fed(pinches, _) { pinches } else { 0 })
      expect eaten == appetite or not has_food
    }

    _ = session.reply(line)
  }
}

// The flow, as a percentage, that a player would read from this reply.
fn flow_told(reply: Str) -> Int {
  said = one_line(reply)
  if said.contains("down to a trickle") {
    10
  } else if said.contains("running slowly") {
    50
  } else {
    100
  }
}

test "no night begins with any other flow than was last shown, however many days are skipped" (
  lines: List<Line>,
) {
  var session = Session.new(), shown = 100
  for line in script(openings[each(0..openings.size)] + lines) {
    if session.is_over() { break }
    var played = copy session.game
    reply = session.reply(line)

    // The same nights are played one at a time, to see the flow that each began with.
    ration = Count.of(game.pinches_fed(played.today))
    while played.day() < session.game.day() {
      expect played.tank.flow().percent == shown
      _ = played.pass_days(1)
      if played.day() < session.game.day() and ration is some(pinches) {
        _ = played.act(:feed(pinches))
      }
    }

    if line.starts_with("next") { expect played == session.game }
    if ["next", "rinse", "scrub"].any(word => line.starts_with(word)) { shown = flow_told(reply) }
    if line == "undo" and flow_told(reply) < 100 { shown = flow_told(reply) }
  }
}

// The figures were recorded from the game, so that a change to what's shown can't shift them
// unseen.
test "a fortnight of fright, hunger and bad water always comes to the same end" {
  typed = "buy 3 glimmerpips, feed, next 7, buy mudwhisker, feed 3, change 60, next, feed, next, "
    + "feed 2, vacuum, next, buy plant, feed 30, next, next, next, next, next, change 100, next"
  game = after_typing(typed).game
  expect (game.day(), game.dollars, game.pinches) == (17, 18, 144)
  expect game.tank.pools == [403, 3_183, 0, 1_045, 128, 30_000, 0, 29_514, 17_024, 4, 49_164]
  expect game.diary[14].losses.map(loss => loss.name) == ["Barnaby"]
  expect game.school.size == 3 and game.school.all(fish => fish.belly() is :starving)
}

const no_undo: Text = "You can only take back one step, on the same day, and never a test.\n"

test "each kind of step is taken back by its name, and the one before it stays" {
  (line, name) = each(
    ("feed", "feeding"),
    ("feed 30", "feeding"),
    ("change 80", "water change"),
    ("vacuum", "vacuuming"),
    ("rinse tank", "rinse"),
    ("rinse tap", "rinse"),
    ("scrub", "scrub"),
    ("buy 2 glimmerpips", "purchase"),
    ("buy plant", "purchase"),
    ("buy starter", "purchase"),
    ("buy strips", "purchase"),
    ("buy food", "purchase"),
  )

  var session = after_typing("feed 9, next, next 7, next 7, next 7, next 7, buy glimmerpip")
  before = copy session.game
  expect before.is_offer_open()
  reply = session.reply(line)
  expect session.reply("undo") == "You take back the {name}.\n" and session.game == before
  expect session.reply("undo") == no_undo and session.game == before
  expect session.reply(line) == reply
}

test "nothing is taken back at the start of a day, or after a test" {
  var session = after_typing(
    each("look", "feed 3, next", "feed 3, next 3", "test", "buy strips, test", "feed 3, test, look")
  )

  before = copy session.game
  expect session.reply("undo") == no_undo and session.game == before
}

test "a command that changes nothing isn't the last thing done" {
  var session = after_typing("test, test, test, test, feed 200, {each("look", "buy moonveil")}")
  before = copy session.game
  _ = session.reply("vacuum")
  _ = session.reply(
    each("look", "shop", "help", "test", "feed", "feed 1", "buy 9 plants", "next 0", "u 2", "dance")
  )

  expect session.reply("undo") == "You take back the vacuuming.\n" and session.game == before
}

test "an undo tells the flow just if it lowers it" {
  (pinches, line, said) = each(
    (150, "rinse tank", "rinse."),
    (155, "rinse tank", "rinse. The filter is running slowly."),
    (155, "rinse tap", "rinse. The filter is running slowly."),
    (310, "scrub", "scrub. The filter is down to a trickle."),
    (999, "rinse tank", "rinse. The filter is down to a trickle."),
    (155, "vacuum", "vacuuming."),
    (310, "feed 1", "feeding."),
  )

  var session = after_typing("buy 4 food, feed {pinches}, next, {line}")
  expect session.reply("undo") == "You take back the {said}\n"
}

test "taking back a rinse that left the filter at a trickle says nothing of the flow" {
  var session = after_typing("buy 9 food, feed 999, feed 999, next, next, rinse tank")
  expect session.reply("undo") == "You take back the rinse.\n"
}

// The model is never told to undo. It goes back by keeping a copy of its whole session.
test "a game with undos goes as if the steps taken back were never typed" (lines: List<Line>) {
  var session = after_typing(each("look", "next 7, next 7, next 7, next 7"))
  var model = copy session, earlier: Session? = none
  for line in lines {
    if session.is_over() { break }
    reply = session.reply(line.text)
    if line is :undo {
      expect (reply == no_undo) == (earlier is none)
      if earlier.take() is some(restored) { model = restored }
    } else {
      before = copy model
      expect reply == model.reply(line.text)
      if model.game != before.game {
        earlier = if line is :use_strip | :next | :skip { none } else { before }
      }
    }

    expect session.game == model.game
  }
}
