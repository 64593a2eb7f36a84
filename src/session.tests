import ./helpers { after_typing, one_line }

test "a first day" {
  var session = Session.new()
  expect session.reply("feed").starts_with("No fish wants food now.")
  expect session.reply("buy 2 moonveils") == "That costs $24, and you have $20.\n"
  expect session.reply("buy 2 glimmerpips")
    == "You carry Pip and Dot home in a plastic bag, very carefully. You have $16\nleft.\n"
  expect session.reply("feed") == "You drop in 2 pinches. Every flake is eaten.\n"
  expect session.reply("feed 1") == "You drop in 1 pinch. It all sinks into the gravel.\n"
  expect session.reply("change 60").contains("The fish bolt for cover.")
  expect session.reply("shop").contains("you have 2 of 3")
  expect session.reply("test").count("none to speak of") == 3
  expect session.reply("next").starts_with("== Day 2 of 42 == $16, 3 strips, 197 pinches of food\n")
}

test "feeding goes by any fish that has room, though others are full or hiding" {
  var session = after_typing(
    "buy glimmerpip, {each("feed", "change 51")}, {each("look", "next")}, buy moonveil"
  )

  // The moonveil eats four pinches, and the glimmerpip one at most.
  expect session.reply("feed 3").ends_with("there's room for more.\n")
  expect session.reply("feed").ends_with("Every flake is eaten.\n")
  expect session.reply("feed").starts_with("No fish wants food now.")
}

test "feed uses up the last of the food, and then says that there's none" {
  var session = after_typing("feed 199, buy moonveil")
  expect session.reply("feed").starts_with("You drop in 1 pinch.")
  expect session.reply("feed") == "You have 0 pinches left. The shop sells food.\n"
}

test "the shop charges the price that it lists" {
  (item, dollars) = each(
    ("glimmerpip", 2),
    ("mudwhisker", 3),
    ("emberfin", 4),
    ("moonveil", 12),
    ("plant", 3),
    ("starter", 6),
    ("strips", 2),
    ("food", 2),
  )

  var session = Session.new()
  expect one_line(session.reply("shop")).contains(" {item} ${dollars} ")
  expect session.reply("buy 11 {item}") == "That costs ${11 * dollars}, and you have $20.\n"
  expect one_line(session.reply("buy {item}")).ends_with("You have ${20 - dollars} left.")
}

test "the starter is sold as bacteria, and not as sludge" {
  var session = Session.new()
  expect session.reply("shop")
    .contains("a squeeze of live bacteria from the shop's oldest filter\n")
  expect session.reply("buy starter")
    == "You pour the starter into the filter. You have $14 left.\n"
}

test "a line that's refused, or only asks to see something, changes nothing" {
  var session = after_typing("test, test, test, test, buy moonveil, feed 200")

  before = copy session.game
  (line, start) = each(
    ("test", "You have no strips left."),
    ("feed 1", "You have 0 pinches left."),
    ("feed", "No fish wants food now."),
    ("buy 3 plants", "That costs $9, and you have $8."),
    ("buy shark", "Try buy plant"),
    ("feed 1 2", "Try feed"),
    ("change 1 2", "Try change 25"),
    ("next 1 2", "Try next"),
    ("rinse", "Try rinse tank, or rinse tap.\n"),
    ("dance", "I don't know that one."),
    ("look", "== Day 1 of 42 == $8, 0 strips, 0 pinches of food"),
    ("shop", "You have $8."),
    ("help", "Do as much as you like"),
  )

  expect session.reply(line).starts_with(start)
  expect session.game == before and not session.is_over()
}

test "each reply tells what really happened" {
  var session = Session.new()
  for (line, reply) in [
    ("change 60", "You siphon off 60% of the water, and refill."),
    ("buy strips", "That makes 8 strips. You have $18 left."),
    ("buy food", "That makes 400 pinches of food. You have $16 left."),
    ("next 2", "2 days go by. == Day 3 of 42"),
    ("next 9", "5 days go by. Pocket money! You get $5. == Day 8 of 42 == $21,"),
    ("buy emberfin", "You carry Ash home"),
    ("feed 1", "You drop in 1 pinch. It's gone at once, and there's room for more."),
    ("feed 2", "You drop in 2 pinches. The fish eat their fill, and the rest sinks"),
  ] {
    expect one_line(session.reply(line)).starts_with(reply)
  }
}

test "the fish only bolt if there are some, and the change is a big one" {
  (has_fish, percent) = (each(false, true), each(50, 51))
  var session = Session.new()
  if has_fish { _ = session.reply("buy glimmerpip") }
  expect session.reply("change {percent}").contains("bolt") == (has_fish and percent == 51)
}

test "a change warns just if some fish would then hide, whenever each was bought" {
  var session = Session.new()
  for _ in 0..4 {
    line = each("buy glimmerpip", "buy 3 mudwhiskers", "change 1", "change 25", "change 50", "next")
    reply = session.reply(line)
    if not line.starts_with("change") { continue }
    var tomorrow = copy session
    expect reply.contains("The fish bolt for cover.") == tomorrow.reply("next").contains("hiding")
  }
}

test "a tank rinse warns as a change of a tenth would, and a tap rinse never does" {
  percent = each(40, 41, 60)
  var session = after_typing("buy glimmerpip, change {percent}")
  expect session.reply("rinse tap") == "You run the sponge under the tap. It smells of chlorine.\n"
  expect one_line(session.reply("rinse tank"))
    == "You squeeze the sponge out in a bucket of tank water, and refill."
      + if percent > 40 { " The fish bolt for cover." } else { "" }
  expect session.reply("next").contains("hiding") == (percent > 40)
}

test "a tank rinse tells the flow that it leaves, before any warning" {
  var session =
    after_typing("buy 9 food, feed 999, feed 999, next, next, buy glimmerpip, change 40")

  for ending in [
    "The filter is down to a trickle.",
    "The filter is running slowly. The fish bolt for cover.",
    "The fish bolt for cover.",
  ] {
    expect one_line(session.reply("rinse tank"))
      == "You squeeze the sponge out in a bucket of tank water, and refill. {ending}"
  }
}

test "after a vacuuming, the filter can only wait if its flow is full" {
  (pinches, aside) = each((150, " The filter can wait."), (155, ""), (310, ""))
  var session = after_typing("buy food, feed {pinches}, next")
  expect session.reply("vacuum") == "You vacuum the gravel and wipe the glass.{aside}\n"
}

test "a scrub warns if there's a fish to frighten, before Dad speaks" {
  (has_fish, is_paid) = (each(false, true), each(false, true))
  var session = Session.new()
  while is_paid and session.game.day() < 29 { _ = session.reply("next 7") }
  if has_fish { _ = session.reply("buy glimmerpip") }
  expect one_line(session.reply("scrub")).ends_with(
    "The tank has never looked better."
      + (if has_fish { " The fish bolt for cover." } else { "" })
      + if is_paid { " \"That's more like it,\" says Dad, and pays $10." } else { "" }
  )
}

test "a fish isn't frightened by a water change that came before it did" {
  var session = after_typing("change 100, buy 2 glimmerpips")
  expect not session.reply("change 1").contains("bolt")
  expect not session.reply("next").contains("hiding")
  expect session.reply("feed") == "You drop in 2 pinches. Every flake is eaten.\n"
}

test "the game ends after the 42nd night, and shows no 43rd morning" {
  var session = after_typing("{"next, ".repeat(40)}next")
  expect not session.is_over()
  expect session.reply("next") == "The holidays are over.\n" and session.is_over()
}

test "Dad makes his offer in the fifth week" {
  var session = Session.new()
  for _ in 0..3 { expect not session.reply("next 99").contains("Dad") }
  morning = one_line(session.reply("next 99"))
  expect morning.contains("Dad peers into the tank.") and morning.contains("$10 in it for you")
  expect session.reply("scrub").contains("pays $10.")
  expect not session.reply("next 99").contains("Dad")
}

test "the shop's tip comes just before the heading on days 36 and 42, and nowhere else" (
  lines: List<Line>,
) {
  tip = "The woman at the shop has a tip. \"Your filter will go on clogging after the\n"
    + "holidays. Rinse the sponge in tank water on day 42, even if it isn't slow.\"\n"
  var session = after_typing(each("look", "next 7, next 7, next 7, next 7, next 6")), tips = 0
  for line in script(lines) {
    if session.is_over() { break }
    reply = session.reply(line)
    is_due = line.starts_with("next") and session.game.day() is 36 | 42
    expect reply.count("has a tip") == if is_due { 1 } else { 0 }
    expect reply.contains("{tip}== Day {session.game.day()} of 42") == is_due
    expect not session.reply("look").contains("has a tip")
    if is_due { tips += 1 }
  }

  // Day 36 can't be skipped.
  expect tips >= 1
}

// What a drawn game can type: each kind of action and purchase, and each way to end a day.
table Line     | text: Str {
  feed         | "feed"
  overfeed     | "feed 30"
  glimmerpip   | "buy glimmerpip"
  glimmerpips  | "buy 2 glimmerpips"
  mudwhisker   | "buy mudwhisker"
  emberfin     | "buy emberfin"
  moonveil     | "buy moonveil"
  plant        | "buy plant"
  starter      | "buy starter"
  strips       | "buy strips"
  food         | "buy food"
  small_change | "change 30"
  big_change   | "change 90"
  vacuum       | "vacuum"
  tank_rinse   | "rinse tank"
  tap_rinse    | "rinse tap"
  scrub        | "scrub"
  use_strip    | "test"
  look         | "look"
  undo         | "undo"
  next         | "next"
  skip         | "next 9"
}

// What's typed in a whole game: these lines, and then only skipping.
fn script(lines: [Line]) -> List<Text> { lines.map(line => line.text) + List.filled(42, "next 9") }

// Returns what the lines that start with "!" say, with their wrapping undone.
fn warnings(reply: Str) -> List<Text> {
  reply.replace("\n      ", " ")
    .lines()
    .filter(line => line.starts_with("  ! "))
    .map(line => "{line}")
}

test "a death is only printed after a morning that printed a warning about that fish" (
  lines: List<Line>,
) {
  var session = Session.new(), shown = List<Text>(), deaths = 0
  for line in script(lines) {
    if session.is_over() { break }
    reply = session.reply(line)
    for notice in reply.lines().filter(row => row.starts_with("  x ")) {
      name = notice[4..].cut_text(" the ").0
      sign = if notice.contains("starved") { "starving" } else { "close to death" }
      expect shown.any(
        warning => warning.contains(sign)
          and [" {name},", " {name} and ", " {name} the "].any(word => warning.contains(word))
      )
      deaths += 1
    }

    if line.starts_with("next") { shown = warnings(reply) }
  }

  expect session.is_over() and deaths == session.game.losses().size

  // No two fish had the same name, so no warning was about the wrong one.
  names = session.game.school.map(fish => fish.name) + session.game.losses().map(loss => loss.name)
  expect Set.of(names).size == names.size
}

// Drawn lines seldom get fish into deep trouble, so they follow each of these.
const openings: List<List<Line>> = [
  [],
  // Three species, which take different times to be poisoned.
  [:glimmerpips, :emberfin, :moonveil, :overfeed, :next, :next],
  // A new fish that will soon be close to death, beside starving ones that won't.
  [:glimmerpips, :skip, :big_change, :next, :moonveil, :overfeed, :overfeed, :overfeed, :next],
]

test "the shop's advice follows the fish, once, just when one is shown close to death" (
  lines: List<Line>,
) {
  var session = Session.new()
  for line in script(openings[each(0..openings.size)] + lines) {
    reply = session.reply(line)
    if session.is_over() { break }
    for screen in [reply, session.reply("look")] {
      said = one_line(screen)
      expect said.count("You ring") == if said.contains("close to death") { 1 } else { 0 }
      (_, some(advice)) = screen.cut_text("\nYou ring the shop. ") else continue
      expect one_line(advice)
        == "\"No food today, since it turns into ammonia. Change all of the water at once, with "
          + "change 100, and vacuum until the gravel is clean."
          + (if flow_told(screen) < 100 { " Rinse that sponge too, in tank water." } else { "" })
          + "\""
          + if said.contains(", and starving") {
            " But a starving fish may not survive the fast."
          } else {
            ""
          }
    }
  }
}

// The water change that a screen spells out. If there's none, a player who's wary of scaring the
// fish makes up "all of the water" from two halves.
fn changes_told(screen: Str) -> List<Text> {
  (_, some(rest)) = screen.cut_text(" with change ") else return ["change 50", "change 50"]
  ["change {rest.cut(',').0}"]
}

// The player goes by the screen alone. Returns what the next morning says.
fn do_as_the_shop_says(take session: Session, bedtime: Str) -> Text {
  screen = one_line(session.reply("look"))
  is_told_to_rinse = screen.contains("Rinse that sponge too")
  for line in changes_told(screen) { _ = session.reply(line) }
  while not one_line(session.reply("look")).contains(", and the gravel is clean. The filter") {
    _ = session.reply("vacuum")
  }

  if is_told_to_rinse { _ = session.reply("rinse tank") }
  session.reply(bedtime)
}

test "on a morning with a fish close to death, the shop's advice stops the water killing any" (
  lines: List<Line>,
) {
  var session = Session.new()
  for line in script(openings[each(0..openings.size)] + lines) {
    reply = one_line(session.reply(line))
    if session.is_over() { break }
    if not line.starts_with("next") or not reply.contains("close to death") { continue }
    expect reply.contains("You ring the shop.")
    for bedtime in ["next", "next 9"] {
      morning = one_line(do_as_the_shop_says(session, bedtime))
      expect not morning.contains("died in the night")
      expect reply.contains("may not survive") or not morning.contains("starved in the night")
    }
  }
}

test "each morning when a fish hides is shown, however many days were asked for" (
  lines: List<Line>,
) {
  var session = Session.new()
  for line in script(openings[each(0..openings.size)] + [Line.glimmerpips, :scrub, :skip] + lines) {
    was_frightened = session.game.has_frightened_fish()
    today = session.game.day()
    reply = one_line(session.reply(line))
    if session.is_over() { break }
    if not line.starts_with("next") { continue }
    if was_frightened { expect reply.contains("== Day {today + 1} of 42") }
    expect reply.contains("won't eat") == session.game.school.any(fish => fish.is_hiding)
  }
}

test "after a plain feed, every fish eats its fill on each day that's skipped" (lines: List<Line>) {
  var session = after_typing(each("look", "buy glimmerpip, scrub", "buy moonveil, change 60, next"))
  for line in script(lines) {
    if session.is_over() { break }
    var skipper = copy session
    _ = skipper.reply("feed")
    has_food = skipper.game.pinches > 0
    _ = skipper.reply("next 9")

    appetite = session.game.school.sum(fish => fish.species.appetite)
    for skipped in skipper.game.diary[session.game.day()..] {
      eaten = skipped.outcomes.sum(outcome => if outcome is :fed(pinches, _) { pinches } else { 0 })
      expect eaten == appetite or not has_food
    }

    _ = session.reply(line)
  }
}

// The flow, as a percentage, that a player would read from this reply.
fn flow_told(reply: Str) -> Int {
  said = one_line(reply)
  if said.contains("down to a trickle") {
    10
  } else if said.contains("running slowly") {
    50
  } else {
    100
  }
}

test "no night begins with any other flow than was last shown, however many days are skipped" (
  lines: List<Line>,
) {
  var session = Session.new(), shown = 100
  for line in script(openings[each(0..openings.size)] + lines) {
    if session.is_over() { break }
    var played = copy session.game
    reply = session.reply(line)

    // The same nights are played one at a time, to see the flow that each began with.
    ration = Count.of(game.pinches_fed(played.today))
    while played.day() < session.game.day() {
      expect played.tank.flow().percent == shown
      _ = played.pass_days(1)
      if played.day() < session.game.day() and ration is some(pinches) {
        _ = played.act(:feed(pinches))
      }
    }

    if line.starts_with("next") { expect played == session.game }
    if ["next", "rinse", "scrub"].any(word => line.starts_with(word)) { shown = flow_told(reply) }
    if line == "undo" and flow_told(reply) < 100 { shown = flow_told(reply) }
  }
}

// The figures were recorded from the game, so that a change to what's shown can't shift them
// unseen.
test "a fortnight of fright, hunger and bad water always comes to the same end" {
  typed = "buy 3 glimmerpips, feed, next 7, buy mudwhisker, feed 3, change 60, next, feed, next, "
    + "feed 2, vacuum, next, buy plant, feed 30, next, next, next, next, next, change 100, next"
  game = after_typing(typed).game
  expect (game.day(), game.dollars, game.pinches) == (17, 18, 144)
  expect game.tank.pools == [403, 3_183, 0, 1_045, 128, 30_000, 0, 29_514, 17_024, 4, 49_164]
  expect game.diary[14].losses.map(loss => loss.name) == ["Barnaby"]
  expect game.school.size == 3 and game.school.all(fish => fish.belly() is :starving)
}

const no_undo: Text = "You can only take back one step, on the same day, and never a test.\n"

test "each kind of step is taken back by its name, and the one before it stays" {
  (line, name) = each(
    ("feed", "feeding"),
    ("feed 30", "feeding"),
    ("change 80", "water change"),
    ("vacuum", "vacuuming"),
    ("rinse tank", "rinse"),
    ("rinse tap", "rinse"),
    ("scrub", "scrub"),
    ("buy 2 glimmerpips", "purchase"),
    ("buy plant", "purchase"),
    ("buy starter", "purchase"),
    ("buy strips", "purchase"),
    ("buy food", "purchase"),
  )

  var session = after_typing("feed 9, next, next 7, next 7, next 7, next 7, buy glimmerpip")
  before = copy session.game
  expect before.is_offer_open()
  reply = session.reply(line)
  expect session.reply("undo") == "You take back the {name}.\n" and session.game == before
  expect session.reply("undo") == no_undo and session.game == before
  expect session.reply(line) == reply
}

test "nothing is taken back at the start of a day, or after a test" {
  var session = after_typing(
    each("look", "feed 3, next", "feed 3, next 3", "test", "buy strips, test", "feed 3, test, look")
  )

  before = copy session.game
  expect session.reply("undo") == no_undo and session.game == before
}

test "a command that changes nothing isn't the last thing done" {
  var session = after_typing("test, test, test, test, feed 200, {each("look", "buy moonveil")}")
  before = copy session.game
  _ = session.reply("vacuum")
  _ = session.reply(
    each("look", "shop", "help", "test", "feed", "feed 1", "buy 9 plants", "next 0", "u 2", "dance")
  )

  expect session.reply("undo") == "You take back the vacuuming.\n" and session.game == before
}

test "an undo tells the flow just if it lowers it" {
  (pinches, line, said) = each(
    (150, "rinse tank", "rinse."),
    (155, "rinse tank", "rinse. The filter is running slowly."),
    (155, "rinse tap", "rinse. The filter is running slowly."),
    (310, "scrub", "scrub. The filter is down to a trickle."),
    (999, "rinse tank", "rinse. The filter is down to a trickle."),
    (155, "vacuum", "vacuuming."),
    (310, "feed 1", "feeding."),
  )

  var session = after_typing("buy 4 food, feed {pinches}, next, {line}")
  expect session.reply("undo") == "You take back the {said}\n"
}

test "taking back a rinse that left the filter at a trickle says nothing of the flow" {
  var session = after_typing("buy 9 food, feed 999, feed 999, next, next, rinse tank")
  expect session.reply("undo") == "You take back the rinse.\n"
}

// The model is never told to undo. It goes back by keeping a copy of its whole session.
test "a game with undos goes as if the steps taken back were never typed" (lines: List<Line>) {
  var session = after_typing(each("look", "next 7, next 7, next 7, next 7"))
  var model = copy session, earlier: Session? = none
  for line in lines {
    if session.is_over() { break }
    reply = session.reply(line.text)
    if line is :undo {
      expect (reply == no_undo) == (earlier is none)
      if earlier.take() is some(restored) { model = restored }
    } else {
      before = copy model
      expect reply == model.reply(line.text)
      if model.game != before.game {
        earlier = if line is :use_strip | :next | :skip { none } else { before }
      }
    }

    expect session.game == model.game
  }
}
