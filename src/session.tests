import ./fish { Species }

test "a first day" {
  var session = Session.new()
  expect session.reply("feed").starts_with("No fish wants food now.")
  expect session.reply("buy 2 moonveils") == "That costs $24, and you have $20.\n"
  expect session.reply("buy 2 glimmerpips")
    == "You carry Pip and Dot home in a plastic bag, very carefully. You have $16\nleft.\n"
  expect session.reply("feed") == "You drop in 2 pinches. Every flake is eaten.\n"
  expect session.reply("feed 1") == "You drop in 1 pinch. It all sinks into the gravel.\n"
  expect session.reply("change 60").contains("The fish bolt for cover.")
  expect session.reply("shop").contains("you have 2 of 3")
  expect session.reply("test").count("none to speak of") == 3
  expect session.reply("next").starts_with("== Day 2 of 42 == $16, 3 strips, 197 pinches of food\n")
}

test "feed uses up the last of the food, and then says that there's none" {
  var session = Session.new()
  for line in ["feed 199", "buy moonveil"] { _ = session.reply(line) }
  expect session.reply("feed").starts_with("You drop in 1 pinch.")
  expect session.reply("feed") == "You have 0 pinches left. The shop sells food.\n"
}

test "Dad makes his offer in the fifth week" {
  var session = Session.new()
  for _ in 0..3 { expect not session.reply("next 99").contains("Dad") }
  expect session.reply("next 99").contains("Dad peers into the tank.")
  expect session.reply("scrub").contains("pays $10.")
  expect not session.reply("next 99").contains("Dad")
}

test "a strip's advice agrees with what the fish can stand" {
  step = each(0..=450)
  (pad, water) = each(
    (ammonia_pad(step * 10 - step % 2), Water { ammonia: step * 10 - step % 2 }),
    (nitrite_pad(step * 10 - step % 2), Water { nitrite: step * 10 - step % 2 }),
    (nitrate_pad(step * 200), Water { nitrate: step * 200 }),
  )

  hurt = Species.all.count(species => species.worst_poison(water) is not none)
  expect (hurt == 4) == (pad.contains("every fish") or pad.contains("deadly"))
  expect (hurt == 2 or hurt == 3) == pad.contains("most fish")
  expect (hurt == 1) == pad.contains("delicate")
}

table Line     | text: Str {
  feed         | "feed"
  overfeed     | "feed 30"
  glimmerpips  | "buy 2 glimmerpips"
  emberfin     | "buy emberfin"
  moonveil     | "buy moonveil"
  small_change | "change 30"
  big_change   | "change 90"
  scrub        | "scrub"
  next         | "next"
  skip         | "next 9"
}

// Returns what the lines that start with "!" say, with their wrapping undone.
fn warnings(reply: Str) -> List<Text> {
  reply.replace("\n      ", " ")
    .lines()
    .filter(line => line.starts_with("  ! "))
    .map(line => "{line}")
}

test "a death is only printed after a morning that printed a warning about that fish" (
  lines: List<Line>,
) {
  var session = Session.new(), shown = List<Text>(), deaths = 0
  for line in lines.map(line => line.text) + List.filled(42, "next 9") {
    if session.is_over() { break }
    reply = session.reply(line)
    for notice in reply.lines().filter(row => row.starts_with("  x ")) {
      name = notice[4..].cut_text(" the ").0
      sign = if notice.contains("starved") { "starving" } else { "close to death" }
      expect shown.any(
        warning => warning.contains(sign)
          and [" {name},", " {name} and ", " {name} the "].any(word => warning.contains(word))
      )
      deaths += 1
    }

    if line.starts_with("next") { shown = warnings(reply) }
  }

  expect session.is_over() and deaths == session.game.losses().size
}
