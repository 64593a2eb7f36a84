import ./helpers { Line, after_typing, one_line, script }
import ./session { Session }

test "the game ends after the 42nd night, and shows no 43rd morning" {
  var session = after_typing("{"next, ".repeat(40)}next")
  expect not session.is_over()
  expect session.reply("next") == "The holidays are over.\n" and session.is_over()
}

test "Dad makes his offer in the fifth week" {
  var session = Session.new()
  for _ in 0..3 { expect not session.reply("next 99").contains("Dad") }
  morning = one_line(session.reply("next 99"))
  expect morning.contains("Dad peers into the tank.") and morning.contains("$10 in it for you")
  expect session.reply("scrub").contains("pays $10.")
  expect not session.reply("next 99").contains("Dad")
}

test "the shop's tip comes just before the heading on days 36 and 42, and nowhere else" (
  lines: List<Line>,
) {
  tip = "The woman at the shop has a tip. \"Your filter will go on clogging after the\n"
    + "holidays. Rinse the sponge in tank water on day 42, even if it isn't slow.\"\n"
  var session = after_typing(each("look", "next 7, next 7, next 7, next 7, next 6")), tips = 0
  for line in script(lines) {
    if session.is_over() { break }
    reply = session.reply(line)
    is_due = line.starts_with("next") and session.game.day() is 36 | 42
    expect reply.count("has a tip") == if is_due { 1 } else { 0 }
    expect reply.contains("{tip}== Day {session.game.day()} of 42") == is_due
    expect not session.reply("look").contains("has a tip")
    if is_due { tips += 1 }
  }

  // Day 36 can't be skipped.
  expect tips >= 1
}
