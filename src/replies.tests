import ./helpers { after_typing, one_line }
import ./session { Session }

test "each reply tells what really happened" {
  var session = Session.new()
  for (line, reply) in [
    ("change 60", "You siphon off 60% of the water, and refill."),
    ("buy strips", "That makes 8 strips. You have $18 left."),
    ("buy food", "That makes 400 pinches of food. You have $16 left."),
    ("next 2", "2 days go by. == Day 3 of 42"),
    ("next 9", "5 days go by. Pocket money! You get $5. == Day 8 of 42 == $21,"),
    ("buy emberfin", "You carry Ash home"),
    ("feed 1", "You drop in 1 pinch. It's gone at once, and there's room for more."),
    ("feed 2", "You drop in 2 pinches. The fish eat their fill, and the rest sinks"),
  ] {
    expect one_line(session.reply(line)).starts_with(reply)
  }
}

test "the starter is sold as bacteria, and not as sludge" {
  var session = Session.new()
  expect session.reply("shop")
    .contains("a squeeze of live bacteria from the shop's oldest filter\n")
  expect session.reply("buy starter")
    == "You pour the starter into the filter. You have $14 left.\n"
}

test "after a vacuuming, the filter can only wait if its flow is full" {
  (pinches, aside) = each((150, " The filter can wait."), (155, ""), (310, ""))
  var session = after_typing("buy food, feed {pinches}, next")
  expect session.reply("vacuum") == "You vacuum the gravel and wipe the glass.{aside}\n"
}

test "a tank rinse tells the flow that it leaves, before any warning" {
  var session =
    after_typing("buy 9 food, feed 999, feed 999, next, next, buy glimmerpip, change 40")

  for ending in [
    "The filter is down to a trickle.",
    "The filter is running slowly. The fish bolt for cover.",
    "The fish bolt for cover.",
  ] {
    expect one_line(session.reply("rinse tank"))
      == "You squeeze the sponge out in a bucket of tank water, and refill. {ending}"
  }
}

test "the fish only bolt if there are some, and the change is a big one" {
  (has_fish, percent) = (each(false, true), each(50, 51))
  var session = Session.new()
  if has_fish { _ = session.reply("buy glimmerpip") }
  expect session.reply("change {percent}").contains("bolt") == (has_fish and percent == 51)
}

test "a change warns just if some fish would then hide, whenever each was bought" {
  var session = Session.new()
  for _ in 0..4 {
    line = each("buy glimmerpip", "buy 3 mudwhiskers", "change 1", "change 25", "change 50", "next")
    reply = session.reply(line)
    if not line.starts_with("change") { continue }
    var tomorrow = copy session
    expect reply.contains("The fish bolt for cover.") == tomorrow.reply("next").contains("hiding")
  }
}

test "a fish isn't frightened by a water change that came before it did" {
  var session = after_typing("change 100, buy 2 glimmerpips")
  expect not session.reply("change 1").contains("bolt")
  expect not session.reply("next").contains("hiding")
  expect session.reply("feed") == "You drop in 2 pinches. Every flake is eaten.\n"
}

test "a tank rinse warns as a change of a tenth would, and a tap rinse never does" {
  percent = each(40, 41, 60)
  var session = after_typing("buy glimmerpip, change {percent}")
  expect session.reply("rinse tap") == "You run the sponge under the tap. It smells of chlorine.\n"
  expect one_line(session.reply("rinse tank"))
    == "You squeeze the sponge out in a bucket of tank water, and refill."
      + if percent > 40 { " The fish bolt for cover." } else { "" }
  expect session.reply("next").contains("hiding") == (percent > 40)
}

test "a scrub warns if there's a fish to frighten, before Dad speaks" {
  (has_fish, is_paid) = (each(false, true), each(false, true))
  var session = Session.new()
  while is_paid and session.game.day() < 29 { _ = session.reply("next 7") }
  if has_fish { _ = session.reply("buy glimmerpip") }
  expect one_line(session.reply("scrub")).ends_with(
    "The tank has never looked better."
      + (if has_fish { " The fish bolt for cover." } else { "" })
      + if is_paid { " \"That's more like it,\" says Dad, and pays $10." } else { "" }
  )
}
