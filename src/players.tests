// Whole games, typed by players who only know what the screen shows.
import ./game { Game }
import ./session { Session }

// On each day, types the plan's lines for that day, and then feeds the fish and goes to bed.
// An attentive player changes half of the water on any morning that shows distress.
// On any morning that shows a low flow, the player types `when_slow`.
// One who heeds tips also does so on a day that a tip names for a rinse, if it's given that
// morning.
pub fn play(
  plan: [(Int, Text)],
  is_attentive: Bool,
  when_slow: Str = "rinse tank",
  heeds_tips: Bool = false,
) -> Game {
  var session = Session.new(), morning = ""
  while not session.is_over() {
    for (day, line) in plan {
      if day == session.game.day() { _ = session.reply(line) }
    }

    if is_attentive and morning.contains("  ! ") { _ = session.reply("change 50") }
    is_slow = morning.contains("slowly") or morning.contains("trickle")
    is_tipped = morning.contains("Rinse the sponge in tank water on day {session.game.day()},")
    if is_slow or (heeds_tips and is_tipped) { _ = session.reply(when_slow) }
    if session.game.pinches < 15 { _ = session.reply("buy food") }
    _ = session.reply("feed")
    morning = session.reply("next")
  }

  session.game
}

// Starts with the hardiest fish, and adds the rest once the bacteria have grown.
pub const patient: List<(Int, Text)> = [
  (1, "buy 3 glimmerpips"),
  (28, "buy 2 mudwhiskers"),
  (28, "buy 3 plants"),
  (32, "buy 2 emberfins"),
  (36, "buy moonveil"),
]

pub const hasty: List<(Int, Text)> = [
  (1, "buy 3 glimmerpips"),
  (1, "buy 2 mudwhiskers"),
  (1, "buy 2 emberfins"),
]

// Grows the bacteria on rotting food for four weeks, before any fish arrives.
pub fn fishless() -> List<(Int, Text)> {
  var plan: List<(Int, Text)> = [
    (29, "change 100"),
    (30, "buy 3 glimmerpips"),
    (30, "buy 2 mudwhiskers"),
    (30, "buy 3 plants"),
    (32, "buy 2 emberfins"),
    (36, "buy moonveil"),
  ]

  for day in 1..=29 { plan.push((day, "feed 4")) }
  plan
}

// A patient game, up to bedtime on day 32. The filter will be running slowly on day 35.
pub const patient_start: Text =
  "buy 3 glimmerpips, feed, next 27, feed, next 20, change 50, feed, next 19, change 50, "
    + "feed, next 14, feed, next 13, change 50, feed, next 8, feed, next 6, change 50, feed, "
    + "next 5, buy 2 mudwhiskers, buy 3 plants, feed, next 4, feed, next 3, "
    + "buy 2 emberfins, feed"

// A game that grows its bacteria with no fish, up to bedtime on day 36. The filter is rinsed on
// each morning that shows it slow, as it will be on day 38.
pub const fishless_start: Text =
  "feed 4, next 28, feed 4, next 21, rinse tank, feed 4, next 17, feed 4, next 14, rinse tank, "
    + "feed 4, next 12, rinse tank, feed 4, next 7, rinse tank, feed 4, next 2, change 100, "
    + "feed 4, next 1, buy 3 glimmerpips, buy 2 mudwhiskers, buy 3 plants, buy food, feed, "
    + "next 4, rinse tank, feed, next 2, buy 2 emberfins, feed, next 2, buy moonveil, feed"

fn days_of_trouble(game: Game) -> Size {
  game.diary.count(day => not day.fish_in_trouble.is_empty())
}

test "a patient player gets the whole wish list, and loses none" {
  game = play(patient, is_attentive: true)
  expect game.school.size == 8 and game.losses().is_empty()
  expect 1 <= days_of_trouble(game) <= 10
}

test "growing the bacteria first spares the fish any distress" {
  game = play(fishless(), is_attentive: false)
  expect game.school.size == 8 and days_of_trouble(game) == 0
}

test "even the hardiest fish die in a new tank if their distress is ignored" {
  expect play(patient, is_attentive: false).losses().size >= 3
}

test "a player in a hurry loses fish, even with a water change at each sign of distress" {
  expect play(hasty, is_attentive: each(false, true)).losses().size >= 2
}

test "one scrub kills fish in a tank that only needed rinsing, and one vacuuming does no harm" {
  expect play(fishless() + [(37, "scrub")], is_attentive: false).losses().size >= 5
  expect days_of_trouble(play(fishless() + [(37, "vacuum")], is_attentive: false)) == 0
}

test "taking Dad's money costs the patient player fish" {
  expect not play(patient + [(33, "scrub")], is_attentive: true).losses().is_empty()
}

test "rinsing a slow filter under the tap costs the patient player fish" {
  expect not play(patient, is_attentive: true, when_slow: "rinse tap").losses().is_empty()
}
