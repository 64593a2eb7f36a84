import ./game { Game, Rinse }
import ./helpers { one_line, quiet_day }
import ./players
import ./tank { Flow }

fn lessons_of(plan: [(Int, Text)]) -> Text {
  one_line(write(players.play(plan, is_attentive: false).history()))
}

test "a harmful scrub is named, and so is what it led to" {
  lessons = lessons_of(players.fishless() + [(1, "scrub"), (2, "scrub"), (37, "scrub")])
  expect lessons.count("you scrubbed away") == 1 and lessons.contains("On day 37 you scrubbed away")
  expect lessons.contains("ammonia killed Barnaby and Mabel")
}

test "a scrub is mentioned once the two colonies together come to a milligram" {
  bacteria = each(999, 1_000)
  notes = scrubs([quiet_day, Day { ..quiet_day, outcomes: [:scrubbed(false, bacteria)] }])
  expect notes.contains("On day 2 you scrubbed away 1.0 mg") == (bacteria == 1_000)
}

test "a scrub is blamed for what it took, and not for what lived there that morning" {
  expect lessons_of([(1, "buy 3 starters"), (1, "scrub")])
    .contains("On day 1 you scrubbed away 1.5 mg")

  var plan: List<(Int, Text)> = [(1, "buy 3 starters")]
  plan.grow_by(20, (2, "vacuum"))
  plan.push((2, "scrub"))
  expect not lessons_of(plan).contains("scrubbed")
}

type Chore = add_starter | grow | vacuum | scrub | sleep

test "the lessons give each notable scrub, with the bacteria that were there as it began" (
  chores: List<Chore>,
) {
  var game = Game.new(), notes = List<Text>()
  for chore in chores {
    living = game.tank.amount(:ammonia_eaters) + game.tank.amount(:nitrite_eaters)
    if chore is :scrub and living >= 1_000 {
      notes.push("On day {game.day()} you scrubbed away {to_nearest_tenth(living)} mg")
    }

    match chore {
      :add_starter => _ = game.act(:buy(:supply(:starter), 2)) catch _ { continue }
      :grow => {
        _ = game.act(:feed(5)) catch _ { continue }
        _ = game.pass_days(7)
      }
      :vacuum => _ = game.act(:vacuum)
      :scrub => _ = game.act(:scrub)
      :sleep => _ = game.pass_days(1)
    }
  }

  lessons = write(game.history())
  expect lessons.count("you scrubbed away") == notes.size
  for note in notes { expect lessons.contains(note) }
}

test "a tap rinse is mentioned once it kills a milligram, and a tank rinse never is" {
  (rinse, killed) = (each(Rinse.all), each(999, 1_000))
  notes = tap_rinses([quiet_day, Day { ..quiet_day, outcomes: [:rinsed(rinse, killed)] }])
  expect notes.is_empty() == (rinse is :tank or killed == 999)
}

test "a tap rinse is blamed for what it killed, and not for all that lived there" {
  expect lessons_of([(1, "buy 3 starters"), (1, "rinse tap")]).contains("chlorine killed 1.4 mg")
  expect not lessons_of([(1, "buy 2 starters"), (1, "rinse tap")]).contains("chlorine")
}

test "scrubs come first, then each tap rinse, then the sludge just once, and then deaths" {
  lessons = write([
    Day {
      ..quiet_day,
      outcomes: [:rinsed(:tap, 15_600), :rinsed(:tap, 1_560)],
      losses: [Loss { name: "Pip", species: :glimmerpip, death: :starved }],
    },
    Day { ..quiet_day, bedtime_flow: each(Flow.slow, Flow.trickle) },
    Day { ..quiet_day, outcomes: [:scrubbed(false, 2_000)], bedtime_flow: each(Flow.all) },
  ])

  expect lessons.ends_with("""
    live in the filter.
      - On day 3 you scrubbed away 2.0 mg of bacteria, all but a trace. The brown
        slime on the sponge was what kept the water safe.
      - On day 1 the tap's chlorine killed 15.6 mg of bacteria. Tank water would
        have spared most of them.
      - On day 1 the tap's chlorine killed 1.6 mg of bacteria. Tank water would
        have spared most of them.
      - Sludge slowed the filter, so less food reached the bacteria.
      - On the night of day 1, hunger killed Pip.

    """)
}

expect not write([quiet_day]).contains("Sludge")

test "a death is put down to its night and its cause" {
  var game = Game.new()
  _ = game.act(:buy(:fish(:glimmerpip), 2))
  for _ in 0..12 { _ = game.pass_days(1) }
  expect deaths(game.history()) == "  - On the night of day 10, hunger killed Pip and Dot.\n"
}

test "uneaten food is counted" {
  expect lessons_of([(1, "feed 7")]).contains("7 of 7 pinches went uneaten")
  expect not lessons_of(players.patient).contains("uneaten")
}
