// Says in words what the chart shows.
import ./fish { Loss }
import ./game { Day, Outcome, pinches_fed }
import ./prose { bullet, listed, paragraph, to_nearest_tenth }

// A scrub or a tap rinse is only worth a mention if there was a colony to lose.
const notable_bacteria = 1_000

// A bullet for each outcome that has a lesson, in the order that they happened.
fn lessons_by_day(days: [Day], lesson: fn(Outcome) -> Text?) -> Text {
  var notes = ""
  for at, day in days {
    for outcome in day.outcomes {
      if lesson(outcome) is some(text) { notes.add(bullet("On day {at + 1} {text}")) }
    }
  }

  notes
}

fn scrubs(days: [Day]) -> Text {
  lessons_by_day(days, outcome => match outcome {
    :scrubbed(_, bacteria) if bacteria >= notable_bacteria =>
      "you scrubbed away {to_nearest_tenth(bacteria)} mg of bacteria, all but a trace. "
        + "The brown slime on the sponge was what kept the water safe."
    else => none
  })
}

fn tap_rinses(days: [Day]) -> Text {
  lessons_by_day(days, outcome => match outcome {
    :rinsed(:tap, killed) if killed >= notable_bacteria =>
      "the tap's chlorine killed {to_nearest_tenth(killed)} mg of bacteria. "
        + "Tank water would have spared most of them."
    else => none
  })
}

fn clogging(days: [Day]) -> Text {
  if not days.any(day => day.had_slow_night()) { return "" }
  bullet("Sludge slowed the filter, so less food reached the bacteria.")
}

fn wasted_food(days: [Day]) -> Text {
  outcomes = days.flat_map(day => day.outcomes)
  wasted = outcomes.sum(outcome => if outcome is :fed(_, pinches) { pinches } else { 0 })
  if wasted == 0 { return "" }
  bullet(
    "Of the food you gave, {wasted.with_commas()} of {pinches_fed(outcomes).with_noun("pinch", "pinches")} went uneaten. "
      + "That rots into ammonia, which hurts fish, but in a tank without any it safely grows bacteria."
  )
}

fn cause(loss: Loss) -> Str {
  match loss.death {
    :poisoned(poison) => poison.name
    :starved => "hunger"
  }
}

fn deaths(days: [Day]) -> Text {
  var notes = ""
  for at, day in days {
    for killer, losses in day.losses.group_by(loss => "{cause(loss)}") {
      names = listed(losses.map(loss => loss.name))
      notes.add(bullet("On the night of day {at + 1}, {killer} killed {names}."))
    }
  }

  notes
}

pub fn write(days: [Day]) -> Text {
  paragraph(
    "Fish waste and rotting food make ammonia, which burns gills. One kind of bacteria turns it "
      + "into nitrite, which smothers fish. Only then can a second kind grow, and turn that into "
      + "nitrate, which plants eat. Both kinds take weeks to grow, and live in the filter."
  )
    + wasted_food(days)
    + scrubs(days)
    + tap_rinses(days)
    + clogging(days)
    + deaths(days)
}
