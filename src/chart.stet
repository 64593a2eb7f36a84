// Charts the hidden chemistry against what the player did, with a column for each day.
import ./fish { Poison }
import ./game { Day, percent_changed, pinches_fed }
import ./prose { down_to_two_places, to_nearest_tenth }
import ./tank { Flow }

const margin = 18
const blocks: List<Text> = [" ", "▁", "▂", "▃", "▄", "▅", "▆", "▇", "█"]

fn row(label: Str, cells: [Text], note: Str = "") -> Text {
  "{"{label.pad_start(margin)} │{cells.join("")}│ {note}".trim_end()}\n"
}

// Bars are drawn to scale, in eighths of a line, with `top` filling all of the lines.
// `level` counts lines up from the bottom one, which is 0.
fn bars(values: [Int], top: Int, lines: Int, level: Int) -> List<Text> {
  values.map(value => {
    eighths = (value * lines * 8 + top / 2) / top
    blocks[(eighths - 8 * level).clamp(0, 8)]
  })
}

// Marks the days that reached a limit. The limit isn't rounded, since it may be 0.25 mg/L.
fn limit_row(label: Str, levels: [Int], limit: Int) -> Text {
  marks: List<Text> = levels.map(level => if level >= limit { "━" } else { "·" })
  row(label, marks, "{F64(limit) / 1000.0} or more")
}

// The scale always reaches the poison's limit, so that a harmless trace looks like one. Levels
// are rounded down, so that none seems to reach a limit too soon.
fn poison_panel(poison: Poison, levels: [Int]) -> Text {
  peak_at = levels.find_max_by(level => level) else panic("a chart has at least one day")
  peak = levels[peak_at]
  top = max(peak, poison.limit)
  row(poison.name.upper_ascii(), bars(levels, top, 4, 3), "{down_to_two_places(top)} mg/L")
    + row("peak {down_to_two_places(peak)}", bars(levels, top, 4, 2))
    + row("on day {peak_at + 1}", bars(levels, top, 4, 1))
    + row("", bars(levels, top, 4, 0), "0")
    + limit_row("harmful to most", levels, poison.limit)
    + limit_row("to delicate fish", levels, poison.delicate_limit())
}

// The scale reaches a colony that could keep up with a modest tank.
fn colony_panel(label: Str, cells: [Int]) -> Text {
  top = max(cells.max() else 0, 4_000)
  row(label, bars(cells, top, 2, 1), "{to_nearest_tenth(top)} mg")
    + row("", bars(cells, top, 2, 0), "0")
}

fn digit(number: Int) -> Text {
  match number {
    0 => " "
    1..=9 => "{number}"
    else => "+"
  }
}

fn mark(is_set: Bool, letter: Str) -> Text {
  if is_set { letter } else { " " }
}

fn water_mark(day: Day) -> Text { digit(percent_changed(day.outcomes).ceil_div(10)) }

fn cleaning_mark(day: Day) -> Text {
  if day.outcomes.any(outcome => outcome is :scrubbed(_, _)) {
    "S"
  } else {
    mark(day.outcomes.has(:vacuumed), "v")
  }
}

fn rinse_mark(day: Day) -> Text {
  if day.outcomes.any(outcome => outcome is :rinsed(:tap, _)) {
    "T"
  } else {
    mark(day.outcomes.any(outcome => outcome is :rinsed(:tank, _)), "r")
  }
}

fn fish_bought(day: Day) -> Int {
  day.outcomes.sum(outcome => if outcome is :bought(:fish(_), count) { count } else { 0 })
}

fn supply_mark(day: Day) -> Text {
  has_plant = day.outcomes.any(outcome => outcome is :bought(:supply(:plant), _))
  has_starter = day.outcomes.any(outcome => outcome is :bought(:supply(:starter), _))
  if has_starter {
    if has_plant { "b" } else { "s" }
  } else {
    mark(has_plant, "p")
  }
}

fn action_panel(days: [Day]) -> Text {
  pinches = days.map(day => pinches_fed(day.outcomes))
  most = pinches.max() else 0

  // Even one pinch has to show, beside a whole tub.
  feeding = pinches.map(fed => blocks[(8 * fed).ceil_div(max(most, 1))])
  row("YOU fed", feeding, "█ {most.with_noun("pinch", "pinches")}")
    + row("bought fish", days.map(day => digit(fish_bought(day))))
    + row("plant, starter", days.map(day => supply_mark(day)), "b: both")
    + row("changed water", days.map(day => water_mark(day)), "3: up to 30%")
    + row("vacuumed, SCRUBBED", days.map(day => cleaning_mark(day)))
    + row("rinsed sponge", days.map(day => rinse_mark(day)), "T: tap")
    + row("tested", days.map(day => mark(day.outcomes.any(outcome => outcome is :tested(_)), "t")))
}

table flow_mark(flow: Flow) -> Text {
  :full    => "█"
  :slow    => "▄"
  :trickle => "▁"
}

fn fish_panel(days: [Day]) -> Text {
  row("FISH in trouble", days.map(day => digit(day.fish_in_trouble.size)))
    + row("died", days.map(day => digit(day.losses.size)))
}

fn ruler(days: Size) -> Text {
  var numbers = ""
  for day in 1..=days by 7 { numbers.add("{day}".pad_end(7)) }
  "{"day".pad_start(margin)}  {numbers.trim_end()}\n"
}

pub fn draw(days: [Day]) -> Text {
  require not days.is_empty()

  rule = "{" ".repeat(margin)} ├{"─".repeat(days.size)}┤\n"
  panels: List<Text> = [
    action_panel(days),
    row("filter flow", days.map(day => flow_mark(day.morning_flow)), "█ full"),
    poison_panel(:ammonia, days.map(day => day.water.ammonia)),
    colony_panel("ammonia eaters", days.map(day => day.ammonia_eaters)),
    poison_panel(:nitrite, days.map(day => day.water.nitrite)),
    colony_panel("nitrite eaters", days.map(day => day.nitrite_eaters)),
    poison_panel(:nitrate, days.map(day => day.water.nitrate)),
    fish_panel(days),
  ]

  ruler(days.size) + panels.join(rule) + ruler(days.size)
}
