import ./fish { Fish, Loss, Species }
import ./helpers { quiet_day }
import ./tank { Water }

fn has_row(chart: Str, start: Str) -> Bool {
  chart.lines().any(line => line.trim().starts_with(start))
}

test "bars are drawn to scale" {
  expect bars([0, 25, 50, 75, 100], 100, 2, 1).join("") == "   ▄█"
  expect bars([0, 25, 50, 75, 100], 100, 2, 0).join("") == " ▄███"
}

test "each action is in its day's column, above that night's water" {
  chart = draw([
    Day {
      ..quiet_day,
      outcomes: [:bought(:fish(:emberfin), 2), :fed(4, 4), :vacuumed],
      water: Water { ammonia: 499 },
    },
    Day {
      ..quiet_day,
      outcomes: [:tested(Water {}), :changed_water(25)],
      water: Water { ammonia: 2_000 },
      fish_in_trouble: [Fish.new("Ash", :emberfin), Fish.new("Cinder", :emberfin)],
    },
    Day {
      ..quiet_day,
      outcomes: [:scrubbed(false, 0), :fed(1, 0), :bought(:supply(:plant), 1)],
      water: Water { ammonia: 500 },
      losses: [Loss { name: "Ash", species: :emberfin, death: :poisoned(:ammonia) }],
    },
  ])

  expect has_row(
    chart,
    each(
      "YOU fed │█ ▁│ █ 8 pinches",
      "bought fish │2  │",
      "plant, starter │  p│",
      "changed water │ 3+│",
      "vacuumed, SCRUBBED │v S│",
      "tested │ t │",
      "AMMONIA │ █ │ 2.00 mg/L",
      "on day 2 │ █ │",
      "harmful to most │·━━│ 0.5 or more",
      "to delicate fish │━━━│ 0.25 or more",
      "FISH in trouble │ 2 │",
      "died │  1│",
    ),
  )
}

test "a tap rinse is marked over a tank rinse, and only a tank rinse changes water" {
  chart = draw([
    Day { ..quiet_day, outcomes: [:rinsed(:tank, 0)] },
    Day { ..quiet_day, outcomes: [:rinsed(:tap, 0)] },
    Day { ..quiet_day, outcomes: [:rinsed(:tank, 0), :rinsed(:tap, 0), :rinsed(:tank, 0)] },
    Day { ..quiet_day, outcomes: [:scrubbed(false, 0)] },
  ])

  expect has_row(chart, each("rinsed sponge │rTT │", "changed water │1 2+│"))
}

// Every quantity peaks on a day of its own, so none can stand in for another.
test "each panel draws its own quantity, to its own scale" {
  chart = draw([
    Day {
      ..quiet_day,
      outcomes: [:bought(:supply(:starter), 1), :fed(1, 0)],
      water: Water { ammonia: 800, nitrite: 100 },
    },
    Day { ..quiet_day, water: Water { ammonia: 500, nitrite: 300 }, ammonia_eaters: 8_000 },
    Day {
      ..quiet_day,
      water: Water { ammonia: 13, nitrite: 1_600 },
      ammonia_eaters: 2_000,
      morning_flow: :slow,
    },
    Day {
      ..quiet_day,
      outcomes: [:bought(:supply(:plant), 1), :bought(:supply(:starter), 1)],
      water: Water { nitrite: 1_000, nitrate: 2_500 },
      nitrite_eaters: 3_000,
      morning_flow: :trickle,
    },
    Day { ..quiet_day, water: Water { nitrate: 10_000 }, nitrite_eaters: 500 },
  ])

  expect chart == """
                   day  1
               YOU fed │█    │ █ 1 pinch
           bought fish │     │
        plant, starter │s  b │ b: both
         changed water │     │ 3: up to 30%
    vacuumed, SCRUBBED │     │
         rinsed sponge │     │ T: tap
                tested │     │
                       ├─────┤
           filter flow │██▄▁█│ █ full
                       ├─────┤
               AMMONIA │█    │ 0.80 mg/L
             peak 0.80 │█▄   │
              on day 1 │██   │
                       │██▁  │ 0
       harmful to most │━━···│ 0.5 or more
      to delicate fish │━━···│ 0.25 or more
                       ├─────┤
        ammonia eaters │ █   │ 8.0 mg
                       │ █▄  │ 0
                       ├─────┤
               NITRITE │  █  │ 1.60 mg/L
             peak 1.60 │  █▄ │
              on day 3 │  ██ │
                       │▂▆██ │ 0
       harmful to most │··━━·│ 0.4 or more
      to delicate fish │·━━━·│ 0.2 or more
                       ├─────┤
        nitrite eaters │   ▄ │ 4.0 mg
                       │   █▂│ 0
                       ├─────┤
               NITRATE │     │ 20.00 mg/L
            peak 10.00 │     │
              on day 5 │    █│
                       │   ▄█│ 0
       harmful to most │·····│ 20 or more
      to delicate fish │····━│ 10 or more
                       ├─────┤
       FISH in trouble │     │
                  died │     │
                   day  1

    """
}

test "each week's number stands over its own day's column" {
  day = each(1, 8, 15, 22, 29, 36)
  var days = List.filled(42, quiet_day)
  days[day - 1].outcomes = [:tested(Water {})]
  chart = draw(days)
  tested = chart.lines().first_where(line => line.contains("tested")) else panic("no such row")
  column = tested.char_list().find_last_where(letter => letter == 't') else panic("no mark")
  expect chart.lines()[0][column..].starts_with("{day}")
}

test "a whole game fits in 80 columns" {
  day = Day { ..quiet_day, outcomes: [:fed(0, 5_000)], water: Water { nitrate: 400_000 } }
  expect draw(List.filled(each(1, 42), day)).lines().all(line => line.char_count() <= 80)
}

test "a day is marked as harmful just if its water would distress some species" {
  step = each(1..=160)
  short = each(0, 1)
  water = each(
    Water { ammonia: step * 10 - short },
    Water { nitrite: step * 10 - short },
    Water { nitrate: step * 400 - short },
  )

  is_harmful = Species.all.any(species => species.worst_poison(water) is not none)
  expect draw([Day { ..quiet_day, water }]).contains("━") == is_harmful
}

// The number that a player would read after the last of these words in a row.
fn number_after(words: Str, line: Str) -> F64 {
  rest = line.split_text(words).last() else panic("a split has at least one part")
  rest.cut(' ').0.to_float() else panic("no number follows them")
}

test "a peak reads at or over a limit just if some day is marked as reaching it" {
  poison = each(Poison.all)
  peak = each(60, poison.delicate_limit(), poison.limit, 400_000) + each(-60..=60)
  rows = poison_panel(poison, [peak / 2, peak, 0]).lines()
  shown = number_after("peak ", rows[1])
  for marks in rows[4..] {
    expect (shown >= number_after("│ ", marks)) == marks.contains("━")
  }

  // The peak is rounded down to a hundredth, and the scale reaches both it and the limit.
  expect shown == F64(peak / 10) / 100.0
  expect number_after("│ ", rows[0]) == max(shown, number_after("│ ", rows[4]))
}
