import ./fish { Loss }
import ./tank { Water }

const quiet_day = Day {
  outcomes: [],
  water: Water {},
  ammonia_eaters: 0,
  nitrite_eaters: 0,
  fish: 0,
  fish_in_trouble: 0,
  losses: [],
}

fn has_row(chart: Str, start: Str) -> Bool {
  chart.lines().any(line => line.trim().starts_with(start))
}

test "bars are drawn to scale" {
  expect bars([0, 25, 50, 75, 100], 100, 2, 1).join("") == "   ▄█"
  expect bars([0, 25, 50, 75, 100], 100, 2, 0).join("") == " ▄███"
}

test "each action is in its day's column, above that night's water" {
  chart = draw([
    Day {
      ..quiet_day,
      outcomes: [:bought(:fish(:emberfin), 2), :fed(4, 4), :vacuumed],
      water: Water { ammonia: 499 },
    },
    Day {
      ..quiet_day,
      outcomes: [:tested(Water {}), :changed_water(25)],
      water: Water { ammonia: 2_000 },
      fish_in_trouble: 2,
    },
    Day {
      ..quiet_day,
      outcomes: [:scrubbed(false), :fed(1, 0), :bought(:supply(:plant), 1)],
      water: Water { ammonia: 500 },
      losses: [Loss { name: "Ash", species: :emberfin, death: :poisoned(:ammonia) }],
    },
  ])

  expect has_row(
    chart,
    each(
      "YOU fed │█ ▁│ █ 8 pinches",
      "bought fish │2  │",
      "plant, starter │  p│",
      "changed water │ 3+│",
      "vacuumed, SCRUBBED │v S│",
      "tested │ t │",
      "AMMONIA │ █ │ 2.0 mg/L",
      "on day 2 │ █ │",
      "harmful │·━━│ 0.5 or more",
      "FISH in trouble │ 2 │",
      "died │  1│",
    ),
  )
}

test "a whole game fits in 80 columns" {
  day = Day { ..quiet_day, outcomes: [:fed(0, 5_000)], water: Water { nitrate: 400_000 } }
  expect draw(List.filled(each(1, 42), day)).lines().all(line => line.char_count() <= 80)
}
