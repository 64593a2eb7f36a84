import ./fish { Poison, Species }
import ./helpers { after_typing, one_line }

test "a strip's advice agrees with what the fish can stand" {
  step = each(0..=450)
  (pad, water) = each(
    (ammonia_pad(step * 10 - step % 2), Water { ammonia: step * 10 - step % 2 }),
    (nitrite_pad(step * 10 - step % 2), Water { nitrite: step * 10 - step % 2 }),
    (nitrate_pad(step * 200), Water { nitrate: step * 200 }),
  )

  hurt = Species.all.count(species => species.worst_poison(water) is not none)
  expect (hurt == 4) == (pad.contains("every fish") or pad.contains("deadly"))
  expect (hurt == 2 or hurt == 3) == pad.contains("most fish")
  expect (hurt == 1) == pad.contains("delicate")
}

// Returns what the strip says about one substance, with single spaces.
fn pad_for(substance: Str, strip: Str) -> Text {
  row = strip.lines().first_where(line => line.trim().starts_with(substance)) else panic("no pad")
  one_line(row.trim().trim_prefix(substance))
}

test "each pad shows its own substance, at both ends of each colour's range" {
  (poison, low, high, reading) = each(
    (Poison.ammonia, 0, 99, "yellow none to speak of"),
    (Poison.ammonia, 100, 249, "lemon green a trace, under 0.25 mg/L"),
    (Poison.ammonia, 250, 499, "light green 0.25 to 0.5 mg/L: too much for delicate fish"),
    (Poison.ammonia, 500, 1_499, "green 0.5 to 1.5 mg/L: harmful to most fish"),
    (Poison.ammonia, 1_500, 2_999, "dark green 1.5 to 3 mg/L: harmful to every fish"),
    (Poison.ammonia, 3_000, 999_999, "blue over 3 mg/L: deadly"),
    (Poison.nitrite, 0, 79, "white none to speak of"),
    (Poison.nitrite, 80, 199, "blush a trace, under 0.2 mg/L"),
    (Poison.nitrite, 200, 399, "pink 0.2 to 0.4 mg/L: too much for delicate fish"),
    (Poison.nitrite, 400, 1_199, "rose 0.4 to 1.2 mg/L: harmful to most fish"),
    (Poison.nitrite, 1_200, 2_399, "magenta 1.2 to 2.4 mg/L: harmful to every fish"),
    (Poison.nitrite, 2_400, 999_999, "purple over 2.4 mg/L: deadly"),
    (Poison.nitrate, 0, 499, "cream none to speak of"),
    (Poison.nitrate, 500, 4_999, "peach 0.5 to 5 mg/L: plant food"),
    (Poison.nitrate, 5_000, 9_999, "orange 5 to 10 mg/L: building up"),
    (Poison.nitrate, 10_000, 19_999, "brick 10 to 20 mg/L: too much for delicate fish"),
    (Poison.nitrate, 20_000, 59_999, "red 20 to 60 mg/L: harmful to most fish"),
    (Poison.nitrate, 60_000, 999_999, "crimson over 60 mg/L: harmful to every fish"),
  )

  level = each(low, high)
  strip = read_strip(match poison {
    :ammonia => Water { ammonia: level }
    :nitrite => Water { nitrite: level }
    :nitrate => Water { nitrate: level }
  })

  expect pad_for(poison.name, strip) == reading
  expect Poison.all.all(other => other == poison or pad_for(other.name, strip).contains("none"))
}

test "a strip reads the water as it is now, and not as it was that morning" {
  var session = after_typing("feed 100, next 2")
  expect pad_for("ammonia", session.reply("test")).starts_with("dark green")
  _ = session.reply("change 90")
  expect pad_for("ammonia", session.reply("test")).starts_with("light green")
}
