import ./players

fn lessons_of(plan: [(Int, Text)]) -> Text {
  write(players.play(plan, is_attentive: false).history()).words().list().join(" ")
}

test "a harmful scrub is named, and so is what it led to" {
  lessons = lessons_of(players.fishless() + [(1, "scrub"), (2, "scrub"), (37, "scrub")])
  expect lessons.count("you scrubbed away") == 1 and lessons.contains("On day 37 you scrubbed away")
  expect lessons.contains("ammonia killed Barnaby and Mabel")
}

test "uneaten food is counted" {
  expect lessons_of([(1, "feed 7")]).contains("7 of 7 pinches went uneaten")
  expect not lessons_of(players.patient).contains("uneaten")
}
