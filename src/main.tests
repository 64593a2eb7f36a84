// These tests run the real main on a simulated machine, to try the process itself: its input, its
// arguments and how it ends. Whole games are in transcripts/, and use the two pub helpers here.
import server/scenarios { becomes_true, run_command, start_command }

with scenarios

fn with_game(scene: fn()) { scenarios.run(main, autostart: false, scene) }

// All that the program prints when these commands, which are split by commas, are its input.
pub fn transcript(typed: Str) -> Text {
  var output = ""
  with_game(() => {
    output = run_command("", input: "{typed.replace(", ", "\n")}\n").stdout
  })

  output
}

// Finds each passage after the one before.
pub fn expect_in_order(output: Str, passages: [Str]) {
  var rest = output
  for passage in passages {
    expect rest.contains(passage)
    rest = rest.cut_text(passage).1 else panic("it was just found")
  }
}

test "each line is answered before the next is read, and quit ends the game" {
  with_game(() => {
    game = start_command("", has_terminal: true)
    expect becomes_true(1s, () => game.terminal_output().contains("== Day 1 of 42"))
    game.type_text("next\n")
    expect becomes_true(1s, () => game.terminal_output().contains("== Day 2 of 42"))
    game.type_text("quit\n")
    expect game.wait_for_exit(1s) == 0
  })
}

test "blank lines are ignored, and bytes that aren't text are an unknown command" {
  with_game(() => {
    result = run_command("", input: concat(["\n \r\n", [0xff, 0], "\nnext"]))
    expect result.exit_code == 0 and result.stderr == ""
    expect result.stdout.count("I don't know that one") == 1
    expect result.stdout.contains("== Day 2 of 42")
  })
}

test "the program takes no arguments" {
  with_game(() => {
    expect run_command("--help").stdout.contains("usage")
    expect run_command("x").exit_code == 2
  })
}

test "the chart comes at the end, however the game ends" {
  ending = each("", ", quit, feed 1", ", next 99".repeat(7))
  output = transcript("feed 5, next 3{ending}")
  (game, some(review)) = output.cut_text("WHAT YOU COULDN'T SEE") else panic("no review")
  expect not game.contains("mg/L") and review.contains("AMMONIA")
  expect review.contains("STARS") == ending.contains("next")
}

test "a game with no moves has no chart" {
  with_game(() => {
    expect run_command("").stdout.ends_with("nothing to chart.\n")
  })
}
