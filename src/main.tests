// These tests run the real main on a simulated machine.
import server/scenarios { becomes_true, run_command, start_command }

fn with_game(scene: fn()) { scenarios.run(main, autostart: false, scene) }

test "each line is answered before the next is read, and quit ends the game" with scenarios {
  with_game(() => {
    game = start_command("", has_terminal: true)
    expect becomes_true(1s, () => game.terminal_output().contains("== Day 1 of 42"))
    game.type_text("next\n")
    expect becomes_true(1s, () => game.terminal_output().contains("== Day 2 of 42"))
    game.type_text("quit\n")
    expect game.wait_for_exit(1s) == 0
  })
}

test "blank lines are ignored, and bytes that aren't text are an unknown command" with scenarios {
  with_game(() => {
    result = run_command("", input: concat(["\n \r\n", [0xff, 0], "\nnext"]))
    expect result.exit_code == 0 and result.stderr == ""
    expect result.stdout.count("I don't know that one") == 1
    expect result.stdout.contains("== Day 2 of 42")
  })
}

test "the program takes no arguments" with scenarios {
  with_game(() => {
    expect run_command("--help").stdout.contains("usage")
    expect run_command("x").exit_code == 2
  })
}

test "the chart comes at the end, however the game ends" with scenarios {
  ending = each("", "quit\nfeed 1\n", "next 99\n".repeat(7))
  with_game(() => {
    output = run_command("", input: "feed 5\nnext 3\n{ending}").stdout
    (game, some(review)) = output.cut_text("WHAT YOU COULDN'T SEE") else panic("no review")
    expect not game.contains("mg/L") and review.contains("AMMONIA")
    expect review.contains("STARS") == ending.starts_with("next")
  })
}

test "a game with no moves has no chart" with scenarios {
  with_game(() => {
    expect run_command("").stdout.ends_with("nothing to chart.\n")
  })
}
