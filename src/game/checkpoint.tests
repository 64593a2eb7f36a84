test "a checkpoint brings back all that a copy of the game would" (plan: List<(Action, Nights)>) {
  var game = each(Game.new(), mature_game())
  for (action, nights) in plan {
    before = copy game
    checkpoint = game.checkpoint()
    _ = game.act(action) catch _ { continue }

    var rewound = copy game
    rewound.rewind(checkpoint)
    expect rewound == before
    for _ in 0..nights { _ = game.end_day() }
  }
}
