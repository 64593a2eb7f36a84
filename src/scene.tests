import ./tank { Water }

test "a new tank is clean and empty" {
  expect describe(Game.new()) == """
    == Day 1 of 42 == $20, 4 strips, 200 pinches of food
    The glass is spotless, and the gravel is clean. The filter sponge is white.
        There are no fish.

    """
}

test "fish that look alike share a line, and a distressed one stands out" {
  var school = [
    Fish.new("Pip", :glimmerpip),
    Fish.new("Opal", :moonveil),
    Fish.new("Dot", :glimmerpip),
  ]
  for edit fish in school { _ = fish.sleep(Water { nitrite: 300 }, false) }
  expect describe_school(school, 5) == """
        Pip and Dot the glimmerpips are flickering about like dropped sequins.
      ! Opal the moonveil is gasping at the surface, gills turning brown.

    """
}

test "a dying fish is said to be dying, however hungry or frightened it is" {
  var school = [Fish.new("Pip", each(Species.all))]
  for _ in 0..each(0, 2, 6) { _ = school[0].sleep(Water {}, false) }
  foul = each(Water { ammonia: 9_000 }, Water { nitrite: 9_000 }, Water { nitrate: 900_000 })
  _ = school[0].sleep(foul, each(false, true))
  said = describe_school(school, 1).words().list().join(" ")
  expect said.starts_with("! Pip the") and said.contains("close to death")
}

// The proof that one turn is enough for a rescue needs under 60 mg of muck.
test "gravel only looks clean when there's too little muck to foul fresh water" {
  var game = Game.new()
  _ = game.act(:feed(each(1..=40)))
  expect describe(game).contains("the gravel is clean") == (game.tank.amount(:muck) < 8_000)
}
