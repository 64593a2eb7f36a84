import ./tank { Water }

// Returns the water on each morning, when the fish digest this much every night.
fn mornings(edit tank: Tank, nights: Int, meals: Micrograms) -> List<Water> {
  var waters = List<Water>()
  for _ in 0..nights {
    tank.add(:feeding, :meals, meals)
    pass_night(edit tank)
    waters.push(tank.water())
  }

  waters
}

test "in a new tank, ammonia peaks, then nitrite, and then there's only nitrate" {
  var tank = Tank.new()
  waters = mornings(edit tank, 42, 9_000)
  ammonia_peak = waters.find_max_by(water => water.ammonia) else panic("no mornings")
  nitrite_peak = waters.find_max_by(water => water.nitrite) else panic("no mornings")
  expect 7 <= ammonia_peak and ammonia_peak + 5 <= nitrite_peak
  expect waters[ammonia_peak].ammonia > 1_000 and waters[nitrite_peak].nitrite > 1_000
  expect waters[41].ammonia < 50 and waters[41].nitrite < 50 and waters[41].nitrate > 4_000
}

test "bacteria don't grow in a tank that's never fed" {
  var tank = Tank.new()
  _ = mornings(edit tank, 42, 0)
  expect tank.amount(each(Colony.all).cells) < 60
}

test "with no food of its own, a colony shrinks, whatever else is in the tank" {
  colony = each(Colony.all)
  var tank = Tank.new()
  tank.add(:starter, colony.cells, 1_000)
  tank.add(:feeding, each(Pool.nitrate, Pool.algae, Pool.plants, Pool.fish), 1_000_000)
  pass_night(edit tank)
  expect tank.amount(colony.cells) == 1_000 - 90 + 4
}

test "a grown colony dwindles when the food stops" {
  var tank = Tank.new()
  _ = mornings(edit tank, 42, 9_000)
  grown = tank.amount(:ammonia_eaters)
  _ = mornings(edit tank, 21, 0)
  expect tank.amount(:ammonia_eaters) < grown / 2
}

test "plants live on nitrate, and leave the poisons alone" {
  var bare = Tank.new()
  bare.add(:feeding, :nitrate, 400_000)
  bare.add(:feeding, :ammonia, 40_000)
  var planted = copy bare
  planted.add(:new_plants, :plants, 50_000)
  pass_night(edit bare)
  pass_night(edit planted)
  expect planted.amount(:plants) > 50_000
  expect planted.water().nitrate < bare.water().nitrate
  expect planted.water().ammonia == bare.water().ammonia
}

fn after_night(amounts: [(Pool, Micrograms)]) -> Tank {
  var tank = Tank.new()
  for (pool, amount) in amounts { tank.add(:feeding, pool, amount) }
  pass_night(edit tank)
  tank
}

// The next tests each take one process, with answers that were worked out by hand.
test "a meal becomes ammonia and droppings, and muck rots into more ammonia" {
  tank = after_night([(:meals, 10_000), (:muck, 3_000)])
  expect tank.amount(:ammonia) == 8_000 + 600 and tank.amount(:muck) == 5_000 - 600 - 220
}

test "the sponge traps a twentieth of the muck, rounded down, after the dead bacteria have joined it" {
  tank = after_night([(:muck, 10_000), (:nitrite_eaters, 11_100)])
  expect tank.amount(:sludge) == 489 and tank.amount(:muck) == 8_800 + 999 - 489
}

test "sludge doesn't rot" {
  tank = after_night([(:sludge, 500_000)])
  expect tank.amount(:sludge) == 500_000 and tank.water() == Water {}
}

test "a colony eats at half speed when 6 mg of its food is in the water" {
  (colony, eaten) = each((Colony.ammonia_eaters, 5_000), (Colony.nitrite_eaters, 4_500))
  tank = after_night([(colony.cells, 1_000), (colony.food, 6_000)])
  expect tank.amount(colony.food) == 6_000 - eaten
  expect tank.amount(colony.cells) == 1_000 - 90 + eaten / 20 + 4
}

test "only the flow's part of a colony feeds, rounded down, but all of it dies back" {
  (sludge, feeding) = each((19_999, 1_019), (20_000, 509), (39_999, 509), (40_000, 101))
  (colony, appetite) = each((Colony.ammonia_eaters, 10), (Colony.nitrite_eaters, 9))

  // The dead bacteria add to the sludge, but the night goes by the flow at bedtime.
  tank = after_night([(colony.cells, 1_019), (colony.food, 6_000), (:sludge, sludge)])
  eaten = feeding * appetite / 2
  expect tank.amount(colony.food) == 6_000 - eaten and tank.amount(:sludge) == sludge + 4
  expect tank.amount(colony.cells) == 1_019 - 91 + eaten / 20 + 4
}

test "plants take nitrate first, then algae take some, and then a hundredth escapes as gas" {
  tank = after_night([(:nitrate, 56_000), (:plants, 50_000)])
  expect tank.amount(:plants) == 50_000 + 6_000 - 560 and tank.amount(:muck) == 560 - 28
  expect tank.amount(:algae) == 1_000
  expect tank.amount(:nitrate) == 49_000 - 490 and tank.record.last() == :left(:gas, 490)
}

test "the lamp limits the growth of plants and algae" {
  tank = after_night([(:nitrate, 1_000_000), (:plants, 976_000)])
  expect tank.amount(:plants) == 976_000 + 24_000 - 10_000 and tank.amount(:algae) == 3_000
}

test "a night only lets dust in and gas out" (amounts: [u32; Pool.all.size]) {
  var tank = Tank.new()
  for pool in Pool.all { tank.add(:feeding, pool, amounts[Int(pool)]) }
  pass_night(edit tank)
  expect tank.record[Pool.all.size..].all(entry => entry is :entered(:dust, 4) | :left(:gas, _))
}
