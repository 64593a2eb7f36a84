import ./tank { Water }

// Returns the water on each morning, when the fish digest this much every night.
fn mornings(edit tank: Tank, nights: Int, meals: Micrograms) -> List<Water> {
  var waters = List<Water>()
  for _ in 0..nights {
    tank.add(:feeding, :meals, meals)
    pass_night(edit tank)
    waters.push(tank.water())
  }

  waters
}

test "in a new tank, ammonia peaks, then nitrite, and then there's only nitrate" {
  var tank = Tank.new()
  waters = mornings(edit tank, 42, 9_000)
  ammonia_peak = waters.find_max_by(water => water.ammonia) else panic("no mornings")
  nitrite_peak = waters.find_max_by(water => water.nitrite) else panic("no mornings")
  expect 7 <= ammonia_peak and ammonia_peak + 5 <= nitrite_peak
  expect waters[ammonia_peak].ammonia > 1_000 and waters[nitrite_peak].nitrite > 1_000
  expect waters[41].ammonia < 50 and waters[41].nitrite < 50 and waters[41].nitrate > 4_000
}

test "bacteria don't grow in a tank that's never fed" {
  var tank = Tank.new()
  _ = mornings(edit tank, 42, 0)
  expect tank.amount(each(Colony.all).cells) < 60
}

test "with no food of its own, a colony shrinks, whatever else is in the tank" {
  colony = each(Colony.all)
  var tank = Tank.new()
  tank.add(:starter, colony.cells, 1_000)
  tank.add(:feeding, each(Pool.nitrate, Pool.algae, Pool.plants, Pool.fish), 1_000_000)
  pass_night(edit tank)
  expect tank.amount(colony.cells) == 1_000 - 90 + 4
}

test "a grown colony dwindles when the food stops" {
  var tank = Tank.new()
  _ = mornings(edit tank, 42, 9_000)
  grown = tank.amount(:ammonia_eaters)
  _ = mornings(edit tank, 21, 0)
  expect tank.amount(:ammonia_eaters) < grown / 2
}

test "plants live on nitrate, and leave the poisons alone" {
  var bare = Tank.new()
  bare.add(:feeding, :nitrate, 400_000)
  bare.add(:feeding, :ammonia, 40_000)
  var planted = copy bare
  planted.add(:new_plants, :plants, 50_000)
  pass_night(edit bare)
  pass_night(edit planted)
  expect planted.amount(:plants) > 50_000
  expect planted.water().nitrate < bare.water().nitrate
  expect planted.water().ammonia == bare.water().ammonia
}

test "a night only lets dust in and gas out" (amounts: [u32; 10]) {
  var tank = Tank.new()
  for pool in Pool.all { tank.add(:feeding, pool, amounts[Int(pool)]) }
  pass_night(edit tank)
  expect tank.record[10..].all(entry => entry is :entered(:dust, 4) | :left(:gas, _))
}
