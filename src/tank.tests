fn Tank.with_everywhere(amount: Micrograms) -> Tank {
  var tank = Tank.new()
  for pool in Pool.all { tank.add(:feeding, pool, amount) }
  tank
}

expect Tank.new().pools.size == Pool.all.size
expect Tank.new().water() == Water {}

test "each level is its own pool, spread through forty litres" {
  var tank = Tank.new()
  tank.add(:feeding, :ammonia, 4_039)
  tank.add(:feeding, :nitrite, 8_000)
  tank.add(:feeding, :nitrate, 12_000)
  expect tank.water() == Water { ammonia: 100, nitrite: 200, nitrate: 300 }
}

test "the flow drops at 20 mg of sludge, and again at 40" {
  (sludge, percent) = each((0, 100), (19_999, 100), (20_000, 50), (39_999, 50), (40_000, 10))
  var tank = Tank.new()
  tank.add(:feeding, :muck, 100_000)
  tank.add(:feeding, :sludge, sludge)
  expect tank.flow().percent == percent
}

test "changing a quarter of the water takes a quarter of what's dissolved, and records it" {
  var tank = Tank.with_everywhere(40_000)
  tank.change_water(25)
  expect tank.water() == Water { ammonia: 750, nitrite: 750, nitrate: 750 }
  expect tank.amount(:ammonia_eaters) == 40_000 and tank.amount(:muck) == 40_000
  expect tank.record.last_items(3).all(entry => entry == :left(:water_change, 10_000))
}

test "changing all of the water leaves nothing dissolved" {
  var tank = Tank.with_everywhere(each(0, 1, 99, 123_457))
  tank.change_water(100)
  expect tank.amount(each(Pool.ammonia, Pool.nitrite, Pool.nitrate)) == 0
}

test "a shift inside the tank keeps the total and isn't recorded" {
  var tank = Tank.with_everywhere(10)
  tank.shift(each(Pool.all), each(Pool.all), 7)
  expect tank.pools.sum() == 110 and tank.record.size == 11
}
