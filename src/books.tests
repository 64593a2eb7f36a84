import ./helpers { one_line }

test "even one microgram gets a line" {
  expect section("Came in", [("food", 1), ("new fish", 0)]).size == 2
}

test "the books list each way in and out, and what's left" {
  var tank = Tank.new()
  tank.add(:feeding, :ammonia, 3_000)
  tank.add(:feeding, :muck, 1_000_005)
  tank.add(:dust, :nitrite_eaters, 4)
  tank.change_water(50)
  expect write(tank).lines().map(line => one_line(line)) == [
    "Came in 1,003.009",
    "food 1,003.005",
    "bacteria from the air 0.004",
    "Went out 1.500",
    "water changes 1.500",
    "Still in the tank 1,001.509",
    "ammonia 1.500",
    "nitrite eaters 0.004",
    "muck 1,000.005",
  ]
}
