// Accounts for every microgram of nitrogen, from the tank's record.
import unicode
import ./tank { Micrograms, Pool, Tank, WayIn, WayOut }

fn milligrams(amount: Micrograms) -> Text {
  "{(amount / 1000).with_commas()}.{(amount % 1000).zero_pad(3)}"
}

fn came_in(tank: Tank, way: WayIn) -> Micrograms {
  claim result == tank.total_in(way)

  tank.record.sum(entry => if entry is :entered(by, amount) and by == way { amount } else { 0 })
}

fn went_out(tank: Tank, way: WayOut) -> Micrograms {
  claim result == tank.total_out(way)

  tank.record.sum(entry => if entry is :left(by, amount) and by == way { amount } else { 0 })
}

fn section(title: Str, items: [(Str, Micrograms)]) -> List<List<Text>> {
  var rows: List<List<Text>> = [[title, "", milligrams(items.sum(item => item.1))]]
  for (label, amount) in items {
    if amount > 0 { rows.push(["  {label}", milligrams(amount)]) }
  }

  rows
}

pub fn write(tank: Tank) -> Text {
  rows = section("Came in", WayIn.all.map(way => (way.label, came_in(tank, way))))
    + section("Went out", WayOut.all.map(way => (way.label, went_out(tank, way))))
    + section("Still in the tank", Pool.all.map(pool => (pool.label, tank.amount(pool))))
  unicode.format_table(rows, [:left, :right, :right])
}

test "even one microgram gets a line" {
  expect section("Came in", [("food", 1), ("new fish", 0)]).size == 2
}

test "the books list each way in and out, and what's left" {
  var tank = Tank.new()
  tank.add(:feeding, :ammonia, 3_000)
  tank.add(:feeding, :muck, 1_000_005)
  tank.add(:dust, :nitrite_eaters, 4)
  tank.change_water(50)
  expect write(tank).lines().map(line => line.words().list().join(" ")) == [
    "Came in 1,003.009",
    "food 1,003.005",
    "bacteria from the air 0.004",
    "Went out 1.500",
    "water changes 1.500",
    "Still in the tank 1,001.509",
    "ammonia 1.500",
    "nitrite eaters 0.004",
    "muck 1,000.005",
  ]
}
