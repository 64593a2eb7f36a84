// Accounts for every microgram of nitrogen, from the tank's record.
import unicode
import ./prose { to_three_places }
import ./tank { Micrograms, Pool, Tank, WayIn, WayOut }

fn came_in(tank: Tank, way: WayIn) -> Micrograms {
  claim result == tank.total_in(way)

  tank.record.sum(entry => if entry is :entered(by, amount) and by == way { amount } else { 0 })
}

fn went_out(tank: Tank, way: WayOut) -> Micrograms {
  claim result == tank.total_out(way)

  tank.record.sum(entry => if entry is :left(by, amount) and by == way { amount } else { 0 })
}

fn section(title: Str, items: [(Str, Micrograms)]) -> List<List<Text>> {
  var rows: List<List<Text>> = [[title, "", to_three_places(items.sum(item => item.1))]]
  for (label, amount) in items {
    if amount > 0 { rows.push(["  {label}", to_three_places(amount)]) }
  }

  rows
}

pub fn write(tank: Tank) -> Text {
  rows = section("Came in", WayIn.all.map(way => (way.label, came_in(tank, way))))
    + section("Went out", WayOut.all.map(way => (way.label, went_out(tank, way))))
    + section("Still in the tank", Pool.all.map(pool => (pool.label, tank.amount(pool))))
  unicode.format_table(rows, [:left, :right, :right])
}
