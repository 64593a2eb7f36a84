// The nitrogen cycle: what happens in the tank each night, out of the player's sight.
//
//   meals, muck -> ammonia -> nitrite -> nitrate -> plants, algae, gas
//   muck -> sludge
import ./fish { is_clean }
import ./tank { Micrograms, Percent, Pool, Tank, WayIn, WayOut }

// A population of bacteria is measured by the nitrogen in its cells. It can eat `appetite` times
// that in a night, and keeps a twentieth of what it eats.
pub table Colony | cells: Pool     | food: Pool | waste: Pool | appetite: Int {
  ammonia_eaters | :ammonia_eaters | :ammonia   | :nitrite    | 10
  nitrite_eaters | :nitrite_eaters | :nitrite   | :nitrate    | 9
}

const kept_percent: Percent = 5
const die_off_percent: Percent = 9

// Each night the sponge traps this much of the gravel's muck, as sludge that doesn't rot.
const trapped_percent: Percent = 5

// With this much food in the water, bacteria eat at half of their top speed.
const half_speed_food = 6_000

// A trace of each colony drifts in every night, so even a sterile tank gets going in the end.
const dust = 4

// The lamp limits how much can grow in a night.
const most_plant_growth = 24_000
const most_algae_growth = 3_000

// The most that the colony could eat tonight. Only the part that the flow reaches gets to feed.
fn capacity(tank: Tank, colony: Colony) -> Micrograms {
  tank.part(colony.cells, tank.flow().percent) * colony.appetite
}

fn meal(capacity: Micrograms, food: Micrograms) -> Micrograms {
  claim result <= food and result <= capacity

  speed_percent = 100 * food / (food + half_speed_food)
  min(food, capacity * speed_percent / 100)
}

fn shift_part(edit tank: Tank, from: Pool, to: Pool, percent: Percent) {
  tank.shift(from, to, tank.part(from, percent))
}

fn make_waste(edit tank: Tank) {
  shift_part(edit tank, :meals, :muck, 20)
  shift_part(edit tank, :meals, :ammonia, 100)
  shift_part(edit tank, :muck, :ammonia, 12)
}

fn grow_colony(edit tank: Tank, colony: Colony) {
  // A colony keeps a twentieth of the food that goes, and passes the rest on. Some of it dies.
  spec grown = (old tank).amount(colony.cells)
  claim 0 <= (old tank).amount(colony.food) - tank.amount(colony.food) <= 10 * grown
  claim every pool: Pool {
    eaten = (old tank).amount(colony.food) - tank.amount(colony.food)
    tank.amount(pool) - (old tank).amount(pool)
      == if pool == colony.cells {
        eaten / 20 - grown * 9 / 100 + 4
      } else if pool == colony.waste {
        eaten - eaten / 20
      } else if pool == colony.food {
        -eaten
      } else if pool is :muck {
        grown * 9 / 100
      } else {
        0
      }
  }

  eaten = meal(capacity(tank, colony), tank.amount(colony.food))
  kept = eaten * kept_percent / 100
  shift_part(edit tank, colony.cells, :muck, die_off_percent)
  tank.shift(colony.food, colony.cells, kept)
  tank.shift(colony.food, colony.waste, eaten - kept)
  tank.add(:dust, colony.cells, dust)
}

fn grow_greenery(edit tank: Tank) {
  // Greenery lives on nitrate, and what it sheds is muck.
  claim tank.amount(:plants) + tank.amount(:algae) + tank.amount(:nitrate)
    <= (old tank).amount(:plants) + (old tank).amount(:algae) + (old tank).amount(:nitrate)
  claim every pool: Pool {
    pool is :nitrate | :plants | :algae | :muck or tank.amount(pool) == (old tank).amount(pool)
  }

  wanted = min(tank.part(:plants, 12), most_plant_growth)
  tank.shift(:nitrate, :plants, min(wanted, tank.amount(:nitrate)))
  tank.shift(:nitrate, :algae, min(tank.part(:nitrate, 2), most_algae_growth))
  shift_part(edit tank, :plants, :muck, 1)
}

// The ammonia that a night makes: most of the day's meals, and a little of the muck.
spec fn new_ammonia(tank: Tank) -> Int {
  droppings = tank.amount(:meals) / 5
  tank.amount(:meals) - droppings + (tank.amount(:muck) + droppings) * 12 / 100
}

// Apart from the trace that drifts in, neither colony has grown by more than half, or by more than
// a twentieth of its own food that has gone from the water.
pub spec fn grew_on_food(before: Tank, after: Tank) -> Bool {
  ammonia_eaten = before.amount(:ammonia) + new_ammonia(before) - after.amount(:ammonia)
  nitrite_eaten = before.amount(:nitrite) + ammonia_eaten - after.amount(:nitrite)
  after.amount(:ammonia_eaters) <= before.amount(:ammonia_eaters) + ammonia_eaten / 20 + 4
    and after.amount(:nitrite_eaters) <= before.amount(:nitrite_eaters) + nitrite_eaten / 20 + 4
    and 2 * after.amount(:ammonia_eaters) <= 3 * before.amount(:ammonia_eaters) + 8
    and 2 * after.amount(:nitrite_eaters) <= 3 * before.amount(:nitrite_eaters) + 8
}

// What bacteria eat in a night, if they could manage `most`. They're slower when food is scarce.
spec fn intake(most: Int, food: Int) -> Int {
  min(food, most * (100 * food / (food + 6_000)) / 100)
}

// Each colony has eaten just what this part of it would, no more and no less.
pub spec fn fed_at(percent: Percent, before: Tank, after: Tank) -> Bool {
  ammonia = before.amount(:ammonia) + new_ammonia(before)
  ammonia_eaten = ammonia - after.amount(:ammonia)
  nitrite = before.amount(:nitrite) + ammonia_eaten - ammonia_eaten / 20
  nitrite_eaten = nitrite - after.amount(:nitrite)
  ammonia_eaten == intake(10 * (before.amount(:ammonia_eaters) * percent / 100), ammonia)
    and nitrite_eaten == intake(9 * (before.amount(:nitrite_eaters) * percent / 100), nitrite)
}

// The sludge has gained a twentieth of the muck that was left at the night's end, and lost nothing.
pub spec fn trapped_muck(before: Tank, after: Tank) -> Bool {
  trapped = after.amount(:sludge) - before.amount(:sludge)
  trapped >= 0 and trapped == (after.amount(:muck) + trapped) / 20
}

// All of the water is new, the fish haven't eaten, and the gravel holds under 60 mg of muck.
pub spec fn is_fresh(tank: Tank) -> Bool {
  tank.dissolved() == 0 and tank.amount(:meals) == 0 and tank.amount(:muck) < 60_000
}

pub fn pass_night(edit tank: Tank) {
  claim grew_on_food(old tank, tank)
  claim fed_at((old tank).flow().percent, old tank, tank)
  claim trapped_muck(old tank, tank)

  // One night can't foul a fresh tank, however few bacteria it has, and no meal outlasts it.
  claim if is_fresh(old tank) { is_clean(tank.water()) }
  claim tank.amount(:meals) == 0

  // Only a trace of bacteria comes in, and only gas goes out.
  claim every way: WayIn {
    tank.total_in(way) == (old tank).total_in(way) + if way is :dust { 8 } else { 0 }
  }

  claim every way: WayOut {
    way is :gas or tank.total_out(way) == (old tank).total_out(way)
  }

  make_waste(edit tank)
  grow_colony(edit tank, :ammonia_eaters)
  grow_colony(edit tank, :nitrite_eaters)
  grow_greenery(edit tank)
  tank.remove_part(:gas, :nitrate, 1)
  shift_part(edit tank, :muck, :sludge, trapped_percent)
}
