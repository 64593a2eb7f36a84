// The nitrogen cycle: what happens in the tank each night, out of the player's sight.
//
//   meals, muck -> ammonia -> nitrite -> nitrate -> plants, algae, gas
import ./tank { Micrograms, Percent, Pool, Tank }

// A population of bacteria is measured by the nitrogen in its cells. It can eat `appetite` times
// that in a night, and keeps a twentieth of what it eats.
pub table Colony | cells: Pool     | food: Pool | waste: Pool | appetite: Int {
  ammonia_eaters | :ammonia_eaters | :ammonia   | :nitrite    | 10
  nitrite_eaters | :nitrite_eaters | :nitrite   | :nitrate    | 9
}

const kept_percent: Percent = 5
const die_off_percent: Percent = 9

// With this much food in the water, bacteria eat at half of their top speed.
const half_speed_food = 6_000

// A trace of each colony drifts in every night, so even a sterile tank gets going in the end.
const dust = 4

// The lamp limits how much can grow in a night.
const most_plant_growth = 24_000
const most_algae_growth = 3_000

// The most that the colony could eat tonight.
pub fn capacity(tank: Tank, colony: Colony) -> Micrograms {
  tank.amount(colony.cells) * colony.appetite
}

fn meal(capacity: Micrograms, food: Micrograms) -> Micrograms {
  claim result <= food and result <= capacity

  speed_percent = 100 * food / (food + half_speed_food)
  min(food, capacity * speed_percent / 100)
}

fn shift_part(edit tank: Tank, from: Pool, to: Pool, percent: Percent) {
  tank.shift(from, to, tank.part(from, percent))
}

fn make_waste(edit tank: Tank) {
  shift_part(edit tank, :meals, :muck, 20)
  shift_part(edit tank, :meals, :ammonia, 100)
  shift_part(edit tank, :muck, :ammonia, 12)
}

fn grow_colony(edit tank: Tank, colony: Colony) {
  eaten = meal(capacity(tank, colony), tank.amount(colony.food))
  kept = eaten * kept_percent / 100
  shift_part(edit tank, colony.cells, :muck, die_off_percent)
  tank.shift(colony.food, colony.cells, kept)
  tank.shift(colony.food, colony.waste, eaten - kept)
  tank.add(:dust, colony.cells, dust)
}

fn grow_greenery(edit tank: Tank) {
  wanted = min(tank.part(:plants, 12), most_plant_growth)
  tank.shift(:nitrate, :plants, min(wanted, tank.amount(:nitrate)))
  tank.shift(:nitrate, :algae, min(tank.part(:nitrate, 2), most_algae_growth))
  shift_part(edit tank, :plants, :muck, 1)
}

pub fn pass_night(edit tank: Tank) {
  // Neither colony grows by more than half in a night, apart from the trace that drifts in.
  claim every colony: Colony {
    2 * tank.amount(colony.cells) <= 3 * (old tank).amount(colony.cells) + 2 * dust
  }

  make_waste(edit tank)
  grow_colony(edit tank, :ammonia_eaters)
  grow_colony(edit tank, :nitrite_eaters)
  grow_greenery(edit tank)
  tank.remove_part(:gas, :nitrate, 1)
}
