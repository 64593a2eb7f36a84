const foul = Water { ammonia: 1_000_000 }

fn Fish.eat_and_sleep(edit self, water: Water) -> Death? {
  @eaten = @species.appetite
  @sleep(water)
}

test "even the foulest water gives a day's warning" {
  var fish = Fish.new("Pip", each(Species.all))
  expect fish.eat_and_sleep(foul) is none and fish.health == :dying(:ammonia)
  expect fish.eat_and_sleep(foul) == :poisoned(:ammonia)
}

test "a dying fish mends in clean water, and gets a new warning if it turns bad again" {
  var fish = Fish.new("Pip", each(Species.all))
  _ = fish.eat_and_sleep(foul)
  expect fish.eat_and_sleep(Water {}) is none and fish.health == :mending
  expect fish.eat_and_sleep(foul) is none
  for _ in 0..6 { expect fish.eat_and_sleep(Water {}) is none }
  expect fish.health == :well
}

test "mildly bad water takes days to kill" {
  var fish = Fish.new("Ash", :emberfin)
  for night in 1..=5 {
    expect fish.eat_and_sleep(Water { nitrite: 600 }) is none
    expect fish.health == if night < 4 { Health.distressed(:nitrite) } else { :dying(:nitrite) }
  }

  expect fish.eat_and_sleep(Water { nitrite: 600 }) == :poisoned(:nitrite)
}

expect Species.emberfin.worst_poison(Water { ammonia: 499, nitrite: 399, nitrate: 19_999 }) is none
expect Species.emberfin.worst_poison(Water { ammonia: 500 }) == :ammonia
expect Species.emberfin.worst_poison(Water { ammonia: 500, nitrite: 500 }) == :nitrite
expect Species.glimmerpip.worst_poison(Water { ammonia: 1_499 }) is none
expect Species.moonveil.worst_poison(Water { nitrate: 10_000 }) == :nitrate

test "each species has its own appetite, and its own limit for each poison" {
  (species, pinches, ammonia, nitrite, nitrate) = each(
    (Species.glimmerpip, 1, 1_500, 1_200, 60_000),
    (Species.mudwhisker, 2, 800, 640, 32_000),
    (Species.emberfin, 2, 500, 400, 20_000),
    (Species.moonveil, 4, 250, 200, 10_000),
  )

  expect Fish.new("Pip", species).room() == pinches
  expect species.worst_poison(Water { ammonia }) == :ammonia
  expect species.worst_poison(Water { nitrite }) == :nitrite
  expect species.worst_poison(Water { nitrate }) == :nitrate
  just_safe = Water { ammonia: ammonia - 1, nitrite: nitrite - 1, nitrate: nitrate - 1 }
  expect species.worst_poison(just_safe) is none
}

test "a fish that was close to death takes six clean nights to get well" {
  var fish = Fish.new("Pip", :glimmerpip)
  _ = fish.eat_and_sleep(foul)
  for night in 1..=6 {
    _ = fish.eat_and_sleep(Water {})
    expect fish.health == if night < 6 { Health.mending } else { :well }
  }
}

test "two thirds of a full ration is enough to live on, and less isn't" {
  // A moonveil would eat 12 pinches in three days.
  (rations, lives) = each(([4, 4, 0], true), ([3, 3, 2], true), ([3, 2, 2], false))
  var school = [Fish.new("Opal", :moonveil)], has_starved = false
  for night in 0..300 {
    _ = share_food(edit school, rations[night % 3])
    if school[0].sleep(Water {}) is some(:starved) { has_starved = true }
  }

  expect has_starved == not lives
}

test "an unfed fish looks hungry, then starving, and dies on the tenth night" {
  var fish = Fish.new("Pip", :glimmerpip)
  for night in 1..=9 {
    expect fish.sleep(Water {}) is none
    expect fish.belly()
      == if night < 2 { Belly.fed } else if night < 6 { :hungry } else { :starving }
  }

  var rescued = copy fish
  expect rescued.eat_and_sleep(Water {}) is none
  expect fish.sleep(Water {}) == :starved
}

test "the hungriest fish eats first, and none eats more than it wants" {
  var school = [Fish.new("Ash", :emberfin), Fish { name: "Opal", species: :moonveil, hunger: 100 }]
  expect share_food(edit school, 5) == 5
  expect school[0].eaten == 1 and school[1].eaten == 4
  expect share_food(edit school, 5) == 1
  expect share_food(edit school[..0], 5) == 0
}

type Hunger = Int where 0 <= it <= 2  // With so few, fish are often equally hungry.
type Helping = Int where 0 <= it <= 9

test "food goes round the hungriest fish in turn, however it's split into helpings" (
  diners: List<(Species, Hunger, Bool)>,
  helpings: List<Helping>,
) {
  var school =
    diners.map(((species, hunger, is_hiding)) => Fish { name: "Pip", species, hunger, is_hiding })

  // Who gets each pinch, until all are full. Each round goes in the order bought.
  var queue = List<Int>()
  for hunger in reverse 0..3 {
    for round in 0..4 {
      for at, fish in school {
        if fish.hunger == hunger and not fish.is_hiding and round < fish.species.appetite {
          queue.push(at)
        }
      }
    }
  }

  var served = 0
  for helping in helpings {
    eaten = share_food(edit school, helping)
    expect eaten == min(helping, queue.size - served)
    served += eaten
    for at, fish in school {
      expect fish.eaten == queue[..served].count(diner => diner == at)
    }
  }
}

test "a frightened fish eats nothing for a day" {
  var school = [Fish.new("Pip", :glimmerpip)]
  disturb(edit school, 51)
  _ = school[0].sleep(Water {})
  expect share_food(edit school, 1) == 0
  _ = school[0].sleep(Water {})
  expect share_food(edit school, 1) == 1
}
