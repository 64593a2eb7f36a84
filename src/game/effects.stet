// What actions, nights and skipped days are meant to do, for the claims in the other parts. The
// numbers are written out here on purpose, and not shared with the code, so that a slip in one
// can't change the other.
part of game

// The dollars, pinches and strips that an action gains or uses up, apart from Dad's reward.
spec fn dollars_gained(action: Action) -> Int {
  if action is :buy(item, count) { -item.dollars() * count } else { 0 }
}

spec fn pinches_gained(action: Action) -> Int {
  match action {
    :feed(pinches) => -pinches
    :buy(:supply(:food), tubs) => 200 * tubs
    else => 0
  }
}

spec fn strips_gained(action: Action) -> Int {
  match action {
    :use_strip => -1
    :buy(:supply(:strips), packs) => 4 * packs
    else => 0
  }
}

// The micrograms of nitrogen that came into a pool.
spec fn added(outcome: Outcome, pool: Pool) -> Int {
  match (outcome, pool) {
    (:fed(eaten, _), :meals) => 3_000 * eaten
    (:fed(_, wasted), :muck) => 3_000 * wasted
    (:bought(:fish(species), count), :fish) => species.body * count
    (:bought(:supply(:plant), count), :plants) => 50_000 * count
    (:bought(:supply(:starter), count), :ammonia_eaters | :nitrite_eaters) => 250 * count
    else => 0
  }
}

spec fn percent_removed(action: Action, pool: Pool) -> Int {
  match (action, pool) {
    (:change_water(percent), :ammonia | :nitrite | :nitrate) => percent
    (:vacuum, :muck) => 75
    (:vacuum, :algae) => 90
    (:vacuum, :ammonia_eaters | :nitrite_eaters) => 5
    (:rinse(:tank), :ammonia | :nitrite | :nitrate) => 10
    (:rinse(:tank), :sludge) => 75
    (:rinse(:tank), :ammonia_eaters | :nitrite_eaters) => 5
    (:rinse(:tap), :sludge) => 100
    (:rinse(:tap), :ammonia_eaters | :nitrite_eaters) => 90
    (:scrub, :ammonia | :nitrite | :nitrate | :muck | :sludge | :algae) => 100
    (:scrub, :ammonia_eaters | :nitrite_eaters) => 99
    else => 0
  }
}

// The micrograms of nitrogen that an action brings in by one way.
spec fn brought_in(action: Action, way: WayIn) -> Int {
  match (action, way) {
    (:feed(pinches), :feeding) => 3_000 * pinches
    (:buy(:fish(species), count), :new_fish) => species.body * count
    (:buy(:supply(:plant), count), :new_plants) => 50_000 * count
    (:buy(:supply(:starter), count), :starter) => 500 * count
    else => 0
  }
}

spec fn may_take_out(action: Action, way: WayOut) -> Bool {
  match action {
    :change_water(_) => way is :water_change
    :vacuum => way is :vacuuming
    :rinse(:tank) => way is :rinsing | :water_change
    :rinse(:tap) => way is :rinsing
    :scrub => way is :scrubbing | :water_change
    else => false
  }
}

// The outcome tells of this action, and of no more or less than was asked for.
spec fn is_outcome_of(outcome: Outcome, action: Action) -> Bool {
  match action {
    :feed(pinches) => outcome is :fed(eaten, wasted) and eaten + wasted == pinches
    :change_water(percent) => outcome == :changed_water(percent)
    :buy(item, count) => outcome == :bought(item, count)
    :use_strip => outcome is :tested(_)
    :vacuum => outcome is :vacuumed
    :rinse(rinse) => outcome is :rinsed(done, _) and done == rinse
    :scrub => outcome is :scrubbed(_, _)
  }
}

// The tank has gained `count` of the item, which its record shows, and has lost nothing.
spec fn is_stocked(before: Tank, after: Tank, item: Item, count: Int) -> Bool {
  (every pool: Pool {
    after.amount(pool) == before.amount(pool) + count * added(:bought(item, 1), pool)
  })
    and (every way: WayIn {
      after.total_in(way) == before.total_in(way) + count * brought_in(:buy(item, 1), way)
    })
    and every way: WayOut { after.total_out(way) == before.total_out(way) }
}

// The tank has lost the bodies of these fish, which its record shows, and nothing else has changed.
spec fn is_netted(before: Tank, after: Tank, losses: [Loss]) -> Bool {
  bodies = losses.sum(loss => loss.species.body)
  (every pool: Pool { pool is :fish or after.amount(pool) == before.amount(pool) })
    and (every way: WayIn { after.total_in(way) == before.total_in(way) })
    and every way: WayOut {
      after.total_out(way) == before.total_out(way) + if way is :dead_fish { bodies } else { 0 }
    }
}

// The page gives the tank and the fish just as they are in the game.
spec fn Day.shows(self, game: Game) -> Bool {
  @water == game.tank.water()
    and @ammonia_eaters == game.tank.amount(:ammonia_eaters)
    and @nitrite_eaters == game.tank.amount(:nitrite_eaters)
    and @morning_flow == game.tank.flow()
    and @fish_in_trouble == game.school.filter(fish => fish.is_in_trouble())
}

// The morning brings pocket money, the game's end, or a fish that the player has to see.
spec fn Game.has_news(self) -> Bool {
  @day() is 8 | 15 | 22 | 29 | 36 or @day() > 42 or any fish in @school {
    fish.health is :distressed(_) | :dying(_) or fish.belly() is :starving or fish.is_hiding
  }
}
