// What the player can do by day, what it costs, and what it does to the tank.
part of game

const pinch: Micrograms = 3_000
const plant: Micrograms = 50_000
const starter_per_colony: Micrograms = 250

const most_at_once = 999

pub type Count = Int where 1 <= it <= most_at_once

// Where the sponge is washed, and the part that this takes of the water, the sludge and each
// colony.
pub table Rinse | water: Percent | sludge: Percent | bacteria: Percent {
  tank          | 10             | 75              | 5
  tap           | 0              | 100             | 90
}

pub type Action =
  | feed(pinches: Count)
  | change_water(Percent)
  | buy(Item, Count)
  | use_strip
  | vacuum
  | rinse(Rinse)
  | scrub

pub type Refusal = too_little_food | no_strips | too_dear(dollars: Int)

// What came of an action.
pub type Outcome =
  | fed(eaten: Size, wasted: Size)
  | changed_water(Percent)
  | bought(Item, Count)
  | tested(Water)
  | vacuumed
  | rinsed(Rinse, killed: Micrograms)               // of both colonies together
  | scrubbed(was_paid: Bool, bacteria: Micrograms)  // The bacteria are those that it began with.

pub fn percent_changed(outcomes: [Outcome]) -> Int {
  outcomes.sum(outcome => match outcome {
    :changed_water(percent) => percent
    :rinsed(rinse, _) => rinse.water
    :scrubbed(_, _) => 100
    else => 0
  })
}

pub fn pinches_fed(outcomes: [Outcome]) -> Int {
  outcomes.sum(outcome => if outcome is :fed(eaten, wasted) { eaten + wasted } else { 0 })
}

fn Game.refusal(self, action: Action) -> Refusal? {
  match action {
    :feed(pinches) if pinches > @pinches => :too_little_food
    :use_strip if @strips == 0 => :no_strips
    :buy(item, count) if item.dollars() * count > @dollars => :too_dear(item.dollars() * count)
    else => none
  }
}

pub fn Game.act(edit self, action: Action) -> Outcome {
  // An action is refused just when the player can't pay for it, and then it costs nothing.
  claim fails == match action {
    :feed(pinches) => pinches > old @pinches
    :use_strip => old @strips < 1
    :buy(item, count) => item.dollars() * count > old @dollars
    else => false
  }

  claim if fails { identical(self, old self) }

  // Otherwise it's carried out, and the player pays in full and gets what was paid for.
  claim if succeeds { is_outcome_of(result, action) }
  spec earns_reward = action is :scrub and (old self).day() >= 29 and not old @has_taken_offer
  claim if succeeds {
    @dollars == old @dollars + dollars_gained(action) + (if earns_reward { 10 } else { 0 })
      and @pinches == old @pinches + pinches_gained(action)
      and @strips == old @strips + strips_gained(action)
  }

  // Dad only pays once, and nothing in the shop is free.
  claim @has_taken_offer == (old @has_taken_offer or earns_reward)
  claim if succeeds and action is :buy(_, count) { @dollars <= old @dollars - count }

  // Whatever part of the water an action changes, that part of everything dissolved goes.
  claim if action is :change_water(percent) { @tank.is_diluted_from(old @tank, percent) }
  claim if action is :scrub { @tank.dissolved() == 0 }

  // A change only counts against the fish that are in the tank for it.
  claim every at in 0..@school.size {
    @school[at].percent_changed
      == if at < (old @school).size {
        (old @school)[at].percent_changed + percent_removed(action, :ammonia)
      } else {
        0
      }
  }

  // A scrub always rescues fish that haven't eaten that day, however bad things have got.
  claim if action is :scrub and (old @tank).amount(:meals) == 0 { cycle.is_fresh(@tank) }

  // Nothing that's done by day slows the filter.
  claim @tank.flow().percent >= (old @tank).flow().percent

  // A rinse in tank water never costs more than a twentieth of either colony.
  claim if action is :rinse(:tank) {
    20 * @tank.amount(:ammonia_eaters) >= 19 * (old @tank).amount(:ammonia_eaters)
      and 20 * @tank.amount(:nitrite_eaters) >= 19 * (old @tank).amount(:nitrite_eaters)
  }

  // Each pool gains just what the action puts in, and loses just the part that it takes out.
  claim if succeeds {
    every pool: Pool {
      @tank.amount(pool)
        == (old @tank).amount(pool)
          + added(result, pool)
          - (old @tank).amount(pool) * percent_removed(action, pool) / 100
    }
  }

  // The record names the action as the cause of all that, and nothing else.
  claim if succeeds {
    every way: WayIn {
      @tank.total_in(way) == (old @tank).total_in(way) + brought_in(action, way)
    }
  }

  claim every way: WayOut {
    may_take_out(action, way) or @tank.total_out(way) == (old @tank).total_out(way)
  }

  claim if action is :scrub | :rinse(_) {
    @tank.total_out(:water_change) + @tank.dissolved()
      == (old @tank).total_out(:water_change) + (old @tank).dissolved()
  }

  // It goes on today's page of the diary, and earlier pages stay as they were.
  claim if succeeds { @today == old @today + [result] }
  claim @diary == old @diary

  // The tank's record is only added to, so a checkpoint from before the action can take it back.
  claim @tank.follows(old @tank)

  // A strip reads the water as it is at that moment.
  claim if succeeds and action is :use_strip { result == :tested(old @tank.water()) }

  // A scrub reports whether Dad paid, and the bacteria that were there at that moment.
  claim if succeeds and result is :scrubbed(was_paid, bacteria) {
    was_paid == earns_reward
      and bacteria == (old @tank).amount(:ammonia_eaters) + (old @tank).amount(:nitrite_eaters)
  }

  // A rinse reports the bacteria that it took.
  claim if succeeds and result is :rinsed(_, killed) {
    killed + @tank.amount(:ammonia_eaters) + @tank.amount(:nitrite_eaters)
      == (old @tank).amount(:ammonia_eaters) + (old @tank).amount(:nitrite_eaters)
  }

  // Nothing that's done by day kills a fish, or changes how it looked that morning.
  claim @school.size
    == (old @school).size + if succeeds and action is :buy(:fish(_), count) { count } else { 0 }
  claim every at in 0..(old @school).size { @school[at].looks_like((old @school)[at]) }

  if @refusal(action) is some(refusal) { fail refusal }
  outcome: Outcome = match action {
    :feed(pinches) => @feed(pinches)
    :change_water(percent) => {
      @tank.change_water(percent)
      :changed_water(percent)
    }
    :buy(item, count) => @buy(item, count)
    :use_strip => {
      @strips -= 1
      :tested(@tank.water())
    }
    :vacuum => @vacuum()
    :rinse(rinse) => @rinse(rinse)
    :scrub => @scrub()
  }

  @today.push(outcome)
  disturb(edit @school, percent_changed([outcome]))
  outcome
}

fn Game.feed(edit self, pinches: Count) -> Outcome {
  require pinches <= @pinches

  @pinches -= pinches
  eaten = share_food(edit @school, pinches)
  @tank.add(:feeding, :meals, eaten * pinch)
  @tank.add(:feeding, :muck, (pinches - eaten) * pinch)
  :fed(eaten, pinches - eaten)
}

// Takes out most of the dirt, and the few bacteria that live in it.
fn Game.vacuum(edit self) -> Outcome {
  claim every way: WayOut {
    way is :vacuuming or @tank.total_out(way) == (old @tank).total_out(way)
  }

  @tank.remove_part(:vacuuming, :muck, 75)
  @tank.remove_part(:vacuuming, :algae, 90)
  @tank.remove_part(:vacuuming, :ammonia_eaters, 5)
  @tank.remove_part(:vacuuming, :nitrite_eaters, 5)
  :vacuumed
}

// Washes the sludge out of the sponge, and some or most of the bacteria with it.
fn Game.rinse(edit self, rinse: Rinse) -> Outcome {
  claim every way: WayOut {
    way is :rinsing
      or @tank.total_out(way)
        == (old @tank).total_out(way)
          + if way is :water_change { (old @tank).dissolved() - @tank.dissolved() } else { 0 }
  }

  bacteria = @tank.bacteria()
  @tank.change_water(rinse.water)
  @tank.remove_part(:rinsing, :sludge, rinse.sludge)
  @tank.remove_part(:rinsing, :ammonia_eaters, rinse.bacteria)
  @tank.remove_part(:rinsing, :nitrite_eaters, rinse.bacteria)
  :rinsed(rinse, bacteria - @tank.bacteria())
}

// Leaves the water perfect, and almost nothing alive to keep it so.
fn Game.scrub(edit self) -> Outcome {
  claim every way: WayOut {
    way is :scrubbing
      or @tank.total_out(way)
        == (old @tank).total_out(way)
          + if way is :water_change { (old @tank).dissolved() } else { 0 }
  }

  bacteria = @tank.bacteria()
  @tank.change_water(100)
  @tank.remove_part(:scrubbing, :muck, 100)
  @tank.remove_part(:scrubbing, :sludge, 100)
  @tank.remove_part(:scrubbing, :algae, 100)
  @tank.remove_part(:scrubbing, :ammonia_eaters, 99)
  @tank.remove_part(:scrubbing, :nitrite_eaters, 99)

  was_paid = @is_offer_open()
  if was_paid {
    @has_taken_offer = true
    @dollars += offer_dollars
  }

  :scrubbed(was_paid, bacteria)
}

fn Game.buy(edit self, item: Item, count: Count) -> Outcome {
  require item.dollars() * count <= @dollars
  claim is_stocked(old @tank, @tank, item, count)

  @dollars -= item.dollars() * count
  for done in 0..count {
    invariant @pinches == old @pinches + (if item is :supply(:food) { 200 * done } else { 0 })
    invariant @strips == old @strips + (if item is :supply(:strips) { 4 * done } else { 0 })
    invariant @school.size == (old @school).size + (if item is :fish(_) { done } else { 0 })
    invariant is_stocked(old @tank, @tank, item, done)

    @bring_home(item)
  }

  :bought(item, count)
}

fn Game.times_bought(self, species: Species) -> Size {
  @school.count(fish => fish.species == species) + @losses().count(loss => loss.species == species)
}

fn Game.bring_home(edit self, item: Item) {
  claim is_stocked(old @tank, @tank, item, 1)

  match item {
    :fish(species) => {
      @school.push(Fish.new(shop.name_for(species, @times_bought(species)), species))
      @tank.add(:new_fish, :fish, species.body)
    }
    :supply(:plant) => @tank.add(:new_plants, :plants, plant)
    :supply(:starter) => {
      @tank.add(:starter, :ammonia_eaters, starter_per_colony)
      @tank.add(:starter, :nitrite_eaters, starter_per_colony)
    }
    :supply(:strips) => @strips += shop.strips_per_pack
    :supply(:food) => @pinches += shop.pinches_per_tub
  }
}
