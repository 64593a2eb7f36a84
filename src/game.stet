// The state of a game, what the player can do in a day, and what the night brings.
part checkpoint, effects

import ./cycle
import ./fish { Fish, Loss, Species, disturb, is_clean, share_food, sleep_all }
import ./shop { Item }
import ./tank { Flow, Mark, Micrograms, Percent, Pool, Tank, Water, WayIn, WayOut }

pub const last_day = 42
pub const weekly_dollars = 5

// Dad pays once for a scrub, from this day on. It's a payday, so it can't be skipped.
pub const offer_day = 29
pub const offer_dollars = 10

const pinch: Micrograms = 3_000
const plant: Micrograms = 50_000
const starter_per_colony: Micrograms = 250

const most_at_once = 999

pub type Count = Int where 1 <= it <= most_at_once

// Where the sponge is washed, and the part that this takes of the water, the sludge and each
// colony.
pub table Rinse | water: Percent | sludge: Percent | bacteria: Percent {
  tank          | 10             | 75              | 5
  tap           | 0              | 100             | 90
}

pub type Action =
  | feed(pinches: Count)
  | change_water(Percent)
  | buy(Item, Count)
  | use_strip
  | vacuum
  | rinse(Rinse)
  | scrub

pub type Refusal = too_little_food | no_strips | too_dear(dollars: Int)

// What came of an action.
pub type Outcome =
  | fed(eaten: Size, wasted: Size)
  | changed_water(Percent)
  | bought(Item, Count)
  | tested(Water)
  | vacuumed
  | rinsed(Rinse, killed: Micrograms)               // of both colonies together
  | scrubbed(was_paid: Bool, bacteria: Micrograms)  // The bacteria are those that it began with.

// A page of the diary: what the player did, and how things stood on the next morning.
pub data Day {
  outcomes: List<Outcome>,
  bedtime_flow: Flow?,  // none if the day wasn't finished
  water: Water,
  ammonia_eaters: Micrograms,
  nitrite_eaters: Micrograms,
  flow: Flow,
  fish: Size,
  fish_in_trouble: List<Fish>,  // in the order bought
  losses: List<Loss>,
}

pub fn Day.had_slow_night(self) -> Bool { @bedtime_flow is some(flow) and flow.percent < 100 }

pub type Game {
  pub readonly tank: Tank = Tank.new(),
  pub readonly school: List<Fish> = [],
  pub readonly dollars: Int = 20,
  pub readonly pinches: Int = 200,
  pub readonly strips: Int = 4,
  pub readonly diary: List<Day> = [],
  pub readonly today: List<Outcome> = [],
  has_taken_offer: Bool = false,
}
  // Nobody spends what they don't have.
  claim @dollars >= 0 and @pinches >= 0 and @strips >= 0

pub fn Game.new() -> Game { Game {} }

pub fn Game.day(self) -> Int { @diary.size + 1 }
pub fn Game.is_over(self) -> Bool { @day() > last_day }
pub fn Game.is_payday(self) -> Bool { @day() % 7 == 1 and 1 < @day() <= last_day }
pub fn Game.is_offer_open(self) -> Bool { @day() >= offer_day and not @has_taken_offer }
pub fn Game.losses(self) -> List<Loss> { @diary.flat_map(day => day.losses) }

// How many more pinches the fish would eat today.
pub fn Game.appetite(self) -> Int { @school.sum(fish => fish.room()) }

pub fn percent_changed(outcomes: [Outcome]) -> Int {
  outcomes.sum(outcome => match outcome {
    :changed_water(percent) => percent
    :rinsed(rinse, _) => rinse.water
    :scrubbed(_, _) => 100
    else => 0
  })
}

pub fn pinches_fed(outcomes: [Outcome]) -> Int {
  outcomes.sum(outcome => if outcome is :fed(eaten, wasted) { eaten + wasted } else { 0 })
}

pub fn Game.has_frightened_fish(self) -> Bool {
  // One fish that will hide tomorrow is enough for a warning.
  claim result == any fish in @school { fish.percent_changed > 50 }

  @school.any(fish => fish.is_frightened())
}

fn Game.refusal(self, action: Action) -> Refusal? {
  match action {
    :feed(pinches) if pinches > @pinches => :too_little_food
    :use_strip if @strips == 0 => :no_strips
    :buy(item, count) if item.dollars() * count > @dollars => :too_dear(item.dollars() * count)
    else => none
  }
}

pub fn Game.act(edit self, action: Action) -> Outcome {
  // An action is refused just when the player can't pay for it, and then it costs nothing.
  claim fails == match action {
    :feed(pinches) => pinches > old @pinches
    :use_strip => old @strips < 1
    :buy(item, count) => item.dollars() * count > old @dollars
    else => false
  }

  claim if fails { identical(self, old self) }

  // Otherwise it's carried out, and the player pays in full and gets what was paid for.
  claim if succeeds { is_outcome_of(result, action) }
  spec earns_reward = action is :scrub and (old self).day() >= 29 and not old @has_taken_offer
  claim if succeeds {
    @dollars == old @dollars + dollars_gained(action) + (if earns_reward { 10 } else { 0 })
      and @pinches == old @pinches + pinches_gained(action)
      and @strips == old @strips + strips_gained(action)
  }

  // Dad only pays once, and nothing in the shop is free.
  claim @has_taken_offer == (old @has_taken_offer or earns_reward)
  claim if succeeds and action is :buy(_, count) { @dollars <= old @dollars - count }

  // Whatever part of the water an action changes, that part of everything dissolved goes.
  claim if action is :change_water(percent) { @tank.is_diluted_from(old @tank, percent) }
  claim if action is :scrub { @tank.dissolved() == 0 }

  // A change only counts against the fish that are in the tank for it.
  claim every at in 0..@school.size {
    @school[at].percent_changed
      == if at < (old @school).size {
        (old @school)[at].percent_changed + percent_removed(action, :ammonia)
      } else {
        0
      }
  }

  // A scrub always rescues fish that haven't eaten that day, however bad things have got.
  claim if action is :scrub and (old @tank).amount(:meals) == 0 { cycle.is_fresh(@tank) }

  // Nothing that's done by day slows the filter.
  claim @tank.flow().percent >= (old @tank).flow().percent

  // A rinse in tank water never costs more than a twentieth of either colony.
  claim if action is :rinse(:tank) {
    20 * @tank.amount(:ammonia_eaters) >= 19 * (old @tank).amount(:ammonia_eaters)
      and 20 * @tank.amount(:nitrite_eaters) >= 19 * (old @tank).amount(:nitrite_eaters)
  }

  // Each pool gains just what the action puts in, and loses just the part that it takes out.
  claim if succeeds {
    every pool: Pool {
      @tank.amount(pool)
        == (old @tank).amount(pool)
          + added(result, pool)
          - (old @tank).amount(pool) * percent_removed(action, pool) / 100
    }
  }

  // The record names the action as the cause of all that, and nothing else.
  claim if succeeds {
    every way: WayIn {
      @tank.total_in(way) == (old @tank).total_in(way) + brought_in(action, way)
    }
  }

  claim every way: WayOut {
    may_take_out(action, way) or @tank.total_out(way) == (old @tank).total_out(way)
  }

  claim if action is :scrub | :rinse(_) {
    @tank.total_out(:water_change) + @tank.dissolved()
      == (old @tank).total_out(:water_change) + (old @tank).dissolved()
  }

  // It goes on today's page of the diary, and earlier pages stay as they were.
  claim if succeeds { @today == old @today + [result] }
  claim @diary == old @diary

  // The tank's record is only added to, so a checkpoint from before the action can take it back.
  claim @tank.follows(old @tank)

  // A strip reads the water as it is at that moment.
  claim if succeeds and action is :use_strip { result == :tested(old @tank.water()) }

  // A scrub reports whether Dad paid, and the bacteria that were there at that moment.
  claim if succeeds and result is :scrubbed(was_paid, bacteria) {
    was_paid == earns_reward
      and bacteria == (old @tank).amount(:ammonia_eaters) + (old @tank).amount(:nitrite_eaters)
  }

  // A rinse reports the bacteria that it took.
  claim if succeeds and result is :rinsed(_, killed) {
    killed + @tank.amount(:ammonia_eaters) + @tank.amount(:nitrite_eaters)
      == (old @tank).amount(:ammonia_eaters) + (old @tank).amount(:nitrite_eaters)
  }

  // Nothing that's done by day kills a fish, or changes how it looked that morning.
  claim @school.size
    == (old @school).size + if succeeds and action is :buy(:fish(_), count) { count } else { 0 }
  claim every at in 0..(old @school).size { @school[at].looks_like((old @school)[at]) }

  if @refusal(action) is some(refusal) { fail refusal }
  outcome: Outcome = match action {
    :feed(pinches) => @feed(pinches)
    :change_water(percent) => {
      @tank.change_water(percent)
      :changed_water(percent)
    }
    :buy(item, count) => @buy(item, count)
    :use_strip => {
      @strips -= 1
      :tested(@tank.water())
    }
    :vacuum => @vacuum()
    :rinse(rinse) => @rinse(rinse)
    :scrub => @scrub()
  }

  @today.push(outcome)
  disturb(edit @school, percent_changed([outcome]))
  outcome
}

fn Game.feed(edit self, pinches: Count) -> Outcome {
  require pinches <= @pinches

  @pinches -= pinches
  eaten = share_food(edit @school, pinches)
  @tank.add(:feeding, :meals, eaten * pinch)
  @tank.add(:feeding, :muck, (pinches - eaten) * pinch)
  :fed(eaten, pinches - eaten)
}

// Takes out most of the dirt, and the few bacteria that live in it.
fn Game.vacuum(edit self) -> Outcome {
  claim every way: WayOut {
    way is :vacuuming or @tank.total_out(way) == (old @tank).total_out(way)
  }

  @tank.remove_part(:vacuuming, :muck, 75)
  @tank.remove_part(:vacuuming, :algae, 90)
  @tank.remove_part(:vacuuming, :ammonia_eaters, 5)
  @tank.remove_part(:vacuuming, :nitrite_eaters, 5)
  :vacuumed
}

// Washes the sludge out of the sponge, and some or most of the bacteria with it.
fn Game.rinse(edit self, rinse: Rinse) -> Outcome {
  claim every way: WayOut {
    way is :rinsing
      or @tank.total_out(way)
        == (old @tank).total_out(way)
          + if way is :water_change { (old @tank).dissolved() - @tank.dissolved() } else { 0 }
  }

  bacteria = @tank.bacteria()
  @tank.change_water(rinse.water)
  @tank.remove_part(:rinsing, :sludge, rinse.sludge)
  @tank.remove_part(:rinsing, :ammonia_eaters, rinse.bacteria)
  @tank.remove_part(:rinsing, :nitrite_eaters, rinse.bacteria)
  :rinsed(rinse, bacteria - @tank.bacteria())
}

// Leaves the water perfect, and almost nothing alive to keep it so.
fn Game.scrub(edit self) -> Outcome {
  claim every way: WayOut {
    way is :scrubbing
      or @tank.total_out(way)
        == (old @tank).total_out(way)
          + if way is :water_change { (old @tank).dissolved() } else { 0 }
  }

  bacteria = @tank.bacteria()
  @tank.change_water(100)
  @tank.remove_part(:scrubbing, :muck, 100)
  @tank.remove_part(:scrubbing, :sludge, 100)
  @tank.remove_part(:scrubbing, :algae, 100)
  @tank.remove_part(:scrubbing, :ammonia_eaters, 99)
  @tank.remove_part(:scrubbing, :nitrite_eaters, 99)

  was_paid = @is_offer_open()
  if was_paid {
    @has_taken_offer = true
    @dollars += offer_dollars
  }

  :scrubbed(was_paid, bacteria)
}

fn Game.buy(edit self, item: Item, count: Count) -> Outcome {
  require item.dollars() * count <= @dollars
  claim is_stocked(old @tank, @tank, item, count)

  @dollars -= item.dollars() * count
  for done in 0..count {
    invariant @pinches == old @pinches + (if item is :supply(:food) { 200 * done } else { 0 })
    invariant @strips == old @strips + (if item is :supply(:strips) { 4 * done } else { 0 })
    invariant @school.size == (old @school).size + (if item is :fish(_) { done } else { 0 })
    invariant is_stocked(old @tank, @tank, item, done)

    @bring_home(item)
  }

  :bought(item, count)
}

fn Game.times_bought(self, species: Species) -> Size {
  @school.count(fish => fish.species == species) + @losses().count(loss => loss.species == species)
}

fn Game.bring_home(edit self, item: Item) {
  claim is_stocked(old @tank, @tank, item, 1)

  match item {
    :fish(species) => {
      @school.push(Fish.new(shop.name_for(species, @times_bought(species)), species))
      @tank.add(:new_fish, :fish, species.body)
    }
    :supply(:plant) => @tank.add(:new_plants, :plants, plant)
    :supply(:starter) => {
      @tank.add(:starter, :ammonia_eaters, starter_per_colony)
      @tank.add(:starter, :nitrite_eaters, starter_per_colony)
    }
    :supply(:strips) => @strips += shop.strips_per_pack
    :supply(:food) => @pinches += shop.pinches_per_tub
  }
}

// Today's page of the diary, as things stand.
fn Game.page(self, bedtime_flow: Flow?, take losses: List<Loss>) -> Day {
  Day {
    outcomes: @today,
    bedtime_flow,
    water: @tank.water(),
    ammonia_eaters: @tank.amount(:ammonia_eaters),
    nitrite_eaters: @tank.amount(:nitrite_eaters),
    flow: @tank.flow(),
    fish: @school.size,
    fish_in_trouble: @school.filter(fish => fish.is_in_trouble()),
    losses,
  }
}

// The diary, with a last page for a day that was begun and not finished.
pub fn Game.history(self) -> List<Day> {
  claim result.size == @diary.size + if @today.is_empty() { 0 } else { 1 }
  claim result[..@diary.size] == @diary
  claim if result.get(@diary.size) is some(page) {
    page.shows(self)
      and page.outcomes == @today
      and page.bedtime_flow is none
      and page.losses.is_empty()
  }

  if @today.is_empty() { @diary } else { @diary + [@page(none, [])] }
}

fn net_out(edit tank: Tank, losses: [Loss]) {
  claim is_netted(old tank, tank, losses)

  for at, loss in losses {
    invariant is_netted(old tank, tank, losses[..at])

    tank.remove(:dead_fish, :fish, loss.species.body)
  }
}

// Returns the fish that died in the night.
fn Game.end_day(edit self) -> List<Loss> {
  // Every fish that's gone is reported, and gave warning on the day that has just ended.
  claim @school.size + result.size == (old @school).size
  claim every loss in result {
    any fish in old @school { fish.gave_warning(loss) }
  }

  claim every fish in old @school { fish.is_accounted_for(@school, result) }

  // The rest show distress just if this morning's water is bad for them, and hide just if they saw
  // more than half of the water changed.
  claim every fish in @school { fish.shows(@tank.water()) and fish.woke_from(old @school) }
  claim if (old @school).any(fish => fish.percent_changed > 50) {
    not result.is_empty() or @school.any(fish => fish.is_hiding)
  }

  // A night that ends with clean water poisons nobody.
  claim if is_clean(@tank.water()) { result.all(loss => loss.death is :starved) }

  // One turn is enough to get such a night, since each day begins with nothing left to digest.
  claim if cycle.is_fresh(old @tank) { result.all(loss => loss.death is :starved) }
  claim @tank.amount(:meals) == 0

  // The bacteria grow slowly, and only on what they eat.
  claim cycle.grew_on_food(old @tank, @tank)

  // The flow at bedtime is the part of each colony that feeds, and only then does the sponge clog.
  claim cycle.fed_at((old @tank).flow().percent, old @tank, @tank)
  claim cycle.trapped_muck(old @tank, @tank)

  // By night, only a trace of bacteria comes in, and only gas and the dead go out.
  claim every way: WayIn {
    @tank.total_in(way) == (old @tank).total_in(way) + if way is :dust { 8 } else { 0 }
  }

  claim every way: WayOut {
    way is :gas | :dead_fish or @tank.total_out(way) == (old @tank).total_out(way)
  }

  claim @tank.total_out(:dead_fish)
    == (old @tank).total_out(:dead_fish) + result.sum(loss => loss.species.body)

  // The diary gains one page, with all that was done that day and how things stand after the night.
  claim @diary.size == (old @diary).size + 1 and @diary[..(old @diary).size] == old @diary
  claim @diary.last() is some(page)
    and page.shows(self)
    and page.outcomes == old @today
    and page.bedtime_flow == (old @tank).flow()
    and page.losses == result
  claim @today.is_empty()

  // A night costs nothing, and only brings money before days 8, 15, 22, 29 and 36.
  claim @dollars == old @dollars + if @day() is 8 | 15 | 22 | 29 | 36 { 5 } else { 0 }
  claim @pinches == old @pinches and @strips == old @strips
  claim @has_taken_offer == old @has_taken_offer

  bedtime_flow = @tank.flow()
  cycle.pass_night(edit @tank)
  losses = sleep_all(edit @school, @tank.water())
  net_out(edit @tank, losses)

  @diary.push(@page(bedtime_flow, losses))
  @today.clear()
  if @is_payday() { @dollars += weekly_dollars }
  losses
}

// Whether the morning brings something that the player has to see.
fn Game.has_news(self) -> Bool {
  // The claims on pass_days call this too, so its reasons are written out here.
  claim result
    == (@day() is 8 | 15 | 22 | 29 | 36 or @day() > 42 or any fish in @school {
      fish.health is :distressed(_) | :dying(_) or fish.belly() is :starving or fish.is_hiding
    })

  @is_over() or @is_payday() or @school.any(fish => fish.is_in_trouble() or fish.is_hiding)
}

// A day's ration can be more than one action gives.
fn Game.give_ration(edit self, ration: Size) {
  require ration <= @pinches
  claim @pinches == old @pinches - ration and @day() == (old self).day()
  claim @tank.amount(:sludge) == (old @tank).amount(:sludge)
  claim @school.size == (old @school).size
  claim every at in 0..@school.size { @school[at].looks_like((old @school)[at]) }

  var left = ration
  while Count.of(min(left, most_at_once)) is some(helping) {
    invariant @pinches - left == old @pinches - ration and @day() == (old self).day()

    _ = @act(:feed(helping)) catch _ { panic("there's enough food for the whole ration") }
    left -= helping
  }
}

// Ends today, and goes on for up to `days` in all, feeding as much each day as was fed today.
// It stops early on a morning with news, or with a slower filter. If a fish hid today, today's
// feeding is no guide to what they need, so just one night passes. Returns the fish that died.
pub fn Game.pass_days(edit self, days: Count) -> List<Loss> {
  // However many days are skipped, a fish only dies if it gave warning before they began.
  claim @school.size + result.size == (old @school).size
  claim every loss in result {
    any fish in old @school { fish.gave_warning(loss) }
  }

  // The fish show distress just if this morning's water is bad for them.
  claim every fish in @school { fish.shows(@tank.water()) }

  // With fresh water, clean gravel and no food, the water kills no fish.
  claim if cycle.is_fresh(old @tank) { result.all(loss => loss.death is :starved) }
  claim @tank.amount(:meals) == 0

  // After a fright, the player sees the very next morning. No day is skipped while a fish hides.
  claim if (old @school).any(fish => fish.percent_changed > 50) { @day() == (old self).day() + 1 }
  claim before Game.give_ration(skipped, _) {
    every fish in skipped.school { not fish.is_hiding }
  }

  // A ration that was given while a fish hid is never repeated.
  claim if (old @school).any(fish => fish.is_hiding) {
    @day() == (old self).day() + 1 and @pinches == old @pinches
  }

  // However many days are skipped, every night begins with the flow that there was when they began.
  claim before Game.end_day(bedtime) { bedtime.tank.flow() == (old @tank).flow() }

  // Each skipped day gets today's ration, and days are only cut short for a reason.
  spec fed = pinches_fed(old @today)
  claim 1 <= @day() - (old self).day() <= days
  claim @pinches == old @pinches - fed * (@day() - (old self).day() - 1)
  claim @day() == (old self).day() + days
    or not result.is_empty()
    or @has_news()
    or (old @school).any(fish => fish.is_hiding)
    or fed > @pinches
    or @tank.flow().percent < (old @tank).flow().percent

  if @school.any(fish => fish.is_hiding) { return @end_day() }

  ration = pinches_fed(@today)
  flow = @tank.flow()
  var losses = @end_day()
  for passed in 1..days {
    invariant @day() == (old self).day() + passed

    // Any deaths were on the first night.
    invariant every loss in losses {
      any fish in old @school { fish.gave_warning(loss) }
    }

    if not losses.is_empty() or @has_news() or ration > @pinches { break }
    if @tank.flow().percent < flow.percent { break }
    @give_ration(ration)

    // Nobody is in trouble, so nobody can die tonight.
    prove every fish in @school { not fish.is_in_trouble() }
    losses = @end_day()
  }

  losses
}

// The diary's next pages, if the fish got all that they would eat each day, and no other care.
// The food doesn't come out of the player's tub, so it can't run out.
pub fn Game.forecast(self, nights: Size) -> List<Day> {
  var future = copy self
  for _ in 0..nights {
    ration = Size(future.appetite())
    future.pinches += ration
    future.give_ration(ration)
    _ = future.end_day()
  }

  future.diary[@diary.size..]
}
