// The state of a game, what the player can do in a day, and what the night brings.
part game/actions, game/checkpoint, game/effects

import ./cycle
import ./fish { Fish, Loss, Species, disturb, is_clean, share_food, sleep_all }
import ./shop { Item }
import ./tank { Flow, Mark, Micrograms, Percent, Pool, Tank, Water, WayIn, WayOut }

pub const last_day = 42
pub const weekly_dollars = 5

// Dad pays once for a scrub, from this day on. It's a payday, so it can't be skipped.
pub const offer_day = 29
pub const offer_dollars = 10

// A page of the diary: what the player did, and how things stood on the next morning.
pub data Day {
  outcomes: List<Outcome>,
  bedtime_flow: Flow?,  // none if the day wasn't finished
  water: Water,
  ammonia_eaters: Micrograms,
  nitrite_eaters: Micrograms,
  flow: Flow,
  fish: Size,
  fish_in_trouble: List<Fish>,  // in the order bought
  losses: List<Loss>,
}

pub fn Day.had_slow_night(self) -> Bool { @bedtime_flow is some(flow) and flow.percent < 100 }

pub type Game {
  pub readonly tank: Tank = Tank.new(),
  pub readonly school: List<Fish> = [],
  pub readonly dollars: Int = 20,
  pub readonly pinches: Int = 200,
  pub readonly strips: Int = 4,
  pub readonly diary: List<Day> = [],
  pub readonly today: List<Outcome> = [],
  has_taken_offer: Bool = false,
}
  // Nobody spends what they don't have.
  claim @dollars >= 0 and @pinches >= 0 and @strips >= 0

pub fn Game.new() -> Game { Game {} }

pub fn Game.day(self) -> Int { @diary.size + 1 }
pub fn Game.is_over(self) -> Bool { @day() > last_day }
pub fn Game.is_payday(self) -> Bool { @day() % 7 == 1 and 1 < @day() <= last_day }
pub fn Game.is_offer_open(self) -> Bool { @day() >= offer_day and not @has_taken_offer }
pub fn Game.losses(self) -> List<Loss> { @diary.flat_map(day => day.losses) }

// How many more pinches the fish would eat today.
pub fn Game.appetite(self) -> Int { @school.sum(fish => fish.room()) }

pub fn Game.has_frightened_fish(self) -> Bool {
  // One fish that will hide tomorrow is enough for a warning.
  claim result == any fish in @school { fish.percent_changed > 50 }

  @school.any(fish => fish.is_frightened())
}

// Today's page of the diary, as things stand.
fn Game.page(self, bedtime_flow: Flow?, take losses: List<Loss>) -> Day {
  Day {
    outcomes: @today,
    bedtime_flow,
    water: @tank.water(),
    ammonia_eaters: @tank.amount(:ammonia_eaters),
    nitrite_eaters: @tank.amount(:nitrite_eaters),
    flow: @tank.flow(),
    fish: @school.size,
    fish_in_trouble: @school.filter(fish => fish.is_in_trouble()),
    losses,
  }
}

// The diary, with a last page for a day that was begun and not finished.
pub fn Game.history(self) -> List<Day> {
  claim result.size == @diary.size + if @today.is_empty() { 0 } else { 1 }
  claim result[..@diary.size] == @diary
  claim if result.get(@diary.size) is some(page) {
    page.shows(self)
      and page.outcomes == @today
      and page.bedtime_flow is none
      and page.losses.is_empty()
  }

  if @today.is_empty() { @diary } else { @diary + [@page(none, [])] }
}

fn net_out(edit tank: Tank, losses: [Loss]) {
  claim is_netted(old tank, tank, losses)

  for at, loss in losses {
    invariant is_netted(old tank, tank, losses[..at])

    tank.remove(:dead_fish, :fish, loss.species.body)
  }
}

// Returns the fish that died in the night.
fn Game.end_day(edit self) -> List<Loss> {
  // Every fish that's gone is reported, and gave warning on the day that has just ended.
  claim @school.size + result.size == (old @school).size
  claim every loss in result {
    any fish in old @school { fish.gave_warning(loss) }
  }

  claim every fish in old @school { fish.is_accounted_for(@school, result) }

  // The rest show distress just if this morning's water is bad for them, and hide just if they saw
  // more than half of the water changed.
  claim every fish in @school { fish.shows(@tank.water()) and fish.woke_from(old @school) }
  claim if (old @school).any(fish => fish.percent_changed > 50) {
    not result.is_empty() or @school.any(fish => fish.is_hiding)
  }

  // A night that ends with clean water poisons nobody.
  claim if is_clean(@tank.water()) { result.all(loss => loss.death is :starved) }

  // One turn is enough to get such a night, since each day begins with nothing left to digest.
  claim if cycle.is_fresh(old @tank) { result.all(loss => loss.death is :starved) }
  claim @tank.amount(:meals) == 0

  // The bacteria grow slowly, and only on what they eat.
  claim cycle.grew_on_food(old @tank, @tank)

  // The flow at bedtime is the part of each colony that feeds, and only then does the sponge clog.
  claim cycle.fed_at((old @tank).flow().percent, old @tank, @tank)
  claim cycle.trapped_muck(old @tank, @tank)

  // By night, only a trace of bacteria comes in, and only gas and the dead go out.
  claim every way: WayIn {
    @tank.total_in(way) == (old @tank).total_in(way) + if way is :dust { 8 } else { 0 }
  }

  claim every way: WayOut {
    way is :gas | :dead_fish or @tank.total_out(way) == (old @tank).total_out(way)
  }

  claim @tank.total_out(:dead_fish)
    == (old @tank).total_out(:dead_fish) + result.sum(loss => loss.species.body)

  // The diary gains one page, with all that was done that day and how things stand after the night.
  claim @diary.size == (old @diary).size + 1 and @diary[..(old @diary).size] == old @diary
  claim @diary.last() is some(page)
    and page.shows(self)
    and page.outcomes == old @today
    and page.bedtime_flow == (old @tank).flow()
    and page.losses == result
  claim @today.is_empty()

  // A night costs nothing, and only brings money before days 8, 15, 22, 29 and 36.
  claim @dollars == old @dollars + if @day() is 8 | 15 | 22 | 29 | 36 { 5 } else { 0 }
  claim @pinches == old @pinches and @strips == old @strips
  claim @has_taken_offer == old @has_taken_offer

  bedtime_flow = @tank.flow()
  cycle.pass_night(edit @tank)
  losses = sleep_all(edit @school, @tank.water())
  net_out(edit @tank, losses)

  @diary.push(@page(bedtime_flow, losses))
  @today.clear()
  if @is_payday() { @dollars += weekly_dollars }
  losses
}

// Whether the morning brings something that the player has to see.
fn Game.has_news(self) -> Bool {
  // The claims on pass_days call this too, so its reasons are written out here.
  claim result
    == (@day() is 8 | 15 | 22 | 29 | 36 or @day() > 42 or any fish in @school {
      fish.health is :distressed(_) | :dying(_) or fish.belly() is :starving or fish.is_hiding
    })

  @is_over() or @is_payday() or @school.any(fish => fish.is_in_trouble() or fish.is_hiding)
}

// A day's ration can be more than one action gives.
fn Game.give_ration(edit self, ration: Size) {
  require ration <= @pinches
  claim @pinches == old @pinches - ration and @day() == (old self).day()
  claim @tank.amount(:sludge) == (old @tank).amount(:sludge)
  claim @school.size == (old @school).size
  claim every at in 0..@school.size { @school[at].looks_like((old @school)[at]) }

  var left = ration
  while Count.of(min(left, most_at_once)) is some(helping) {
    invariant @pinches - left == old @pinches - ration and @day() == (old self).day()

    _ = @act(:feed(helping)) catch _ { panic("there's enough food for the whole ration") }
    left -= helping
  }
}

// Ends today, and goes on for up to `days` in all, feeding as much each day as was fed today.
// It stops early on a morning with news, or with a slower filter. If a fish hid today, today's
// feeding is no guide to what they need, so just one night passes. Returns the fish that died.
pub fn Game.pass_days(edit self, days: Count) -> List<Loss> {
  // However many days are skipped, a fish only dies if it gave warning before they began.
  claim @school.size + result.size == (old @school).size
  claim every loss in result {
    any fish in old @school { fish.gave_warning(loss) }
  }

  // The fish show distress just if this morning's water is bad for them.
  claim every fish in @school { fish.shows(@tank.water()) }

  // With fresh water, clean gravel and no food, the water kills no fish.
  claim if cycle.is_fresh(old @tank) { result.all(loss => loss.death is :starved) }
  claim @tank.amount(:meals) == 0

  // After a fright, the player sees the very next morning. No day is skipped while a fish hides.
  claim if (old @school).any(fish => fish.percent_changed > 50) { @day() == (old self).day() + 1 }
  claim before Game.give_ration(skipped, _) {
    every fish in skipped.school { not fish.is_hiding }
  }

  // A ration that was given while a fish hid is never repeated.
  claim if (old @school).any(fish => fish.is_hiding) {
    @day() == (old self).day() + 1 and @pinches == old @pinches
  }

  // However many days are skipped, every night begins with the flow that there was when they began.
  claim before Game.end_day(bedtime) { bedtime.tank.flow() == (old @tank).flow() }

  // Each skipped day gets today's ration, and days are only cut short for a reason.
  spec fed = pinches_fed(old @today)
  claim 1 <= @day() - (old self).day() <= days
  claim @pinches == old @pinches - fed * (@day() - (old self).day() - 1)
  claim @day() == (old self).day() + days
    or not result.is_empty()
    or @has_news()
    or (old @school).any(fish => fish.is_hiding)
    or fed > @pinches
    or @tank.flow().percent < (old @tank).flow().percent

  if @school.any(fish => fish.is_hiding) { return @end_day() }

  ration = pinches_fed(@today)
  flow = @tank.flow()
  var losses = @end_day()
  for passed in 1..days {
    invariant @day() == (old self).day() + passed

    // Any deaths were on the first night.
    invariant every loss in losses {
      any fish in old @school { fish.gave_warning(loss) }
    }

    if not losses.is_empty() or @has_news() or ration > @pinches { break }
    if @tank.flow().percent < flow.percent { break }
    @give_ration(ration)

    // Nobody is in trouble, so nobody can die tonight.
    prove every fish in @school { not fish.is_in_trouble() }
    losses = @end_day()
  }

  losses
}

// The diary's next pages, if the fish got all that they would eat each day, and no other care.
// The food doesn't come out of the player's tub, so it can't run out.
pub fn Game.forecast(self, nights: Size) -> List<Day> {
  var future = copy self
  for _ in 0..nights {
    ration = Size(future.appetite())
    future.pinches += ration
    future.give_ration(ration)
    _ = future.end_day()
  }

  future.diary[@diary.size..]
}
