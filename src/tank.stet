// Where the tank's nitrogen is, and the record of how it came and went. Other modules can only
// shift nitrogen between pools, or take it across the tank's edge by a recorded route.

const litres = 40

// An amount of nitrogen.
pub type Micrograms = Int where it >= 0

// Micrograms of nitrogen in a litre of water.
pub type Level = Int where it >= 0

pub type Percent = Int where 0 <= it <= 100

pub table Pool   | label: Str = name {
  ammonia
  nitrite
  nitrate
  ammonia_eaters | "ammonia eaters"
  nitrite_eaters | "nitrite eaters"
  fish
  meals          | "undigested food"
  muck
  sludge
  algae
  plants
}

// A tank keeps an amount for each pool, in the table's order.
const pool_count = Pool.all.size

pub table WayIn | label: Str {
  feeding       | "food"
  new_fish      | "new fish"
  new_plants    | "new plants"
  starter       | "starter bacteria"
  dust          | "bacteria from the air"
}

pub table WayOut | label: Str {
  water_change   | "water changes"
  vacuuming      | "vacuuming"
  rinsing        | "rinsing"
  scrubbing      | "scrubbing"
  dead_fish      | "dead fish"
  gas            | "gas from the gravel"
}

// How well water gets through the filter, and the sludge that it takes to slow it that much.
pub table Flow | percent: Percent | sludge: Micrograms {
  full         | 100              | 0
  slow         | 50               | 20_000
  trickle      | 10               | 40_000
}

pub type Entry = entered(WayIn, Micrograms) | left(WayOut, Micrograms)

// What the fish feel, and what a test strip measures.
pub data Water { ammonia: Level = 0, nitrite: Level = 0, nitrate: Level = 0 }

spec fn gain(entry: Entry) -> Int {
  match entry {
    :entered(_, amount) => amount
    :left(_, amount) => -amount
  }
}

pub type Tank { pub readonly pools: [Micrograms; pool_count], pub readonly record: List<Entry> }
  // The tank holds exactly what the record says came in, less what it says went out.
  claim @pools.sum() == @record.sum(entry => gain(entry))
  // The record is only ever added to, unless the whole tank goes back to how it was.
  claim every method except [rewind] {
    @record.size >= (old @record).size and @record[..(old @record).size] == old @record
  }

pub fn Tank.new() -> Tank { Tank { pools: [0; pool_count], record: [] } }

pub fn Tank.amount(self, pool: Pool) -> Micrograms { @pools[Int(pool)] }

pub fn Tank.bacteria(self) -> Micrograms { @amount(:ammonia_eaters) + @amount(:nitrite_eaters) }

pub fn Tank.flow(self) -> Flow {
  // The claims about nights and skipped days call this too, so its limits are written out here.
  claim (result.percent == 100) == (@amount(:sludge) < 20_000)
  claim (result.percent == 50) == (20_000 <= @amount(:sludge) < 40_000)
  claim (result.percent == 10) == (@amount(:sludge) >= 40_000)

  if @amount(:sludge) >= Flow.trickle.sludge {
    :trickle
  } else if @amount(:sludge) >= Flow.slow.sludge {
    :slow
  } else {
    :full
  }
}

pub spec fn Tank.dissolved(self) -> Int {
  @amount(:ammonia) + @amount(:nitrite) + @amount(:nitrate)
}

// All that the record says has come in, or gone out, by one way.
pub spec fn Tank.total_in(self, way: WayIn) -> Int {
  @record.sum(entry => if entry is :entered(by, amount) and by == way { amount } else { 0 })
}

pub spec fn Tank.total_out(self, way: WayOut) -> Int {
  @record.sum(entry => if entry is :left(by, amount) and by == way { amount } else { 0 })
}

pub fn Tank.water(self) -> Water {
  // Each level is its own substance, spread through 40 litres, to within a microgram a litre.
  claim 0 <= @amount(:ammonia) - 40 * result.ammonia < 40
  claim 0 <= @amount(:nitrite) - 40 * result.nitrite < 40
  claim 0 <= @amount(:nitrate) - 40 * result.nitrate < 40

  Water {
    ammonia: @amount(:ammonia) / litres,
    nitrite: @amount(:nitrite) / litres,
    nitrate: @amount(:nitrate) / litres,
  }
}

pub fn Tank.add(edit self, way: WayIn, pool: Pool, amount: Micrograms) {
  claim @record == old @record + [Entry.entered(way, amount)]

  @pools[Int(pool)] += amount
  @record.push(:entered(way, amount))
}

pub fn Tank.remove(edit self, way: WayOut, pool: Pool, amount: Micrograms) {
  require amount <= @amount(pool)
  claim @record == old @record + [Entry.left(way, amount)]

  @pools[Int(pool)] -= amount
  @record.push(:left(way, amount))
}

pub fn Tank.shift(edit self, from: Pool, to: Pool, amount: Micrograms) {
  require amount <= @amount(from)

  @pools[Int(from)] -= amount
  @pools[Int(to)] += amount
}

// Rounds down to a whole microgram.
pub fn Tank.part(self, pool: Pool, percent: Percent) -> Micrograms { @amount(pool) * percent / 100 }

pub fn Tank.remove_part(edit self, way: WayOut, pool: Pool, percent: Percent) {
  @remove(way, pool, @part(pool, percent))
}

// The same part of everything dissolved has gone, to within a microgram, and nothing else has.
pub spec fn Tank.is_diluted_from(self, before: Tank, percent: Int) -> Bool {
  every pool: Pool {
    if pool is :ammonia | :nitrite | :nitrate {
      0 <= percent * before.amount(pool) - 100 * (before.amount(pool) - @amount(pool)) < 100
    } else {
      @amount(pool) == before.amount(pool)
    }
  }
}

// Tap water holds no nitrogen, so refilling adds none.
pub fn Tank.change_water(edit self, percent: Percent) {
  claim @is_diluted_from(old self, percent)
  claim every way: WayOut {
    way is :water_change or @total_out(way) == (old self).total_out(way)
  }

  claim @total_out(:water_change) + @dissolved()
    == (old self).total_out(:water_change) + (old self).dissolved()

  @remove_part(:water_change, :ammonia, percent)
  @remove_part(:water_change, :nitrite, percent)
  @remove_part(:water_change, :nitrate, percent)
}

// Enough to put a tank back as it was. The record can be very long, so only its size is kept.
pub type Mark { pools: [Micrograms; pool_count], entries: Size }

pub fn Tank.mark(self) -> Mark { Mark { pools: @pools, entries: @record.size } }

// The record begins with all of the earlier tank's.
pub spec fn Tank.follows(self, earlier: Tank) -> Bool {
  @record.size >= earlier.record.size and @record[..earlier.record.size] == earlier.record
}

pub fn Tank.rewind(edit self, mark: Mark, earlier: ProofOnly<Tank>) {
  proved require mark == earlier.mark() and @follows(earlier)
  claim identical(self, earlier)

  @pools = mark.pools
  @record.truncate(mark.entries)
}
