// The invented fish: how they eat, what bad water does to them, and how they show it.
import ./tank { Level, Micrograms, Water }

// `appetite` is in pinches a day. `hardiness` is a percentage of what an average fish can stand.
pub table Species | dollars: Int | appetite: Int | hardiness: Int | body: Micrograms {
  glimmerpip      | 2            | 1             | 300            | 10_000
  mudwhisker      | 3            | 2             | 160            | 30_000
  emberfin        | 4            | 2             | 100            | 30_000
  moonveil        | 12           | 4             | 50             | 70_000
}

// An average fish is distressed when a poison reaches its `limit`.
pub table Poison | limit: Level {
  ammonia        | 500
  nitrite        | 400
  nitrate        | 20_000
}

// The lowest level that distresses any species.
pub fn Poison.delicate_limit(self) -> Level {
  hardiness = Species.all.map(species => species.hardiness).min() else panic("there are species")
  @limit * hardiness / 100
}

// How a fish looks in the morning. It looks the same all day, whatever is done to the water.
pub type Health = well | mending | distressed(Poison) | dying(Poison)
pub type Belly = fed | hungry | starving
pub type Death = poisoned(Poison) | starved

// A night at a fish's limit adds 100 to its strain, and one at twice its limit adds 200.
const dying_strain = 600
const deadly_strain = 900
const nightly_healing = 150

// A day without food adds 100 to a fish's hunger, and a full meal takes 50 away.
const hungry_hunger = 200
const starving_hunger = 600
const deadly_hunger = 1_000

// Changing more of the water than this in one day frightens the fish.
pub const gentle_percent = 50

pub type Fish {
  pub readonly name: Text,
  pub readonly species: Species,
  pub readonly nights: Size = 0,  // spent in the tank
  pub readonly health: Health = :well,
  pub readonly is_hiding: Bool = false,
  pub readonly percent_changed: Size = 0,  // of the water today, while it was in the tank
  strain: Size = 0,
  hunger: Size = 0,
  eaten: Size = 0,  // pinches today
}

pub fn Fish.new(take name: Text, species: Species) -> Fish { Fish { name, species } }

fn Poison.level(self, water: Water) -> Level {
  match self {
    :ammonia => water.ammonia
    :nitrite => water.nitrite
    :nitrate => water.nitrate
  }
}

// The poison's level, as a percentage of the species' limit.
fn Species.dose(self, poison: Poison, water: Water) -> Size {
  10_000 * poison.level(water) / (poison.limit * @hardiness)
}

// The poison that hurts this species most, or none if it can live in this water.
pub fn Species.worst_poison(self, water: Water) -> Poison? {
  var worst = Poison.ammonia
  if @dose(:nitrite, water) > @dose(worst, water) { worst = :nitrite }
  if @dose(:nitrate, water) > @dose(worst, water) { worst = :nitrate }
  if @dose(worst, water) >= 100 { worst } else { none }
}

pub fn Fish.belly(self) -> Belly {
  if @hunger >= starving_hunger {
    :starving
  } else if @hunger >= hungry_hunger {
    :hungry
  } else {
    :fed
  }
}

pub fn Fish.is_in_distress(self) -> Bool { @health is :distressed(_) | :dying(_) }
pub fn Fish.is_in_trouble(self) -> Bool { @is_in_distress() or @belly() is :starving }

pub spec fn Fish.looks_like(self, other: Fish) -> Bool {
  @name == other.name
    and @health == other.health
    and @belly() == other.belly()
    and @is_hiding == other.is_hiding
}

pub fn Fish.is_frightened(self) -> Bool { @percent_changed > gentle_percent }

// The fish live through a change of this much of the water.
pub fn disturb(edit school: [Fish], percent: Size) {
  for edit fish in school { fish.percent_changed += percent }
}

// How many more pinches it would eat today.
pub fn Fish.room(self) -> Int {
  if @is_hiding { 0 } else { @species.appetite - @eaten }
}

// No fish got a pinch while a hungrier one had room for it, or an equally hungry one that had eaten
// less.
spec fn is_shared_fairly(before: [Fish], after: [Fish]) -> Bool {
  every fed in 0..after.size {
    every other in 0..after.size {
      if after[fed].eaten > before[fed].eaten and after[other].room() > 0 {
        after[fed].hunger > after[other].hunger
          or (after[fed].hunger == after[other].hunger
            and after[fed].eaten <= after[other].eaten + 1)
      }
    }
  }
}

// Shares pinches out one at a time, to the hungriest first. Returns how many were eaten.
pub fn share_food(edit school: [Fish], pinches: Size) -> Size {
  claim result <= pinches
  claim is_shared_fairly(old school, school)

  // The fish really get what's said to be eaten, and food is only left when none has room for it.
  claim school.sum(fish => fish.eaten) == (old school).sum(fish => fish.eaten) + result
  claim result == pinches or school.all(fish => fish.room() <= 0)

  for served in 0..pinches {
    invariant is_shared_fairly(old school, school)
    invariant school.sum(fish => fish.eaten) == (old school).sum(fish => fish.eaten) + served

    at = school.find_max_by(fish => (fish.room() > 0, fish.hunger, -fish.eaten)) else return served
    if school[at].room() <= 0 { return served }
    school[at].eaten += 1
  }

  pinches
}

pub spec fn is_clean(water: Water) -> Bool {
  water.ammonia < 250 and water.nitrite < 200 and water.nitrate < 10_000
}

// The poison is at or over what the species can stand.
spec fn Species.is_hurt_by(self, poison: Poison, water: Water) -> Bool {
  match poison {
    :ammonia => water.ammonia >= 5 * @hardiness
    :nitrite => water.nitrite >= 4 * @hardiness
    :nitrate => water.nitrate >= 200 * @hardiness
  }
}

// The fish looks ill just if the water is bad for it, and its symptoms are those of a real cause.
pub spec fn Fish.shows(self, water: Water) -> Bool {
  match @health {
    :distressed(poison) | :dying(poison) => @species.is_hurt_by(poison, water)
    :well | :mending => every poison: Poison { not @species.is_hurt_by(poison, water) }
  }
}

// Returns what killed the fish, if it doesn't live through the night. A fish that's had a fright
// hides all the next day.
pub fn Fish.sleep(edit self, water: Water) -> Death? {
  // Water only kills a fish that looked as if it was dying all through the day before.
  claim if result is some(:poisoned(_)) { old @health is :dying(_) }
  claim if result is some(:starved) { (old self).belly() is :starving }

  // However ill a fish is, it isn't killed by clean water.
  claim if is_clean(water) { result is not some(:poisoned(_)) }
  claim if result is some(:poisoned(poison)) { @species.is_hurt_by(poison, water) }

  // Bad water never goes unseen.
  claim if result is none { @shows(water) }

  was_dying = @health is :dying(_)
  was_starving = @belly() is :starving
  @nights += 1
  @is_hiding = @is_frightened()
  @percent_changed = 0
  @hunger = max(@hunger + 100 - 150 * @eaten / @species.appetite, 0)
  @eaten = 0

  if @species.worst_poison(water) is some(poison) {
    @strain += @species.dose(poison, water)
    if was_dying and @strain >= deadly_strain { return :poisoned(poison) }
    @strain = min(@strain, deadly_strain)
    @health = if @strain >= dying_strain { :dying(poison) } else { :distressed(poison) }
  } else {
    @strain = max(@strain - nightly_healing, 0)
    @health = if @strain > 0 { :mending } else { :well }
  }

  if was_starving and @hunger >= deadly_hunger { :starved } else { none }
}

pub data Loss { name: Text, species: Species, death: Death }

// The fish is the one that was lost, and it showed what was about to kill it.
pub spec fn Fish.gave_warning(self, loss: Loss) -> Bool {
  @name == loss.name and match loss.death {
    :poisoned(_) => @health is :dying(_)
    :starved => @belly() is :starving
  }
}

pub spec fn Fish.is_accounted_for(self, school: [Fish], losses: [Loss]) -> Bool {
  (any fish in school { fish.name == @name and fish.species == @species })
    or any loss in losses { loss.name == @name and loss.species == @species }
}

// The fish begins a new day, and hides just if it saw more than half of the water changed
// yesterday.
pub spec fn Fish.woke_from(self, yesterday: [Fish]) -> Bool {
  @percent_changed == 0 and any fish in yesterday {
    fish.name == @name and @is_hiding == (fish.percent_changed > 50)
  }
}

// Takes out the fish that die in the night, and returns them.
pub fn sleep_all(edit school: List<Fish>, water: Water) -> List<Loss> {
  claim school.size + result.size == (old school).size
  claim if is_clean(water) { result.all(loss => loss.death is :starved) }
  claim every loss in result {
    any fish in old school { fish.gave_warning(loss) }
  }

  // Each fish is still there or is reported, and those that are left show what the night was like.
  claim every fish in old school { fish.is_accounted_for(school, result) }
  claim every fish in school { fish.shows(water) and fish.woke_from(old school) }

  // A fright always shows in the morning, unless a death does.
  claim if (old school).any(fish => fish.percent_changed > 50) {
    not result.is_empty() or school.any(fish => fish.is_hiding)
  }

  var losses = List<Loss>()
  sleepers = replace(edit school, [])
  for sleeper in sleepers {
    var fish = copy sleeper
    match fish.sleep(water) {
      some(death) => losses.push(Loss { name: fish.name, species: fish.species, death })
      none => school.push(fish)
    }
  }

  losses
}
