// The state of a game. What changes it is in the parts, in game/.
part game/actions, game/checkpoint, game/diary, game/effects
part game/forecast, game/night, game/skipping

import ./calendar { last_day, offer_day, offer_dollars, weekly_dollars }
import ./cycle
import ./fish { Fish, Loss, Species, disturb, is_clean, share_food, sleep_all }
import ./shop { Item }
import ./tank { Flow, Mark, Micrograms, Percent, Pool, Tank, Water, WayIn, WayOut }

pub type Game {
  pub readonly tank: Tank = Tank.new(),
  pub readonly school: List<Fish> = [],
  pub readonly dollars: Int = 20,
  pub readonly pinches: Int = 200,
  pub readonly strips: Int = 4,
  pub readonly diary: List<Day> = [],
  pub readonly today: List<Outcome> = [],
  has_taken_offer: Bool = false,
}
  // Nobody spends what they don't have.
  claim @dollars >= 0 and @pinches >= 0 and @strips >= 0

pub fn Game.new() -> Game { Game {} }

pub fn Game.day(self) -> Int { @diary.size + 1 }
pub fn Game.is_over(self) -> Bool { @day() > last_day }
pub fn Game.is_payday(self) -> Bool { calendar.is_payday(@day()) }
pub fn Game.is_offer_open(self) -> Bool { @day() >= offer_day and not @has_taken_offer }
pub fn Game.losses(self) -> List<Loss> { @diary.flat_map(day => day.losses) }

// How many more pinches the fish would eat today.
pub fn Game.appetite(self) -> Int { @school.sum(fish => fish.room()) }

pub fn Game.has_frightened_fish(self) -> Bool {
  // One fish that will hide tomorrow is enough for a warning.
  claim result == any fish in @school { fish.percent_changed > 50 }

  @school.any(fish => fish.is_frightened())
}
