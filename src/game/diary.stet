// The diary has a page for each day. The chart, the lessons and the stars are read from it.
part of game

// A page of the diary: what the player did, and how things stood on the next morning. If the day
// wasn't finished, it has no bedtime, and the morning's fields hold how things stood at its end.
pub data Day {
  outcomes: List<Outcome>,
  bedtime_flow: Flow?,
  water: Water,
  ammonia_eaters: Micrograms,
  nitrite_eaters: Micrograms,
  morning_flow: Flow,
  fish_in_trouble: List<Fish>,  // in the order bought
  losses: List<Loss>,
}

pub fn Day.had_slow_night(self) -> Bool { @bedtime_flow is some(flow) and flow.percent < 100 }

// Today's page of the diary, as things stand.
fn Game.page(self, bedtime_flow: Flow?, take losses: List<Loss>) -> Day {
  Day {
    outcomes: @today,
    bedtime_flow,
    water: @tank.water(),
    ammonia_eaters: @tank.amount(:ammonia_eaters),
    nitrite_eaters: @tank.amount(:nitrite_eaters),
    morning_flow: @tank.flow(),
    fish_in_trouble: @school.filter(fish => fish.is_in_trouble()),
    losses,
  }
}

// The diary, with a last page for a day that was begun and not finished.
pub fn Game.history(self) -> List<Day> {
  claim result.size == @diary.size + if @today.is_empty() { 0 } else { 1 }
  claim result[..@diary.size] == @diary
  claim if result.get(@diary.size) is some(page) {
    page.shows(self)
      and page.outcomes == @today
      and page.bedtime_flow is none
      and page.losses.is_empty()
  }

  if @today.is_empty() { @diary } else { @diary + [@page(none, [])] }
}
