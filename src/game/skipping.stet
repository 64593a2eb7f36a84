// Passes several days at once, for `next N`.
part of game

// How things stood when the player typed `next`.
type Bedtime { ration: Size, flow: Flow, had_hiding_fish: Bool }

// Every reason not to skip the day that has just begun. `losses` are last night's.
fn Game.must_stop(self, bedtime: Bedtime, losses: [Loss]) -> Bool {
  claim result
    == (@has_news()
      or not losses.is_empty()
      or @tank.flow().percent < bedtime.flow.percent
      or bedtime.ration > @pinches
      or bedtime.had_hiding_fish)

  @is_over()
    or @is_payday()
    or not losses.is_empty()
    or @school.any(fish => fish.is_in_trouble() or fish.is_hiding)
    or @tank.flow().percent < bedtime.flow.percent
    or bedtime.ration > @pinches
    or bedtime.had_hiding_fish  // It ate nothing, so the ration is no guide to what it needs.
}

// A day's ration can be more than one action gives.
fn Game.give_ration(edit self, ration: Size) {
  require ration <= @pinches
  claim @pinches == old @pinches - ration and @day() == (old self).day()
  claim @tank.amount(:sludge) == (old @tank).amount(:sludge)
  claim @school.size == (old @school).size
  claim every at in 0..@school.size { @school[at].looks_like((old @school)[at]) }

  var left = ration
  while Count.of(min(left, most_at_once)) is some(helping) {
    invariant @pinches - left == old @pinches - ration and @day() == (old self).day()

    _ = @act(:feed(helping)) catch _ { panic("there's enough food for the whole ration") }
    left -= helping
  }
}

// Ends today, and goes on for up to `days` in all, feeding as much each day as was fed today.
// `must_stop` has the reasons to stop sooner. Returns the fish that died.
pub fn Game.pass_days(edit self, days: Count) -> List<Loss> {
  // However many days are skipped, a fish only dies if it gave warning before they began.
  claim @school.size + result.size == (old @school).size
  claim every loss in result {
    any fish in old @school { fish.gave_warning(loss) }
  }

  // The fish show distress just if this morning's water is bad for them.
  claim every fish in @school { fish.shows(@tank.water()) }

  // With fresh water, clean gravel and no food, the water kills no fish.
  claim if cycle.is_fresh(old @tank) { result.all(loss => loss.death is :starved) }
  claim @tank.amount(:meals) == 0

  // After a fright, the player sees the very next morning. No day is skipped while a fish hides.
  claim if (old @school).any(fish => fish.percent_changed > 50) { @day() == (old self).day() + 1 }
  claim before Game.give_ration(skipped, _) {
    every fish in skipped.school { not fish.is_hiding }
  }

  // A ration that was given while a fish hid is never repeated.
  claim if (old @school).any(fish => fish.is_hiding) {
    @day() == (old self).day() + 1 and @pinches == old @pinches
  }

  // However many days are skipped, every night begins with the flow that there was when they began.
  claim before Game.end_day(evening) { evening.tank.flow() == (old @tank).flow() }

  // Each skipped day gets today's ration, and days are only cut short for a reason.
  spec fed = pinches_fed(old @today)
  claim 1 <= @day() - (old self).day() <= days
  claim @pinches == old @pinches - fed * (@day() - (old self).day() - 1)
  claim @day() == (old self).day() + days
    or not result.is_empty()
    or @has_news()
    or (old @school).any(fish => fish.is_hiding)
    or fed > @pinches
    or @tank.flow().percent < (old @tank).flow().percent

  bedtime = Bedtime {
    ration: pinches_fed(@today),
    flow: @tank.flow(),
    had_hiding_fish: @school.any(fish => fish.is_hiding),
  }

  var losses = @end_day()
  for passed in 1..days {
    invariant @day() == (old self).day() + passed

    // Any deaths were on the first night.
    invariant every loss in losses {
      any fish in old @school { fish.gave_warning(loss) }
    }

    if @must_stop(bedtime, losses) { break }
    @give_ration(bedtime.ration)

    // Nobody is in trouble, so nobody can die tonight.
    prove every fish in @school { not fish.is_in_trouble() }
    losses = @end_day()
  }

  losses
}
