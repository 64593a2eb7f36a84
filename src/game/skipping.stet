// Passes several days at once, for `next N`.
part of game

// Whether the morning brings something that the player has to see.
fn Game.has_news(self) -> Bool {
  // The claims on pass_days call this too, so its reasons are written out here.
  claim result
    == (@day() is 8 | 15 | 22 | 29 | 36 or @day() > 42 or any fish in @school {
      fish.health is :distressed(_) | :dying(_) or fish.belly() is :starving or fish.is_hiding
    })

  @is_over() or @is_payday() or @school.any(fish => fish.is_in_trouble() or fish.is_hiding)
}

// A day's ration can be more than one action gives.
fn Game.give_ration(edit self, ration: Size) {
  require ration <= @pinches
  claim @pinches == old @pinches - ration and @day() == (old self).day()
  claim @tank.amount(:sludge) == (old @tank).amount(:sludge)
  claim @school.size == (old @school).size
  claim every at in 0..@school.size { @school[at].looks_like((old @school)[at]) }

  var left = ration
  while Count.of(min(left, most_at_once)) is some(helping) {
    invariant @pinches - left == old @pinches - ration and @day() == (old self).day()

    _ = @act(:feed(helping)) catch _ { panic("there's enough food for the whole ration") }
    left -= helping
  }
}

// Ends today, and goes on for up to `days` in all, feeding as much each day as was fed today.
// It stops early on a morning with news, or with a slower filter. If a fish hid today, today's
// feeding is no guide to what they need, so just one night passes. Returns the fish that died.
pub fn Game.pass_days(edit self, days: Count) -> List<Loss> {
  // However many days are skipped, a fish only dies if it gave warning before they began.
  claim @school.size + result.size == (old @school).size
  claim every loss in result {
    any fish in old @school { fish.gave_warning(loss) }
  }

  // The fish show distress just if this morning's water is bad for them.
  claim every fish in @school { fish.shows(@tank.water()) }

  // With fresh water, clean gravel and no food, the water kills no fish.
  claim if cycle.is_fresh(old @tank) { result.all(loss => loss.death is :starved) }
  claim @tank.amount(:meals) == 0

  // After a fright, the player sees the very next morning. No day is skipped while a fish hides.
  claim if (old @school).any(fish => fish.percent_changed > 50) { @day() == (old self).day() + 1 }
  claim before Game.give_ration(skipped, _) {
    every fish in skipped.school { not fish.is_hiding }
  }

  // A ration that was given while a fish hid is never repeated.
  claim if (old @school).any(fish => fish.is_hiding) {
    @day() == (old self).day() + 1 and @pinches == old @pinches
  }

  // However many days are skipped, every night begins with the flow that there was when they began.
  claim before Game.end_day(bedtime) { bedtime.tank.flow() == (old @tank).flow() }

  // Each skipped day gets today's ration, and days are only cut short for a reason.
  spec fed = pinches_fed(old @today)
  claim 1 <= @day() - (old self).day() <= days
  claim @pinches == old @pinches - fed * (@day() - (old self).day() - 1)
  claim @day() == (old self).day() + days
    or not result.is_empty()
    or @has_news()
    or (old @school).any(fish => fish.is_hiding)
    or fed > @pinches
    or @tank.flow().percent < (old @tank).flow().percent

  if @school.any(fish => fish.is_hiding) { return @end_day() }

  ration = pinches_fed(@today)
  flow = @tank.flow()
  var losses = @end_day()
  for passed in 1..days {
    invariant @day() == (old self).day() + passed

    // Any deaths were on the first night.
    invariant every loss in losses {
      any fish in old @school { fish.gave_warning(loss) }
    }

    if not losses.is_empty() or @has_news() or ration > @pinches { break }
    if @tank.flow().percent < flow.percent { break }
    @give_ration(ration)

    // Nobody is in trouble, so nobody can die tonight.
    prove every fish in @school { not fish.is_in_trouble() }
    losses = @end_day()
  }

  losses
}
