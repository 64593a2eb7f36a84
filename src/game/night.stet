// What one night does to the tank, the fish, the diary and the player's money.
part of game

fn net_out(edit tank: Tank, losses: [Loss]) {
  claim is_netted(old tank, tank, losses)

  for at, loss in losses {
    invariant is_netted(old tank, tank, losses[..at])

    tank.remove(:dead_fish, :fish, loss.species.body)
  }
}

// Returns the fish that died in the night.
fn Game.end_day(edit self) -> List<Loss> {
  // Every fish that's gone is reported, and gave warning on the day that has just ended.
  claim @school.size + result.size == (old @school).size
  claim every loss in result {
    any fish in old @school { fish.gave_warning(loss) }
  }

  claim every fish in old @school { fish.is_accounted_for(@school, result) }

  // The rest show distress just if this morning's water is bad for them, and hide just if they saw
  // more than half of the water changed.
  claim every fish in @school { fish.shows(@tank.water()) and fish.woke_from(old @school) }
  claim if (old @school).any(fish => fish.percent_changed > 50) {
    not result.is_empty() or @school.any(fish => fish.is_hiding)
  }

  // A night that ends with clean water poisons nobody.
  claim if is_clean(@tank.water()) { result.all(loss => loss.death is :starved) }

  // One turn is enough to get such a night, since each day begins with nothing left to digest.
  claim if cycle.is_fresh(old @tank) { result.all(loss => loss.death is :starved) }
  claim @tank.amount(:meals) == 0

  // The bacteria grow slowly, and only on what they eat.
  claim cycle.grew_on_food(old @tank, @tank)

  // The flow at bedtime is the part of each colony that feeds, and only then does the sponge clog.
  claim cycle.fed_at((old @tank).flow().percent, old @tank, @tank)
  claim cycle.trapped_muck(old @tank, @tank)

  // By night, only a trace of bacteria comes in, and only gas and the dead go out.
  claim every way: WayIn {
    @tank.total_in(way) == (old @tank).total_in(way) + if way is :dust { 8 } else { 0 }
  }

  claim every way: WayOut {
    way is :gas | :dead_fish or @tank.total_out(way) == (old @tank).total_out(way)
  }

  claim @tank.total_out(:dead_fish)
    == (old @tank).total_out(:dead_fish) + result.sum(loss => loss.species.body)

  // The diary gains one page, with all that was done that day and how things stand after the night.
  claim @diary.size == (old @diary).size + 1 and @diary[..(old @diary).size] == old @diary
  claim @diary.last() is some(page)
    and page.shows(self)
    and page.outcomes == old @today
    and page.bedtime_flow == (old @tank).flow()
    and page.losses == result
  claim @today.is_empty()

  // A night costs nothing, and only brings money before days 8, 15, 22, 29 and 36.
  claim @dollars == old @dollars + if @day() is 8 | 15 | 22 | 29 | 36 { 5 } else { 0 }
  claim @pinches == old @pinches and @strips == old @strips
  claim @has_taken_offer == old @has_taken_offer

  bedtime_flow = @tank.flow()
  cycle.pass_night(edit @tank)
  losses = sleep_all(edit @school, @tank.water())
  net_out(edit @tank, losses)

  @diary.push(@page(bedtime_flow, losses))
  @today.clear()
  if @is_payday() { @dollars += weekly_dollars }
  losses
}
