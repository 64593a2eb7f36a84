// Puts a game back to how it stood earlier on the same day.
part of game

// All that an action can change. A day holds any number of actions, so of the lists that grow with
// each one, only the sizes are kept.
pub type Checkpoint {
  pub readonly game: ProofOnly<Game>,  // the whole game, which only proofs can afford to keep
  tank: Mark,
  school: List<Fish>,
  dollars: Int,
  pinches: Int,
  strips: Int,
  done_today: Size,
  has_taken_offer: Bool,
}
  claim @tank == @game.tank.mark() and @school == @game.school
  claim @dollars == @game.dollars and @pinches == @game.pinches and @strips == @game.strips
  claim @done_today == @game.today.size and @has_taken_offer == @game.has_taken_offer

pub fn Game.checkpoint(self) -> Checkpoint {
  claim identical(result.game, self)

  Checkpoint {
    game: proof_only(self),
    tank: @tank.mark(),
    school: @school,
    dollars: @dollars,
    pinches: @pinches,
    strips: @strips,
    done_today: @today.size,
    has_taken_offer: @has_taken_offer,
  }
}

// It's still the same day, and its page and the tank's record have only been added to.
pub spec fn Game.follows(self, earlier: Game) -> Bool {
  @diary == earlier.diary
    and @today.size >= earlier.today.size
    and @today[..earlier.today.size] == earlier.today
    and @tank.follows(earlier.tank)
}

pub fn Game.rewind(edit self, checkpoint: Checkpoint) {
  proved require @follows(checkpoint.game)
  claim identical(self, checkpoint.game)

  @tank.rewind(checkpoint.tank, proof_only(checkpoint.game.tank))
  @school = checkpoint.school
  @dollars = checkpoint.dollars
  @pinches = checkpoint.pinches
  @strips = checkpoint.strips
  @today.truncate(checkpoint.done_today)
  @has_taken_offer = checkpoint.has_taken_offer
}
