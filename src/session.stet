// Carries out the player's commands, and keeps the one step that an undo can take back. The words
// of each reply come from other modules.
import ./command { Command }
import ./game { Action, Checkpoint, Count, Game, Outcome }
import ./news
import ./pages
import ./prose { paragraph }
import ./replies
import ./scene

// An action that can be taken back, and how things stood just before it.
type Step { action: Action, before: Checkpoint }

pub type Session {
  pub readonly game: Game = Game.new(),
  last_step: Step? = none,
  has_quit: Bool = false,
}
  // Just one thing has been done since the game that an undo would bring back. No night has passed,
  // and no strip has been read.
  claim if @last_step is some(step) {
    @game.follows(step.before.game)
      and @game.today.size == step.before.game.today.size + 1
      and @game.today.last() is not some(:tested(_))
  }

pub fn Session.new() -> Session { Session {} }

pub fn Session.is_over(self) -> Bool { @has_quit or @game.is_over() }

pub fn Session.opening(self) -> Text { "{pages.welcome()}\n{scene.describe(@game)}" }

// Every line of the reply ends with a newline.
pub fn Session.reply(edit self, line: Str) -> Text {
  typed = command.parse(line) catch mistake { return paragraph(mistake.advice) }
  @carry_out(typed)
}

fn Session.carry_out(edit self, typed: Command) -> Text {
  // After any action but a test, an undo can bring back the game from just before it. A command
  // that changes nothing in the game leaves the last step as it was.
  claim match typed {
    :undo | :quit => true
    :look | :shop | :help => identical(self, old self)
    _ if identical(@game, old @game) => identical(self, old self)
    :act(:use_strip) | :next(_) => @last_step is none
    :act(_) | :feed_enough => @last_step is some(step) and identical(step.before.game, old @game)
  }

  // An undo brings back all of that game, and leaves no second step. With no step, it does nothing.
  claim if typed is :undo {
    @last_step is none and @has_quit == old @has_quit and match old @last_step {
      some(step) => identical(@game, step.before.game)
      none => identical(@game, old @game)
    }
  }

  // No undo takes back a night, or a strip that has been read.
  claim if typed is :undo {
    @game.diary == (old @game).diary and strips_read(@game.today) == strips_read((old @game).today)
  }

  match typed {
    :act(action) => @act(action)
    :feed_enough => @feed_enough()
    :undo => @undo()
    :next(days) => @pass_days(days)
    :look => scene.describe(@game)
    :shop => pages.catalogue(@game)
    :help => pages.help()
    :quit => {
      @has_quit = true
      replies.goodbye
    }
  }
}

spec fn strips_read(outcomes: [Outcome]) -> Int { outcomes.count(outcome => outcome is :tested(_)) }

fn Session.act(edit self, action: Action) -> Text {
  before = @game.checkpoint()
  outcome = @game.act(action) catch refusal { return replies.refused(refusal, @game) }
  @last_step = if action is :use_strip { none } else { Step { action, before } }
  replies.done(outcome, @game)
}

fn Session.feed_enough(edit self) -> Text {
  if @game.appetite() == 0 { return replies.no_appetite }
  if @game.pinches == 0 { return replies.refused(:too_little_food, @game) }
  @act(:feed(min(@game.appetite(), @game.pinches)))
}

fn Session.undo(edit self) -> Text {
  step = @last_step.take() else return replies.nothing_to_undo
  shown = @game.tank.flow()
  @game.rewind(step.before)

  // The sludge may be back, and a night mustn't begin with a worse flow than was last shown.
  flow = @game.tank.flow()
  replies.undone(step.action, lowered_flow: if flow.percent < shown.percent { flow } else { none })
}

fn Session.pass_days(edit self, days: Count) -> Text {
  @last_step = none
  first_day = @game.day()
  losses = @game.pass_days(days)
  news.write(@game, days, @game.day() - first_day, losses)
}
