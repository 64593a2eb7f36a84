// Carries out the player's commands, and says what came of each.
import ./calendar { offer_dollars }
import ./command { Command }
import ./game { Action, Checkpoint, Count, Game, Outcome, Refusal }
import ./news
import ./pages
import ./prose { listed, paragraph }
import ./scene
import ./shop { Item }
import ./strip { read_strip }

// Something that can be taken back: what it's called, and how things stood just before it.
type Step { name: Text, before: Checkpoint }

pub type Session {
  pub readonly game: Game = Game.new(),
  last_step: Step? = none,
  has_quit: Bool = false,
}
  // Just one thing has been done since the game that an undo would bring back. No night has passed,
  // and no strip has been read.
  claim if @last_step is some(step) {
    @game.follows(step.before.game)
      and @game.today.size == step.before.game.today.size + 1
      and @game.today.last() is not some(:tested(_))
  }

pub fn Session.new() -> Session { Session {} }

pub fn Session.is_over(self) -> Bool { @has_quit or @game.is_over() }

pub fn Session.opening(self) -> Text { "{pages.welcome()}\n{scene.describe(@game)}" }

// Every line of the reply ends with a newline.
pub fn Session.reply(edit self, line: Str) -> Text {
  typed = command.parse(line) catch mistake { return paragraph(mistake.advice) }
  @carry_out(typed)
}

fn Session.carry_out(edit self, typed: Command) -> Text {
  // After any action but a test, an undo can bring back the game from just before it. A command
  // that changes nothing in the game leaves the last step as it was.
  claim match typed {
    :undo | :quit => true
    :look | :shop | :help => identical(self, old self)
    _ if identical(@game, old @game) => identical(self, old self)
    :act(:use_strip) | :next(_) => @last_step is none
    :act(_) | :feed_enough => @last_step is some(step) and identical(step.before.game, old @game)
  }

  // An undo brings back all of that game, and leaves no second step. With no step, it does nothing.
  claim if typed is :undo {
    @last_step is none and @has_quit == old @has_quit and match old @last_step {
      some(step) => identical(@game, step.before.game)
      none => identical(@game, old @game)
    }
  }

  // No undo takes back a night, or a strip that has been read.
  claim if typed is :undo {
    @game.diary == (old @game).diary and strips_read(@game.today) == strips_read((old @game).today)
  }

  match typed {
    :act(action) => @act(action)
    :feed_enough => @feed_enough()
    :undo => @undo()
    :next(days) => @pass_days(days)
    :look => scene.describe(@game)
    :shop => pages.catalogue(@game)
    :help => pages.help()
    :quit => {
      @has_quit = true
      "You switch off the lamp.\n"
    }
  }
}

spec fn strips_read(outcomes: [Outcome]) -> Int { outcomes.count(outcome => outcome is :tested(_)) }

// What an action is called when it's taken back, or none if it can't be.
table step_name(action: Action) -> Text? {
  :feed(_)         => "feeding"
  :change_water(_) => "water change"
  :buy(_, _)       => "purchase"
  :use_strip       => none
  :vacuum          => "vacuuming"
  :rinse(_)        => "rinse"
  :scrub           => "scrub"
}

fn Session.act(edit self, action: Action) -> Text {
  before = @game.checkpoint()
  outcome = @game.act(action) catch refusal { return paragraph(explain(refusal, @game)) }
  @last_step = if step_name(action) is some(name) { Step { name, before } } else { none }

  match outcome {
    :fed(eaten, wasted) => paragraph(describe_meal(eaten, wasted, @game))
    :changed_water(percent) =>
      paragraph("You siphon off {percent}% of the water, and refill.{fright(@game)}")
    :bought(item, count) =>
      paragraph("{describe_purchase(item, count, @game)} You have ${@game.dollars} left.")
    :tested(water) => read_strip(water)
    :vacuumed => describe_vacuuming(@game)
    :rinsed(:tank, _) => paragraph(
      "You squeeze the sponge out in a bucket of tank water, and refill."
        + "{scene.flow_note(@game.tank.flow())}{fright(@game)}"
    )
    :rinsed(:tap, _) => "You run the sponge under the tap. It smells of chlorine.\n"
    :scrubbed(was_paid, _) => describe_scrub(was_paid, @game)
  }
}

fn Session.feed_enough(edit self) -> Text {
  if @game.appetite() == 0 {
    return "No fish wants food now. To drop some in anyway, say how much, as in feed 2.\n"
  }

  if @game.pinches == 0 { return paragraph(explain(:too_little_food, @game)) }
  @act(:feed(min(@game.appetite(), @game.pinches)))
}

fn Session.undo(edit self) -> Text {
  step = @last_step.take()
    else return "You can only take back one step, on the same day, and never a test.\n"
  shown = @game.tank.flow()
  @game.rewind(step.before)

  // The sludge may be back, and a night mustn't begin with a worse flow than was last shown.
  flow = @game.tank.flow()
  warning = if flow.percent < shown.percent { scene.flow_note(flow) } else { "" }
  paragraph("You take back the {step.name}.{warning}")
}

fn Session.pass_days(edit self, days: Count) -> Text {
  @last_step = none
  first_day = @game.day()
  losses = @game.pass_days(days)
  news.write(@game, days, @game.day() - first_day, losses)
}

fn describe_vacuuming(game: Game) -> Text {
  aside = if game.tank.flow() is :full { " The filter can wait." } else { "" }
  "You vacuum the gravel and wipe the glass.{aside}\n"
}

fn describe_scrub(was_paid: Bool, game: Game) -> Text {
  reward = if was_paid {
    " \"That's more like it,\" says Dad, and pays ${offer_dollars}."
  } else {
    ""
  }

  paragraph(
    "Everything goes into buckets. You scour the glass, boil the gravel, and run the sponge "
      + "under the hot tap until it's white. The tank has never looked better.{fright(game)}{reward}"
  )
}

fn explain(refusal: Refusal, game: Game) -> Text {
  match refusal {
    :too_little_food =>
      "You have {game.pinches.with_noun("pinch", "pinches")} left. The shop sells food."
    :no_strips => "You have no strips left. The shop sells them."
    :too_dear(dollars) => "That costs ${dollars.with_commas()}, and you have ${game.dollars}."
  }
}

fn describe_meal(eaten: Size, wasted: Size, game: Game) -> Text {
  fate = if eaten == 0 {
    "It all sinks into the gravel."
  } else if wasted > 0 {
    "The fish eat their fill, and the rest sinks into the gravel."
  } else if game.appetite() > 0 {
    "It's gone at once, and there's room for more."
  } else {
    "Every flake is eaten."
  }

  "You drop in {(eaten + wasted).with_noun("pinch", "pinches")}. {fate}"
}

fn fright(game: Game) -> Str {
  if game.has_frightened_fish() { " The fish bolt for cover." } else { "" }
}

fn describe_purchase(item: Item, count: Count, game: Game) -> Text {
  match item {
    :fish(_) => {
      names = game.school.last_items(count).map(fish => fish.name)
      "You carry {listed(names)} home in a plastic bag, very carefully."
    }
    :supply(:plant) => "You push {count.with_noun("plant", "plants")} into the gravel."
    :supply(:starter) => "You pour the starter into the filter."
    :supply(:strips) => "That makes {game.strips} strips."
    :supply(:food) => "That makes {game.pinches} pinches of food."
  }
}
