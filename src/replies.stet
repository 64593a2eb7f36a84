// What the game says when the player does something, is refused it, or takes it back.
import ./calendar { offer_dollars }
import ./game { Action, Count, Game, Outcome, Refusal }
import ./prose { listed, paragraph }
import ./scene
import ./shop { Item }
import ./strip { read_strip }
import ./tank { Flow }

pub const no_appetite =
  "No fish wants food now. To drop some in anyway, say how much, as in feed 2.\n"

pub const nothing_to_undo = "You can only take back one step, on the same day, and never a test.\n"
pub const goodbye = "You switch off the lamp.\n"

// `game` is as the action left it.
pub fn done(outcome: Outcome, game: Game) -> Text {
  match outcome {
    :fed(eaten, wasted) => paragraph(describe_meal(eaten, wasted, game))
    :changed_water(percent) =>
      paragraph("You siphon off {percent}% of the water, and refill.{fright(game)}")
    :bought(item, count) =>
      paragraph("{describe_purchase(item, count, game)} You have ${game.dollars} left.")
    :tested(water) => read_strip(water)
    :vacuumed => describe_vacuuming(game)
    :rinsed(:tank, _) => paragraph(
      "You squeeze the sponge out in a bucket of tank water, and refill."
        + "{scene.flow_note(game.tank.flow())}{fright(game)}"
    )
    :rinsed(:tap, _) => "You run the sponge under the tap. It smells of chlorine.\n"
    :scrubbed(was_paid, _) => describe_scrub(was_paid, game)
  }
}

fn fright(game: Game) -> Str {
  if game.has_frightened_fish() { " The fish bolt for cover." } else { "" }
}

fn describe_meal(eaten: Size, wasted: Size, game: Game) -> Text {
  fate = if eaten == 0 {
    "It all sinks into the gravel."
  } else if wasted > 0 {
    "The fish eat their fill, and the rest sinks into the gravel."
  } else if game.appetite() > 0 {
    "It's gone at once, and there's room for more."
  } else {
    "Every flake is eaten."
  }

  "You drop in {(eaten + wasted).with_noun("pinch", "pinches")}. {fate}"
}

fn describe_purchase(item: Item, count: Count, game: Game) -> Text {
  match item {
    :fish(_) => {
      names = game.school.last_items(count).map(fish => fish.name)
      "You carry {listed(names)} home in a plastic bag, very carefully."
    }
    :supply(:plant) => "You push {count.with_noun("plant", "plants")} into the gravel."
    :supply(:starter) => "You pour the starter into the filter."
    :supply(:strips) => "That makes {game.strips} strips."
    :supply(:food) => "That makes {game.pinches} pinches of food."
  }
}

fn describe_vacuuming(game: Game) -> Text {
  aside = if game.tank.flow() is :full { " The filter can wait." } else { "" }
  "You vacuum the gravel and wipe the glass.{aside}\n"
}

fn describe_scrub(was_paid: Bool, game: Game) -> Text {
  reward = if was_paid {
    " \"That's more like it,\" says Dad, and pays ${offer_dollars}."
  } else {
    ""
  }

  paragraph(
    "Everything goes into buckets. You scour the glass, boil the gravel, and run the sponge "
      + "under the hot tap until it's white. The tank has never looked better.{fright(game)}{reward}"
  )
}

pub fn refused(refusal: Refusal, game: Game) -> Text { paragraph(explain(refusal, game)) }

fn explain(refusal: Refusal, game: Game) -> Text {
  match refusal {
    :too_little_food =>
      "You have {game.pinches.with_noun("pinch", "pinches")} left. The shop sells food."
    :no_strips => "You have no strips left. The shop sells them."
    :too_dear(dollars) => "That costs ${dollars.with_commas()}, and you have ${game.dollars}."
  }
}

// `lowered_flow` is the filter's flow, if the undo has made it worse.
pub fn undone(action: Action, lowered_flow: Flow?) -> Text {
  warning = if lowered_flow is some(flow) { scene.flow_note(flow) } else { "" }
  paragraph("You take back the {noun(action)}.{warning}")
}

table noun(action: Action) -> Str {
  :feed(_)         => "feeding"
  :change_water(_) => "water change"
  :buy(_, _)       => "purchase"
  :use_strip       => "test"
  :vacuum          => "vacuuming"
  :rinse(_)        => "rinse"
  :scrub           => "scrub"
}
