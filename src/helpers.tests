// Small things that the tests of several modules need.
import ./game { Day }
import ./session { Session }
import ./tank { Water }

// Undoes any wrapping and alignment, so that a test can look for a whole sentence.
pub fn one_line(text: Str) -> Text { text.words().list().join(" ") }

// A new game, after these commands, which are split by commas.
pub fn after_typing(typed: Str) -> Session {
  var session = Session.new()
  for line in typed.split_text(", ") { _ = session.reply(line) }
  session
}

// A page of the diary on which nothing happened.
pub const quiet_day = Day {
  outcomes: [],
  bedtime_flow: :full,
  water: Water {},
  ammonia_eaters: 0,
  nitrite_eaters: 0,
  morning_flow: :full,
  fish_in_trouble: [],
  losses: [],
}

// What a drawn game can type: each kind of action and purchase, and each way to end a day.
pub table Line | text: Str {
  feed         | "feed"
  overfeed     | "feed 30"
  glimmerpip   | "buy glimmerpip"
  glimmerpips  | "buy 2 glimmerpips"
  mudwhisker   | "buy mudwhisker"
  emberfin     | "buy emberfin"
  moonveil     | "buy moonveil"
  plant        | "buy plant"
  starter      | "buy starter"
  strips       | "buy strips"
  food         | "buy food"
  small_change | "change 30"
  big_change   | "change 90"
  vacuum       | "vacuum"
  tank_rinse   | "rinse tank"
  tap_rinse    | "rinse tap"
  scrub        | "scrub"
  use_strip    | "test"
  look         | "look"
  undo         | "undo"
  next         | "next"
  skip         | "next 9"
}

// What's typed in a whole game: these lines, and then only skipping.
pub fn script(lines: [Line]) -> List<Text> {
  lines.map(line => line.text) + List.filled(42, "next 9")
}
