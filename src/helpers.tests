// Small things that the tests of several modules need.
import ./game { Day }
import ./session { Session }
import ./tank { Water }

// Undoes any wrapping and alignment, so that a test can look for a whole sentence.
pub fn one_line(text: Str) -> Text { text.words().list().join(" ") }

// A new game, after these commands, which are split by commas.
pub fn after_typing(typed: Str) -> Session {
  var session = Session.new()
  for line in typed.split_text(", ") { _ = session.reply(line) }
  session
}

// A page of the diary on which nothing happened.
pub const quiet_day = Day {
  outcomes: [],
  bedtime_flow: :full,
  water: Water {},
  ammonia_eaters: 0,
  nitrite_eaters: 0,
  morning_flow: :full,
  fish_in_trouble: [],
  losses: [],
}
