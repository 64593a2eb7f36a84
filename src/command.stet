// Reads a line that the player typed.
import ./fish { Species }
import ./game { Action, Count }
import ./shop { Item, Supply }
import ./tank { Percent }

pub type Command = act(Action) | feed_enough | undo | next(days: Count) | look | shop | help | quit

pub table Mistake | advice: Str {
  unknown_command | "I don't know that one. Type help for the commands."
  bad_pinches     | "Try feed, or feed 3 for three pinches (1 to 999)."
  bad_percent     | "Try change 25, to change 25% of the water (1 to 100)."
  bad_purchase    | "Try buy plant, or buy 2 glimmerpips. Type shop to see what's for sale."
  bad_rinse       | "Try rinse tank, or rinse tap."
  bad_days        | "Try next, or next 3 to go on for three days (1 to 999)."
}

const usual_change: Percent = 25

fn parse_count(word: Str) -> Count? { Count.of(try word.parse_digits(10)) }

fn parse_change(word: Str) -> Command {
  number = word.trim_suffix("%").parse_digits(10) else fail Mistake.bad_percent
  percent = Percent.of(number) else fail Mistake.bad_percent
  if percent == 0 { fail Mistake.bad_percent }
  :act(:change_water(percent))
}

fn item_named(name: Str) -> Item? {
  if Species.from_name(name) is some(species) { return :fish(species) }
  :supply(try Supply.from_name(name))
}

// Takes the singular or the plural.
fn parse_item(word: Str) -> Item {
  item_named(word)
    else item_named(word.trim_suffix("s"))
    else item_named("{word}s")
    else fail Mistake.bad_purchase
}

fn parse_purchase(count: Str, item: Str) -> Command {
  :act(:buy(parse_item(item), parse_count(count) else fail Mistake.bad_purchase))
}

pub fn parse(line: Str) -> Command {
  lowered = line.lower_ascii()
  match lowered.words().list() {
    ["feed" | "f"] => :feed_enough
    ["feed" | "f", pinches] => :act(:feed(parse_count(pinches) else fail Mistake.bad_pinches))
    ["feed" | "f", ..] => fail Mistake.bad_pinches
    ["change" | "c"] | ["change", "water"] => :act(:change_water(usual_change))
    ["change" | "c", percent] | ["change", "water", percent] => parse_change(percent)
    ["change" | "c", ..] => fail Mistake.bad_percent
    ["buy" | "b", item] | ["buy" | "b", "a" | "an", item] => parse_purchase("1", item)
    ["buy" | "b", count, item] => parse_purchase(count, item)
    ["buy" | "b", ..] => fail Mistake.bad_purchase
    ["test" | "t"] => :act(:use_strip)
    ["vacuum" | "v"] => :act(:vacuum)
    ["rinse" | "r", "tank"] => :act(:rinse(:tank))
    ["rinse" | "r", "tap"] => :act(:rinse(:tap))
    ["rinse" | "r", ..] => fail Mistake.bad_rinse
    ["scrub"] => :act(:scrub)
    ["undo" | "u"] => :undo
    ["next" | "n"] => :next(1)
    ["next" | "n", days] => :next(parse_count(days) else fail Mistake.bad_days)
    ["next" | "n", ..] => fail Mistake.bad_days
    ["look" | "l"] => :look
    ["shop" | "s"] => :shop
    ["help" | "h" | "?"] => :help
    ["quit"] => :quit
    else => fail Mistake.unknown_command
  }
}
