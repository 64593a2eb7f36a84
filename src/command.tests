expect parse("feed") == :feed_enough
expect parse("  FEED\t3 ") == :act(:feed(3))
expect parse("change") == :act(:change_water(25))
expect parse("next") == :next(1)
expect parse("n 7") == :next(7)
expect parse("test") == :act(:use_strip)
expect parse("vacuum") == :act(:vacuum)
expect parse("scrub") == :act(:scrub)
expect parse("rinse tank") == :act(:rinse(:tank))
expect parse("Rinse TAP") == :act(:rinse(:tap))
expect parse("undo") == :undo
expect parse("dance") fails :unknown_command

test "undo takes no more words" {
  expect parse(each("undo 2", "undo feed", "u u")) fails :unknown_command
}

test "a water change can be written in several ways" {
  expect parse(each("change 40", "change 40%", "change water 40", "c 40"))
    == :act(:change_water(40))
}

test "things are bought by their singular or plural" {
  expect parse(each("buy emberfin", "buy an emberfin", "buy 1 emberfins"))
    == :act(:buy(:fish(:emberfin), 1))
  expect parse(each("buy 2 strips", "buy 2 strip")) == :act(:buy(:supply(:strips), 2))
  expect parse(each("buy", "buy shark", "buy two plants", "buy 1 2 plants")) fails :bad_purchase
}

test "a rinse has to say where, and nothing more" {
  expect parse(
    each("rinse", "r", "rinse sponge", "r t", "rinse tank tap", "r tap 2")
  ) fails :bad_rinse
}

test "a number that's out of range is refused" {
  number = each("0", "-1", "1000", "1.5", "%", "99999999999999999999999")
  expect parse("feed {number}") fails :bad_pinches
  expect parse("change {number}") fails :bad_percent
  expect parse("buy {number} plants") fails :bad_purchase
  expect parse("next {number}") fails :bad_days
}

expect parse("change 100") == :act(:change_water(100))
expect parse("change 101") fails :bad_percent

test "a command can be cut to its first letter, apart from scrub and quit" {
  (word, rest) = each(
    ("feed", " 2"),
    ("change", " 2"),
    ("buy", " plant"),
    ("next", " 2"),
    ("test", ""),
    ("vacuum", ""),
    ("rinse", " tank"),
    ("rinse", " tap"),
    ("undo", ""),
    ("look", ""),
    ("shop", ""),
    ("help", ""),
  )

  expect parse("{word[..1]}{rest}") == parse("{word}{rest}")
  expect parse("s") == :shop
  expect parse("q") fails :unknown_command
}
