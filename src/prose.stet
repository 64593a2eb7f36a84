// Small helpers for writing English.
import unicode/wrapping

const columns = 78

// Breaks text into lines that fit a terminal. Each ends with a newline.
pub fn paragraph(text: Str, first_indent: Str = "", indent: Str = "") -> Text {
  var lines = ""
  width = F64(columns - indent.size)
  for at, row in wrapping.at_spaces(text, width, word => F64(word.char_count())) {
    lines.add("{if at == 0 { first_indent } else { indent }}{row}\n")
  }

  lines
}

pub fn bullet(text: Str) -> Text { paragraph(text, "  - ", "    ") }

pub fn listed(names: [Text]) -> Text {
  match names {
    [] => ""
    [only] => only
    else => "{names[..names.size - 1].join(", ")} and {names[names.size - 1]}"
  }
}

// Writes a whole number with a decimal point before its last few digits.
fn with_point(digits: Size, places: Size) -> Text {
  unit = 10.pow(places)
  "{(digits / unit).with_commas()}.{(digits % unit).zero_pad(places)}"
}

// Each of these writes thousandths as a decimal, such as micrograms as milligrams.
pub fn to_three_places(thousandths: Size) -> Text { with_point(thousandths, 3) }
pub fn down_to_two_places(thousandths: Size) -> Text { with_point(thousandths / 10, 2) }
pub fn to_nearest_tenth(thousandths: Size) -> Text { with_point((thousandths + 50) / 100, 1) }

expect listed(["Pip"]) == "Pip"
expect listed(["Pip", "Dot", "Fizz"]) == "Pip, Dot and Fizz"
expect to_three_places(1_234_009) == "1,234.009"
expect down_to_two_places(1_234_099) == "1,234.09"
expect to_nearest_tenth(1_234_950) == "1,235.0"
expect bullet("word ".repeat(16)) == "  - {"word ".repeat(14)}word\n    word\n"
