// Small helpers for writing English.
import unicode/wrapping

const columns = 78

// Breaks text into lines that fit a terminal. Each ends with a newline.
pub fn paragraph(text: Str, first_indent: Str = "", indent: Str = "") -> Text {
  var lines = ""
  width = F64(columns - indent.size)
  for at, row in wrapping.at_spaces(text, width, word => F64(word.char_count())) {
    lines.add("{if at == 0 { first_indent } else { indent }}{row}\n")
  }

  lines
}

pub fn bullet(text: Str) -> Text { paragraph(text, "  - ", "    ") }

pub fn listed(names: [Text]) -> Text {
  match names {
    [] => ""
    [only] => only
    else => "{names[..names.size - 1].join(", ")} and {names[names.size - 1]}"
  }
}

// Writes thousandths as a decimal with one place, such as micrograms as milligrams.
pub fn thousandths(amount: Size) -> Text {
  tenths = (amount + 50) / 100
  "{(tenths / 10).with_commas()}.{tenths % 10}"
}

expect listed(["Pip"]) == "Pip"
expect listed(["Pip", "Dot", "Fizz"]) == "Pip, Dot and Fizz"
expect thousandths(1_234_950) == "1,235.0"
expect bullet("word ".repeat(16)) == "  - {"word ".repeat(14)}word\n    word\n"
