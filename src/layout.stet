// Small pieces of text that several screens use.
import unicode
import unicode/wrapping

pub const screen_width = 78

// Wraps prose to the screen, with `label` before the first line and the rest indented to match.
pub fn paragraph(prose: Str, label: Str = "") -> Text {
  indent = label.char_count()
  lines = wrapping.at_spaces(prose, F64(screen_width - indent), word => F64(word.char_count()))
  label + lines.join("\n" + " ".repeat(indent)) + "\n"
}

// Lines up rows, with an l or an r in `sides` for the side that each column keeps to.
pub fn columns(sides: Str, rows: [List<Text>]) -> Text {
  alignments = sides.bytes.map(side => if side == 'r' { unicode.Align.right } else { :left })
  unicode.format_table(rows, alignments).lines().map(line => "  {line}".trim_end() + "\n").join("")
}

pub fn ordinal(number: Size) -> Text {
  if number % 100 is 11..=13 { return "{number}th" }
  match number % 10 {
    1 => "{number}st"
    2 => "{number}nd"
    3 => "{number}rd"
    else => "{number}th"
  }
}

pub fn listed(items: [Text]) -> Text {
  if items.size <= 1 { return items.join("") }
  "{items[..items.size - 1].join(", ")} and {items[items.size - 1]}"
}

pub fn signed(number: Int) -> Text {
  if number > 0 { "+{number}" } else { "{number}" }
}

// Draws a percentage in ten steps.
pub fn bar(percent: Size) -> Text { "#".repeat((percent + 5) / 10).pad_end(10, '.') }

expect bar(0) == ".........." and bar(64) == "######...." and bar(99) == "##########"
expect [1, 2, 3, 8, 12, 22].map(n => ordinal(n)) == ["1st", "2nd", "3rd", "8th", "12th", "22nd"]
expect listed([]) == "" and listed(["a"]) == "a" and listed(["a", "b", "c"]) == "a, b and c"
expect columns("lr", [["a", "1"], ["bb", "22"]]) == "  a    1\n  bb  22\n"
expect paragraph("word ".repeat(16), "> ") == "> {"word ".repeat(14)}word\n  word\n"
