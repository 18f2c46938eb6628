// Small pieces of English grammar.

// This has each `Line` that's made here proved to be one, where it would otherwise be checked.
must only panic explicitly

import unicode

// A report gives each sentence one line, so nothing that goes into a sentence may start another.
pub type Line = Text where not it.has('\n')

// Besides the line feed, a program that shows a report may end a line at any of these.
const other_line_breaks: List<Text> = [
  "\r",
  "\u{b}",
  "\u{c}",
  "\u{1c}",
  "\u{1d}",
  "\u{1e}",
  "\u{85}",
  "\u{2028}",
  "\u{2029}",
]

// No route saves a name with a line break. If another program has, its case still has to open, and
// its reports still have to have as many lines as they say.
pub fn on_one_line(name: Str) -> Line {
  claim if not name.has('\n') and every mark in other_line_breaks { not name.contains(mark) } {
    result == name
  }

  var line = copy name
  for mark in other_line_breaks {
    if name.contains(mark) { line = line.replace(mark, " ") }
  }

  if line.has('\n') { line.replace("\n", " ") } else { line }
}

// Returns "a", "a and b" or "a, b and c".
pub fn list(items: [Text], last_joint: Str = " and ") -> Text {
  claim if not last_joint.has('\n') and every item in items { not item.has('\n') } {
    not result.has('\n')
  }

  var joined = ""
  for index, item in items {
    if index > 0 {
      joined.add(if index == items.size - 1 { last_joint } else { ", " })
    }

    joined.add(item)
  }

  joined
}

expect list(["a"]) == "a"
  and list(["a", "b"]) == "a and b"
  and list(["a", "b", "c"]) == "a, b and c"

test "only what can end a line is read as a space" {
  for code in 0..0x110000 {
    c = Char.of(u32(code)) else continue
    ends_line = code is 0xa..=0xd | 0x1c..=0x1e | 0x85
      or unicode.category(c) is :line_separator | :paragraph_separator
    expect on_one_line("a{c}b") == if ends_line { "a b" } else { "a{c}b" }
  }
}
