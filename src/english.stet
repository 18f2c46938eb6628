// Small pieces of English grammar.
import unicode

// Returns "a", "a and b" or "a, b and c".
pub fn list(items: [Text], last_joint: Str = " and ") -> Text {
  var joined = ""
  for index, item in items {
    if index > 0 {
      joined.add(if index == items.size - 1 { last_joint } else { ", " })
    }

    joined.add(item)
  }

  joined
}

expect list(["a"]) == "a"
  and list(["a", "b"]) == "a and b"
  and list(["a", "b", "c"]) == "a, b and c"

// Returns a name without its closing punctuation, at which a voice would end the sentence early.
// Names that differ only in that are the same, so `bare_name` in src/database.stet drops it too.
pub fn inside_sentence(name: Str) -> Str {
  (kept, _) = unicode.split_suffix_where(
    unicode.trim(name),
    c => c.is_space() or c is '.' | '!' | '?' | ',' | ';' | ':',
  )
  kept
}

expect inside_sentence(each("Dr. Roe", " Dr. Roe. ", "Dr. Roe ?!")) == "Dr. Roe"
