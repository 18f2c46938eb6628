// The texts that people type and that findings read aloud.
import unicode

// A line break would split a finding in two. This is tested before the rest of a name's rules,
// since someone who listens can't find such a character unless she's told of it.
type Printable = Text
  where not it.chars.any(c => c.is_unsafe_to_print()),
    "can't have a tab, line break, direction mark or other control character, which pasted text may hide"

pub type Name = Printable
  where it.char_count() <= 200 and is_speakable(it),
    "must be one line of up to 200 characters, with a letter or a digit in it"

// A name of punctuation alone would be silent.
fn is_speakable(text: Str) -> Bool { text.chars.any(has_sound) }

// Unicode's letters include invisible ones, such as the Hangul filler, and marks such as ʼ.
fn has_sound(c: Char) -> Bool {
  (unicode.is_letter(c) or unicode.is_digit(c))
    and not unicode.is_default_ignorable(c)
    and unicode.category(c) != :modifier_letter
}

expect is_speakable("Dr. Zoë O'Neil") and is_speakable("王伟") and is_speakable("7")
expect Name.of(each("", " ", "...", "a\nb", "a\rb", "a\u{85}b", "a\u{2028}b", "a\u{0}")) is none

// Returns the name_key that is saved with a name. It evens out case, accent encodings and invisible
// characters, and has one space for each run of spacing, full stops and commas.
//
// Names with different keys can still be the same name. The database decides that, by
// `compared_name` in src/database.stet, and refuses the second. Saved keys are never recomputed, so
// a change to which names are the same belongs there.
pub fn key(name: Str) -> Text {
  var visible = ""
  for c in name.chars {
    if c is '.' | ',' {
      visible.push(' ')
    } else if not unicode.is_default_ignorable(c) {
      visible.push_char(c)
    }
  }

  unicode.name_key(unicode.words(visible).join(" "))
}

expect key(each("Dr. Ann Lee", " dr  ann\u{a0}LEE. ", "Dr.Ann Lee", "Dr Ann L\u{200b}ee"))
  == "dr ann lee"

expect key("Exhibit 1.1") != key("Exhibit 11")
