// The rule for names, which are the texts that people type and that findings read aloud.
//
// `Name` says what may be typed, and `inside_sentence` says how it's read out. Two names in one
// list can't be the same, and that's decided in these steps:
//
// 1. `key`, below, evens out case, accent encodings, invisible characters and runs of spacing, full
//    stops and commas. Its result is saved with the name, as `name_key`.
// 2. The SQL function `bare_name` drops a key's closing punctuation and its spaces, except between
//    two digits, and straightens its apostrophes.
// 3. The SQL function `compared_name` calls that, and also makes one letter of i, I, ı and İ. Two
//    names are the same if their compared names are equal.
// 4. The database refuses the second with 409, by the trigger `refuse_same_name`, or for a motion
//    by a unique index.
//
// The last three are in src/database.stet, under "Which names are the same". Saved keys are never
// recomputed, so to change the rule, add a migration there and leave `key` as it is.

// Every report goes through `inside_sentence`, so this has its guards proved.
must only panic explicitly

import unicode

// A line break would split a finding in two. This is tested before the rest of a name's rules,
// since someone who listens can't find such a character unless she's told of it.
type Printable = Text
  where not it.chars.any(c => c.is_unsafe_to_print()),
    "can't have a tab, line break, direction mark or other control character, which pasted text may hide"

pub type Name = Printable
  where it.char_count() <= 200 and is_speakable(it),
    "must be one line of up to 200 characters, with a letter or a digit in it"

// A name of punctuation alone would be silent.
fn is_speakable(text: Str) -> Bool { text.chars.any(has_sound) }

// Unicode's letters include invisible ones, such as the Hangul filler, and marks such as ʼ.
fn has_sound(c: Char) -> Bool {
  (unicode.is_letter(c) or unicode.is_digit(c))
    and not unicode.is_default_ignorable(c)
    and unicode.category(c) != :modifier_letter
}

expect is_speakable("Dr. Zoë O'Neil") and is_speakable("王伟") and is_speakable("7")
expect Name.of(each("", " ", "...", "a\nb", "a\rb", "a\u{85}b", "a\u{2028}b", "a\u{0}")) is none

// Returns the name_key that is saved with a name. Names with different keys can still be the same.
pub fn key(name: Str) -> Text {
  var visible = ""
  for c in name.chars {
    if c is '.' | ',' {
      visible.push(' ')
    } else if not unicode.is_default_ignorable(c) {
      visible.push_char(c)
    }
  }

  unicode.name_key(unicode.words(visible).join(" "))
}

expect key(each("Dr. Ann Lee", " dr  ann\u{a0}LEE. ", "Dr.Ann Lee", "Dr Ann L\u{200b}ee"))
  == "dr ann lee"

expect key("Exhibit 1.1") != key("Exhibit 11")

// Returns a name without its closing punctuation, at which a voice would end the sentence early.
// Names that differ only in that are the same, so `bare_name` has to drop it too.
pub fn inside_sentence(name: Str) -> Str {
  claim if not name.has('\n') { not result.has('\n') }

  (kept, _) = unicode.split_suffix_where(
    unicode.trim(name),
    c => c.is_space() or unicode.is_default_ignorable(c) or c is '.' | '!' | '?' | ',' | ';' | ':',
  )
  kept
}

expect inside_sentence(each("Dr. Roe", " Dr. Roe. ", "Dr. Roe ?!")) == "Dr. Roe"
