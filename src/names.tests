import json
import keys
import random { Rng }
import sql
import tasks
import unicode
import server/db { Schema }
import server/scenarios { Reply }
import server/test_db
import ./bodies { barring, motion_json, name_json, passage_json, point_json }
import ./database
import ./helpers { Desk, add_account, admin, expect_refusal, open_case, test_keys, with_server }
import ./main

with scenarios, Keys, keys.KeyChecks = test_keys()

test "a witness can't be entered again with other full stops, spaces or closing punctuation" {
  with_server(() => {
    ann = add_account("ann")
    lawyer = open_case(ann)
    _ = lawyer.add_witness("J.R. Ewing")
    exact_repeat = lawyer.post("/witnesses", name_json("name", "J.R. Ewing"))
    for name in ["JR Ewing", "j r ewing", "J.R. Ewing;"] {
      refusal = lawyer.post("/witnesses", name_json("name", name))
      expect refusal.status() == 409 and refusal.body == exact_repeat.body
    }

    expect lawyer.get("/witnesses").json_at("items") == `[{"id":1,"name":"J.R. Ewing"}]`
    expect open_case(ann).post("/witnesses", name_json("name", "JR Ewing")).status() == 201
  })
}

test "initials, a split surname or a curly apostrophe don't make a second witness" {
  with_server(() => {
    lawyer = open_case(add_account("ann"))
    for name in ["Acme, L.L.C.", "Maria De Souza", "Pat O'Neil"] { _ = lawyer.add_witness(name) }
    for name in ["Acme LLC", "Maria DeSouza", "Pat O’Neil"] {
      expect lawyer.post("/witnesses", name_json("name", name)).status() == 409
    }
  })
}

test "a Turkish name in capitals doesn't make a second witness" {
  with_server(() => {
    lawyer = open_case(add_account("ann"))
    for name in ["Ayşe Yılmaz", "Ali Şahin"] { _ = lawyer.add_witness(name) }
    for name in ["AYŞE YILMAZ", "ALİ ŞAHİN"] {
      expect lawyer.post("/witnesses", name_json("name", name)).status() == 409
    }
  })
}

test "an excluded document can't be entered afresh, but one with another number can" {
  with_server(() => {
    lawyer = open_case(add_account("ann"))
    paralegal = lawyer.add_member(add_account("bo"))
    lawyer.exclude(lawyer.add_document("Exhibit 12"))
    titles = ["Exhibit12", "Exhibit 12:", "Exhibit 1.2", "Exhibit 1 2", "Exhibit 1, 2"]
    expect titles.map(title => paralegal.post("/documents", name_json("title", title)).status())
      == [409, 409, 201, 409, 409]
  })
}

test "a witness can be renamed to a spelling of their own name, but not of another's" {
  with_server(() => {
    lawyer = open_case(add_account("ann"))
    (bank, lee) = (lawyer.add_witness("U.S. Bank"), lawyer.add_witness("Ann Lee"))
    expect lawyer.put("/witnesses/{lee}", name_json("name", "US Bank")).status() == 409
    expect lawyer.get("/witnesses").text_at("items.1.name") == "Ann Lee"
    expect lawyer.put("/witnesses/{bank}", name_json("name", "US Bank")).status() == 200
    expect lawyer.post("/witnesses", name_json("name", "A. Lee")).status() == 201
  })
}

test "a claim is compared with its case's claims, and a point with its claim's points" {
  with_server(() => {
    lawyer = open_case(add_account("ann"))
    (warranty, fraud) = (lawyer.add_claim("U.C.C. warranty"), lawyer.add_claim("Fraud"))
    _ = lawyer.add_point(warranty, "It was made in the U.S.", 1)
    expect lawyer.post("/claims", name_json("title", "UCC warranty")).status() == 409
    expect lawyer.post("/claims/{warranty}/points", point_json("It was made in the US")).status()
      == 409
    expect lawyer.post("/claims/{fraud}/points", point_json("It was made in the US")).status()
      == 201
  })
}

test "when several people give one name to entries at once, only one entry gets it" {
  with_server(() => {
    lawyer = open_case(add_account("ann"))
    desks = [lawyer, lawyer.add_member(add_account("bo"))]
    ids = [lawyer.add_witness("Lee"), lawyer.add_witness("Cho")]
    names = ["J.R. Ewing", "JR Ewing", "JREwing", "J R Ewing;"]
    statuses = tasks.map_index(4, i => {
      if i < 2 {
        desks[i].post("/witnesses", name_json("name", names[i])).status()
      } else {
        desks[i - 2].put("/witnesses/{ids[i - 2]}", name_json("name", names[i])).status()
      }
    })

    expect statuses.sorted() is [200 | 201, 409, 409, 409]
    expect lawyer.get("/witnesses").body.count("Ewing") == 1
  })
}

test "no list takes a name that would be silent or would split a line" {
  with_server(() => {
    lawyer = open_case(add_account("ann"))
    _ = lawyer.add_point(lawyer.add_claim("Breach"), "Late", 1)
    _ = (lawyer.add_witness("Lee"), lawyer.add_document("Memo"))

    // The last two are letters to Unicode, but have no shape and no sound.
    for name in ["...", "a\nb", "a\rb", "a\u{2028}b", "\u{3164}", "\u{115f}."] {
      for (list, entry, body) in [
        ("/witnesses", "/witnesses/1", name_json("name", name)),
        ("/documents", "/documents/1", name_json("title", name)),
        ("/claims", "/claims/1", name_json("title", name)),
        ("/claims/1/points", "/points/1", point_json(name, 1)),
      ] {
        expect lawyer.post(list, body).status() == 400 and lawyer.put(entry, body).status() == 400
      }
    }
  })
}

test "an apostrophe alone isn't a name" {
  with_server(() => {
    expect open_case(add_account("ann")).post("/documents", name_json("title", "ʼ")).status() == 400
  })
}

test "a mark that only modifies a letter needs one beside it" {
  for code in 0..0x110000 {
    c = Char.of(u32(code)) else continue
    if unicode.category(c) is :modifier_letter | :modifier_symbol | :nonspacing_mark | :spacing_mark
        | :enclosing_mark {
      expect not is_speakable("{c}") and is_speakable("a{c}")
    }
  }
}

// ## The reason for a refusal

const hidden_reason: Str = "can't have a tab, line break, direction mark or other control character, which pasted text may hide"
const plain_reason: Str = "must be one line of up to 200 characters, with a letter or a digit in it"

test "a pasted name is refused for the character that it hides" {
  with_server(() => {
    lawyer = open_case(add_account("ann"))
    for title in ["\u{202a}Exhibit 7", "Exhibit\t7", "Exhibit 7\n", "\t"] {
      expect_refusal(lawyer.post("/documents", name_json("title", title)), "title", hidden_reason)
    }

    expect_refusal(
      lawyer.post("/witnesses", name_json("name", "\u{200f}דנה לוי")),
      "name",
      hidden_reason,
    )
    _ = lawyer.add_witness("דנה לוי")
    expect_refusal(lawyer.post("/documents", name_json("title", "...")), "title", plain_reason)
    expect_refusal(
      lawyer.post("/documents", name_json("title", "a".repeat(201))),
      "title",
      plain_reason,
    )
    _ = lawyer.add_document("\u{200b}Exhibit 7")
  })
}

// These are the characters that NOTES.md lists.
fn is_forbidden(code: Int) -> Bool {
  code is 0..=0x1f | 0x7f..=0x9f | 0x61c | 0x200e | 0x200f | 0x2028..=0x202e | 0x2066..=0x2069
    | 0x10fe80..=0x10feff
}

// Returns "" for a name that's accepted.
fn complaint_about(name: Str) -> Text {
  _ = json.decode<Name>(json.quote(name)) catch e { return "{e}" }
  ""
}

test "a name is said to have a control character exactly when it has one that no name may hold" {
  set_time_limit(2m)
  for code in 0..0x110000 {
    c = Char.of(u32(code)) else continue
    if is_forbidden(code) {
      for name in ["a{c}", "{c}a", "a{c}b", "{c}", "...{c}", "a".repeat(201) + "{c}"] {
        expect complaint_about(name).ends_with(hidden_reason)
      }
    } else {
      expect complaint_about("a{c}") == ""
      alone = complaint_about("{c}")
      expect alone == "" or alone.ends_with(plain_reason)
    }
  }
}

test "every route that takes a name gives the reason that's true of it" {
  with_server(() => {
    lawyer = open_case(add_account("ann"))
    _ = lawyer.add_point(lawyer.add_claim("Breach"), "Late", 1)
    _ = (lawyer.add_witness("Lee"), lawyer.add_document("Memo"))
    lee = barring(1)
    _ = lawyer.add_motion("Bias", "pending", lee)
    for (name, reason) in [
      ("a\tb", hidden_reason),
      ("a\u{0}", hidden_reason),
      ("\u{2067}...", hidden_reason),
      ("\u{85}" + "a".repeat(201), hidden_reason),
      ("", plain_reason),
      ("\u{200b}...", plain_reason),
      ("a".repeat(201), plain_reason),
    ] {
      for (list, entry, field, body) in [
        ("/witnesses", "/witnesses/1", "name", name_json("name", name)),
        ("/documents", "/documents/1", "title", name_json("title", name)),
        ("/claims", "/claims/1", "title", name_json("title", name)),
        ("/claims/1/points", "/points/1", "text", point_json(name)),
        ("/motions", "/motions/1", "title", motion_json(name, "pending", lee)),
      ] {
        expect_refusal(lawyer.post(list, body), field, reason)
        expect_refusal(lawyer.put(entry, body), field, reason)
      }

      expect_refusal(lawyer.put("/motions/1", name_json("title", name)), "title", reason)
      expect_refusal(lawyer.client.post("/cases", name_json("title", name)), "title", reason)
      account = json.object().put("name", name).put("role", "member").finish()
      expect_refusal(admin().post("/accounts", account), "name", reason)
    }
  })
}

// ## Cases that the first release saved

// Starts the server on a database of the first release's, which holds the admin's case with these
// rows in it.
fn with_saved_case(rows: Sql, scene: fn(Desk)) {
  case: Sql = """
    with opened as (insert into case_file (title) values ('Ewing v Barnes'))
    insert into case_member (case_id, account_id, role) values (1, 1, 'lawyer')
    """
  test_db.run(main.main, database.Migrations.steps[..9], inserts: [case, rows], () => {
    scene(Desk { client: admin(), path: "/cases/1" })
  })
}

test "a name that's already saved is compared in the same way" {
  ewing: Sql = "insert into witness (case_id, name, name_key) values (1, 'J.R. Ewing', 'j r ewing')"
  with_saved_case(ewing, lawyer => {
    expect lawyer.post("/witnesses", name_json("name", "JR Ewing")).status() == 409
  })
}

// Each of the four lists has one name twice, as its entries 1 and 2.
const saved_twins: Sql = """
  insert into witness (case_id, name, name_key)
    values (1, 'J.R. Ewing', 'j r ewing'), (1, 'JR Ewing', 'jr ewing');
  insert into document (case_id, title, name_key)
    values (1, 'Exhibit 12', 'exhibit 12'), (1, 'Exhibit12', 'exhibit12');
  insert into claim (case_id, title, name_key)
    values (1, 'U.C.C. warranty', 'u c c warranty'), (1, 'UCC warranty', 'ucc warranty');
  insert into point (case_id, claim_id, sources_wanted, text, name_key)
    values (1, 1, 2, 'Made in the U.S.', 'made in the u s'), (1, 1, 1, 'Made in the US', 'made in the us');
  insert into passage (case_id, document_id, witness_id, first_page, last_page, text)
    values (1, 1, 1, 3, 3, 'I saw it.'), (1, 2, 2, 7, 7, 'I saw it.');
  insert into link (case_id, point_id, passage_id, stance)
    values (1, 1, 1, 'supports'), (1, 1, 2, 'supports')
  """

test "a case that holds a name twice has the findings that it had" {
  with_saved_case(saved_twins, lawyer => {
    expect lawyer.get("/gaps").body.lines() == [
      "2 findings follow on the gaps in the evidence.",
      `In "U.C.C. warranty", the point "Made in the US" has no support in any document.`,
      `The claim "UCC warranty" lists no points to prove, so it has no evidence.`,
    ]
    expect lawyer.get("/chart").body.lines() == [
      "3 findings follow on the evidence.",
      `In "U.C.C. warranty", the point "Made in the U.S" has enough support, from J.R. Ewing and JR Ewing at page 3 of Exhibit 12, and page 7 of Exhibit12.`,
      `In "U.C.C. warranty", the point "Made in the US" has no support in any document.`,
      `The claim "UCC warranty" lists no points to prove, so it has no evidence.`,
    ]
  })
}

test "a name that's saved twice can be kept or merged, but not entered a third time" {
  with_saved_case(saved_twins, lawyer => {
    expect lawyer.put("/points/1", point_json("Made in the U.S.", 3)).status() == 200
    expect lawyer.put("/points/2", point_json("Made in the US", 3)).status() == 200
    expect lawyer.put("/witnesses/2", name_json("name", "JR Ewing")).status() == 200
    expect lawyer.put("/claims/2", name_json("title", "UCC warranty")).status() == 200
    expect lawyer.put("/documents/2", name_json("title", "Exhibit12")).status() == 200
    lawyer.exclude(2)

    expect lawyer.post("/witnesses", name_json("name", "J R Ewing")).status() == 409
    expect lawyer.put("/witnesses/2", name_json("name", "JR EWING")).status() == 409
    expect lawyer.put("/points/2", point_json("Made in the US!", 9)).status() == 409
    expect lawyer.get("/claims/1/points").int_at("items.1.sources_wanted") == 3

    expect lawyer.put("/passages/2", passage_json(1, 7)).status() == 200
    expect lawyer.delete("/witnesses/2").status() == 204
    expect lawyer.post("/witnesses", name_json("name", "JR Ewing")).status() == 409
    expect lawyer.put("/witnesses/1", name_json("name", "JR Ewing")).status() == 200
  })
}

// ## Any spelling of any name

// No two of these are the same name. They leave out all that makes no difference, and have a space
// only where it keeps two numbers apart.
const bare_names: List<Text> = [
  "jrewing", "jewing", "uccwarranty", "madeintheus", "o'neil", "oneil", "oneil'", "zoë", "zoe",
  "annlee", "ann-lee", "ann;lee", "?annlee", "exhibit12", "exhibit1 2", "exhibit1:2", "exhibit1a2",
  "millî", "milli", "王伟", "مستند١٢", "مستند١ ٢", "مستند1 ٢",
]

const spacing: List<Text> = [" ", ".", ",", ". ", ", ", "  ", "\u{a0}", "\u{3000}"]
const apostrophes: List<Text> = ["'", "’", "‘", "ʼ"]
const endings: List<Text> = ["", "", ".", "!", "?", ",", ";", ":", " ?! ", ";\u{200b}"]

fn pick(edit rng: Rng, choices: [Text]) -> Text { rng.choice(choices) else panic("no choices") }

// Writes a name in one of the ways that leave it the same.
fn spell(edit rng: Rng, bare_name: Str) -> Text {
  var spelled = "", follows_digit = false
  for c in unicode.nfd(bare_name).chars {
    is_inside_number = follows_digit and unicode.is_digit(c)
    if not is_inside_number and rng.chance(0.3) { spelled.add(pick(edit rng, spacing)) }
    if rng.chance(0.1) { spelled.add("\u{200b}") }
    spelled.add(match c {
      ' ' => pick(edit rng, spacing)
      '\'' => pick(edit rng, apostrophes)
      'i' => pick(edit rng, ["i", "İ", "I", "ı"])  // Turkish pairs the first two, and the last two.
      else => pick(edit rng, ["{c}", unicode.upper("{c}")])
    })

    follows_digit = unicode.is_digit(c)
  }

  spelled.add(pick(edit rng, endings))
  if rng.chance(0.5) { unicode.nfc(spelled) } else { spelled }
}

table NameList | path: Str          | entry_path: Str | field: Str {
  witnesses    | "/witnesses"       | "/witnesses"    | "name"
  documents    | "/documents"       | "/documents"    | "title"
  claims       | "/claims"          | "/claims"       | "title"
  points       | "/claims/1/points" | "/points"       | "text"
}

fn NameList.body(self, name: Str) -> Text {
  if self == :points { point_json(name) } else { name_json(@field, name) }
}

data Entry { id: Int, bare_name: Text, typed: Text }

fn NameList.saved_entries(self) -> List<Entry> {
  (bare_name, first, second) = match self {
    :witnesses => ("jrewing", "J.R. Ewing", "JR Ewing")
    :documents => ("exhibit12", "Exhibit 12", "Exhibit12")
    :claims => ("uccwarranty", "U.C.C. warranty", "UCC warranty")
    :points => ("madeintheus", "Made in the U.S.", "Made in the US")
  }

  [Entry { id: 1, bare_name, typed: first }, Entry { id: 2, bare_name, typed: second }]
}

// Adds or renames an entry at random, both on the server and in `entries`.
fn try_a_name(edit rng: Rng, lawyer: Desk, list: NameList, edit entries: List<Entry>) {
  at = rng.below(entries.size)
  entry = copy entries[at]
  bare_name = if rng.chance(0.2) { copy entry.bare_name } else { pick(edit rng, bare_names) }
  typed = spell(edit rng, bare_name)

  if rng.chance(0.5) {
    is_taken = entries.any(other => other.bare_name == bare_name)
    reply = lawyer.post(list.path, list.body(typed))
    expect reply.status() == if is_taken { 409 } else { 201 }
    if not is_taken {
      entries.push(Entry { id: reply.int_at("id"), bare_name, typed })
    }
  } else {
    is_taken = typed != entry.typed
      and entries.any(other => other.id != entry.id and other.bare_name == bare_name)
    reply = lawyer.put("{list.entry_path}/{entry.id}", list.body(typed))
    expect reply.status() == if is_taken { 409 } else { 200 }
    if not is_taken { entries[at] = Entry { id: entry.id, bare_name, typed } }
  }
}

test "a name is refused exactly when another entry has it, however either is spelled" (seed: u64) {
  set_time_limit(5m)
  with_saved_case(saved_twins, lawyer => {
    var rng = random.new(seed)
    for list in NameList.all {
      var entries = list.saved_entries()
      for _ in 0..25 { try_a_name(edit rng, lawyer, list, edit entries) }

      listed = lawyer.get(list.path)
      expect listed.int_at("items.size") == entries.size
      for index, entry in entries {
        expect listed.text_at("items.{index}.{list.field}") == entry.typed
      }
    }
  })
}

test "a name is the same in capitals and in small letters, in every alphabet" {
  letters = List
    .filled_by(0x110000, code => Char.of(u32(code)))
    .filter_map(c => c)
    .filter(c => unicode.category(c) is :uppercase_letter | :lowercase_letter | :titlecase_letter)
  with_server(() => {
    lawyer = open_case(add_account("ann"))
    for index, run in letters.chunks(50) {
      name = "{index} " + run.map(c => "{c}").join("")
      _ = lawyer.add_witness(name)
      for respelled in [unicode.upper(name), unicode.lower(name)] {
        expect lawyer.post("/witnesses", name_json("name", respelled)).status() == 409
      }
    }
  })
}

// The endings are taken from how findings are worded, so that the two can't drift apart.
test "an ending makes another name only if findings read it out" {
  with_server(() => {
    lawyer = open_case(add_account("ann"))
    _ = lawyer.add_witness("Ana Ortiz")
    for code in 0..0x3100 {
      c = Char.of(u32(code)) else continue
      if c.is_unsafe_to_print() { continue }
      name = "Ana Ortiz{c}"
      if inside_sentence(name) == "Ana Ortiz" {
        expect lawyer.post("/witnesses", name_json("name", name)).status() == 409
      } else if code < 128 and not c.is_digit() and not unicode.is_letter(c) {
        expect lawyer.post("/witnesses", name_json("name", name)).status() == 201
      }
    }
  })
}

test "spacing keeps two numbers apart in every script" {
  set_time_limit(2m)
  with_server(() => {
    lawyer = open_case(add_account("ann"))
    ranges = unicode.category_ranges("Nd") else panic("Nd is the category of digits")
    for range in ranges.chunks(2) {
      [first, last] = range.map(code => Char.of(u32(code)) else panic("not a character")) else {
        panic("a range has two ends")
      }

      _ = lawyer.add_document("Exhibit {first}{last}")
      expect lawyer.post("/documents", name_json("title", "Exhibit {first}.{last}")).status() == 201
    }
  })
}
