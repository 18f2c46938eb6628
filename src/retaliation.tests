// The case that the scenes about motions, rulings and merges start from. It comes in three sizes,
// each made from the one before, so an entry has the same id in all of them.
import ./bodies { excluding, passage_json, striking }
import ./helpers { Desk, add_account, open_case }

// Points
pub const she_complained = 1
pub const manager_knew = 2

// Witnesses
pub const ana_ortiz = 1
pub const dina_shah = 2
pub const carl_webb = 3
pub const a_ortiz = 4
pub const mr_webb = 5

// Documents
pub const ortiz_deposition = 1
pub const exhibit_12 = 2
pub const webb_deposition = 3
pub const ortiz_declaration = 4

// Passages, by their witness and their first page. A point's links are listed in this order.
pub const ortiz_at_14 = 1
pub const shah_at_1 = 2
pub const webb_at_40 = 3
pub const ortiz_at_2 = 4
pub const ortiz_at_22 = 5
pub const webb_at_41 = 6

// Returns the desks of the case's lawyer and its paralegal. "She complained" has just the two
// sources that it wants, Ana Ortiz and Dina Shah, and Carl Webb contradicts it.
pub fn open() -> (Desk, Desk) {
  lawyer = open_case(add_account("ann"))
  expect lawyer.add_point(lawyer.add_claim("Retaliation"), "She complained", 2) == she_complained
  expect ["Ana Ortiz", "Dina Shah", "Carl Webb"].map(name => lawyer.add_witness(name))
    == [ana_ortiz, dina_shah, carl_webb]
  expect ["Ortiz deposition", "Exhibit 12", "Webb deposition"].map(
    title => lawyer.add_document(title)
  ) == [ortiz_deposition, exhibit_12, webb_deposition]

  expect lawyer.add_passage(ortiz_deposition, ana_ortiz, 14, 16) == ortiz_at_14
  expect lawyer.add_passage(exhibit_12, dina_shah, 1) == shah_at_1
  expect lawyer.add_passage(webb_deposition, carl_webb, 40) == webb_at_40
  for passage in [ortiz_at_14, shah_at_1] { lawyer.link(she_complained, passage) }
  lawyer.link(she_complained, webb_at_40, "contradicts")
  (lawyer, lawyer.add_member(add_account("bo")))
}

// Ana Ortiz repeats herself in a declaration. "Her manager knew" wants one source and has both
// women, and it's now the point that Carl Webb contradicts.
pub fn open_with_second_point() -> (Desk, Desk) {
  (lawyer, paralegal) = open()
  expect lawyer.add_point(1, "Her manager knew", 1) == manager_knew
  expect lawyer.add_document("Ortiz declaration") == ortiz_declaration
  expect lawyer.add_passage(ortiz_declaration, ana_ortiz, 2) == ortiz_at_2
  expect lawyer.add_passage(ortiz_deposition, ana_ortiz, 22) == ortiz_at_22

  lawyer.link(she_complained, ortiz_at_2)
  for passage in [shah_at_1, ortiz_at_22] { lawyer.link(manager_knew, passage) }
  lawyer.unlink(she_complained, webb_at_40)
  lawyer.link(manager_knew, webb_at_40, "contradicts")
  (lawyer, paralegal)
}

// Ana Ortiz's later passages are under "A. Ortiz", and "Mr. Webb" repeats Carl Webb. Dina Shah no
// longer supports "She complained", so its two sources are one person.
pub fn open_with_duplicates() -> (Desk, Desk) {
  (lawyer, paralegal) = open_with_second_point()
  expect ["A. Ortiz", "Mr. Webb"].map(name => lawyer.add_witness(name)) == [a_ortiz, mr_webb]
  for (passage, page) in [(ortiz_at_2, 2), (ortiz_at_22, 22)] {
    expect lawyer.put("/passages/{passage}", passage_json(a_ortiz, page)).status() == 200
  }

  expect lawyer.add_passage(webb_deposition, mr_webb, 41) == webb_at_41
  lawyer.link(manager_knew, webb_at_41, "contradicts")
  lawyer.unlink(she_complained, shah_at_1)
  (lawyer, paralegal)
}

// The gaps of the smallest case, once Ana Ortiz's passage is excluded.
pub const gaps_without_ortiz: List<Text> = [
  "3 findings follow on the gaps in the evidence.",
  `In "Retaliation", the point "She complained" has only 1 of the 2 sources wanted, from Dina Shah at page 1 of Exhibit 12.`,
  `The claim "Retaliation" depends on one witness, Dina Shah, for the point "She complained", at page 1 of Exhibit 12.`,
  `In "Retaliation", the point "She complained" is contradicted by Carl Webb at page 40 of Webb deposition.`,
]

pub const gaps_with_second_point: List<Text> = [
  "1 finding follows on the gaps in the evidence.",
  `In "Retaliation", the point "Her manager knew" is contradicted by Carl Webb at page 40 of Webb deposition.`,
]

// Targets that together cover both of Ana Ortiz's passages on "She complained", and no others.
pub const hearsay: Text = "{striking(ortiz_deposition, 16, 21)},{excluding(ortiz_declaration)}"
