// The case that the scenes about motions start from.
import ./helpers { Desk, add_account, open_case }

// Its points, documents and witnesses. The last two are written as a motion's targets.
pub const she_complained = 1
pub const manager_knew = 2

pub const ortiz_deposition: Str = `{"document_id":1}`
pub const ortiz_declaration: Str = `{"document_id":2}`
pub const dina_shah: Str = `{"witness_id":2}`
pub const carl_webb: Str = `{"witness_id":3}`

pub const hearsay: Str = `{"document_id":1,"first_page":16,"last_page":21},{"document_id":2}`
pub const deposition_page_22: Str = `{"document_id":1,"first_page":22}`

pub const gaps_at_the_start: List<Text> = [
  "1 finding follows on the gaps in the evidence.",
  `In "Retaliation", the point "Her manager knew" is contradicted by Carl Webb at page 40 of Webb deposition.`,
]

// Returns the desks of its lawyer and its paralegal. The passages A to E have the ids 1 to 5.
pub fn open() -> (Desk, Desk) {
  lawyer = open_case(add_account("ann"))
  retaliation = lawyer.add_claim("Retaliation")
  expect lawyer.add_point(retaliation, "She complained", 2) == she_complained
  expect lawyer.add_point(retaliation, "Her manager knew", 1) == manager_knew
  for name in ["Ana Ortiz", "Dina Shah", "Carl Webb"] { _ = lawyer.add_witness(name) }
  for title in ["Ortiz deposition", "Ortiz declaration", "Exhibit 12", "Webb deposition"] {
    _ = lawyer.add_document(title)
  }

  a = lawyer.add_passage(1, 1, 14, 16)
  (b, c) = (lawyer.add_passage(2, 1, 2), lawyer.add_passage(3, 2, 1))
  (d, e) = (lawyer.add_passage(1, 1, 22), lawyer.add_passage(4, 3, 40))
  for passage in [a, b, c] { lawyer.link(she_complained, passage) }
  for passage in [c, d] { lawyer.link(manager_knew, passage) }
  lawyer.link(manager_knew, e, "contradicts")
  (lawyer, lawyer.add_member(add_account("bo")))
}
