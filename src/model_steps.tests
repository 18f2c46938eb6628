// Steps that enter a case from model.tests on the server, and read its reports back in the model's
// terms.
import json { Json }
import ./helpers { Desk, add_account, open_case }
import ./model { Case, Entry, Link, Motion, Passage }

data Answer is Json { opening: Text, count: Int, findings: List<Entry> }

// This also checks that the spoken form has the same findings, after their count.
pub fn entries(as_json: Str, spoken: Str) -> List<Entry> {
  answer = json.decode<Answer>(as_json)
  expect answer.count == answer.findings.size
    and answer.opening.starts_with("{answer.count} finding")
  expect spoken
    == answer.opening + "\n" + answer.findings.map(entry => entry.sentence + "\n").join("")
  answer.findings
}

pub fn ask(desk: Desk, path: Str) -> List<Entry> {
  entries(desk.wanting_json().get(path).body, desk.get(path).body)
}

pub fn enter_passage(desk: Desk, passage: Passage) -> Int {
  desk.add_passage(passage.document_id, passage.witness_id, passage.first_page, passage.last_page)
}

pub fn enter_link(desk: Desk, link: Link) {
  desk.link(link.point_id, link.passage_id, if link.supports { "supports" } else { "contradicts" })
}

fn targets_json(motion: Motion) -> Text {
  motion.targets.map(target => json.encode(target)).join(",")
}

pub fn enter_motion(desk: Desk, motion: Motion) -> Int {
  desk.add_motion(motion.name, motion.status, targets_json(motion))
}

pub fn replace_motion(desk: Desk, motion: Motion) {
  desk.put_motion(motion.id, motion.name, motion.status, targets_json(motion))
}

pub fn enter(case: Case) -> Desk {
  desk = open_case(add_account("ann"))
  for each in case.claims { expect desk.add_claim(each.name) == each.id }
  for each in case.points {
    expect desk.add_point(each.claim_id, each.name, each.wanted) == each.id
  }

  for each in case.witnesses { expect desk.add_witness(each.name) == each.id }
  for each in case.documents { expect desk.add_document(each.name) == each.id }
  for each in case.passages { expect enter_passage(desk, each) == each.id }
  for each in case.links { enter_link(desk, each) }
  for each in case.motions { expect enter_motion(desk, each) == each.id }
  desk
}
