// Edits a case by every route that can change a report, and compares it with the model after each.
import json
import keys
import random { Rng }
import server/scenarios { Reply, kill, start }
import ./bodies { name_json, passage_json, point_json }
import ./helpers { Desk, test_keys, with_server }
import ./model { Amendment, Case, Entity, Link, Motion, Passage, Point, Target }
import ./model_steps { ask, enter, enter_link, enter_motion, enter_passage, replace_motion }

with scenarios, Keys, keys.KeyChecks = test_keys()

type Edit =
  | add_claim
  | rename_claim
  | delete_claim
  | add_point
  | replace_point
  | delete_point
  | add_witness
  | rename_witness
  | delete_witness
  | merge_witness
  | add_document
  | rename_document
  | delete_document
  | exclude
  | readmit
  | add_passage
  | replace_passage
  | correct_passage
  | delete_passage
  | link
  | change_stance
  | unlink
  | add_motion
  | replace_motion
  | amend_motion
  | delete_motion
  | restart

fn any_passage(edit rng: Rng, id: Int, document_id: Int, witness_id: Int) -> Passage {
  first_page = 1 + rng.below(20)
  Passage { id, document_id, witness_id, first_page, last_page: first_page + rng.below(4) }
}

fn any_target(edit rng: Rng, case: Case) -> Target {
  (document_id, first_page) = (any_id(case.documents, edit rng), 1 + rng.below(20))
  match rng.below(6) {
    0 => Target { witness_id: any_id(case.witnesses, edit rng) }
    1 => Target { document_id }
    2 => Target { document_id, first_page }
    else => Target { document_id, first_page, last_page: first_page + rng.below(8) }
  }
}

fn any_motion(edit rng: Rng, case: Case, id: Int, name: Str) -> Motion {
  statuses: List<Text> = ["pending", "granted", "denied"]
  targets = List.filled_by(1 + rng.below(3), _ => any_target(edit rng, case))
  Motion { id, name, status: statuses[rng.below(3)], targets }
}

// Every list has enough in it to outlast the deletions, and a passage may bear on several points.
fn busy_case(edit rng: Rng) -> Case {
  var case = Case {}
  for id in 1..=3 {
    case.claims.push(Entity { id, name: "Claim {id}" })
    case.witnesses.push(Entity { id, name: "Witness {id}" })
    case.documents.push(Entity { id, name: "Exhibit {id}" })
  }

  for id in 1..=6 {
    case.points.push(Point {
      id,
      claim_id: 1 + id % 3,
      name: "Point {id}",
      wanted: 1 + rng.below(2),
    })

    case.passages.push(any_passage(edit rng, id, 1 + rng.below(3), 1 + rng.below(3)))
  }

  for point_id in 1..=6 {
    for passage_id in 1..=6 {
      if rng.below(2) == 0 {
        case.links.push(Link { point_id, passage_id, supports: rng.below(4) > 0 })
      }
    }
  }

  for id in 1..=2 {
    case.motions.push(any_motion(edit rng, case, id, "Motion {id}"))
  }

  case
}

fn rename(edit entities: List<Entity>, edit rng: Rng, name: Str) -> Int {
  edit chosen = entities[rng.below(entities.size)]
  chosen.name = name
  chosen.id
}

fn any_id(entities: [Entity], edit rng: Rng) -> Int { entities[rng.below(entities.size)].id }

// Deletes the entry from both, unless a passage or a motion names it, when the server has to
// refuse.
fn delete_unless(is_used: Bool, edit entities: List<Entity>, id: Int, reply: Reply) {
  expect reply.status() == if is_used { 409 } else { 204 }
  if not is_used { entities.retain(each => each.id != id) }
}

// Makes the edit on the server and in the model. `name` is one that the case doesn't have yet.
fn apply(step: Edit, desk: Desk, edit case: Case, edit rng: Rng, name: Str) {
  claim_id = any_id(case.claims, edit rng)
  witness_id = any_id(case.witnesses, edit rng)
  document_id = any_id(case.documents, edit rng)
  (point_at, passage_at) = (rng.below(case.points.size), rng.below(case.passages.size))
  (point_id, passage_id) = (case.points[point_at].id, case.passages[passage_at].id)
  wanted = 1 + rng.below(3)
  motion_at = rng.below(case.motions.size)
  targets = case.motions.flat_map(motion => motion.targets)
  match step {
    :add_claim => case.claims.push(Entity { id: desk.add_claim(name), name })
    :rename_claim => {
      id = rename(edit case.claims, edit rng, name)
      expect desk.put("/claims/{id}", name_json("title", name)).status() == 200
    }
    :delete_claim => {
      expect desk.delete("/claims/{claim_id}").status() == 204
      case.claims.retain(each => each.id != claim_id)
      case.points.retain(each => each.claim_id != claim_id)
    }
    :add_point =>
      case.points.push(Point { id: desk.add_point(claim_id, name, wanted), claim_id, name, wanted })
    :replace_point => {
      expect desk.put("/points/{point_id}", point_json(name, wanted)).status() == 200
      case.points[point_at] = Point { ..case.points[point_at], name, wanted }
    }
    :delete_point => {
      expect desk.delete("/points/{point_id}").status() == 204
      case.points.retain(each => each.id != point_id)
    }
    :add_witness => case.witnesses.push(Entity { id: desk.add_witness(name), name })
    :rename_witness => {
      id = rename(edit case.witnesses, edit rng, name)
      expect desk.put("/witnesses/{id}", name_json("name", name)).status() == 200
    }
    :delete_witness => {
      is_used = case.passages.any(each => each.witness_id == witness_id)
        or targets.any(each => each.witness_id == witness_id)
      delete_unless(
        is_used,
        edit case.witnesses,
        witness_id,
        desk.delete("/witnesses/{witness_id}"),
      )
    }
    :merge_witness => {
      kept_id = any_id(case.witnesses.filter(each => each.id != witness_id), edit rng)
      expect desk.merge(witness_id, kept_id).status() == 200
      case.merge(witness_id, kept_id)
    }
    :add_document => case.documents.push(Entity { id: desk.add_document(name), name })
    :rename_document => {
      id = rename(edit case.documents, edit rng, name)
      expect desk.put("/documents/{id}", name_json("title", name)).status() == 200
    }
    :delete_document => {
      is_used = case.passages.any(each => each.document_id == document_id)
        or targets.any(each => each.document_id == document_id)
      delete_unless(
        is_used,
        edit case.documents,
        document_id,
        desk.delete("/documents/{document_id}"),
      )
      if not is_used { case.excluded.retain(id => id != document_id) }
    }
    :exclude => {
      desk.exclude(document_id)
      case.excluded.push_unique(document_id)
    }
    :readmit => {
      id = rng.choice(case.excluded) else document_id
      is_refused = case.is_ruled_out(id)
      expect desk.delete("/documents/{id}/exclusion").status() == if is_refused { 409 } else { 200 }
      if not is_refused { case.excluded.retain(each => each != id) }
    }
    :add_passage => {
      new = any_passage(edit rng, 0, document_id, witness_id)
      case.passages.push(Passage { ..new, id: enter_passage(desk, new) })
    }
    :replace_passage => {
      new = any_passage(edit rng, passage_id, case.passages[passage_at].document_id, witness_id)
      body = passage_json(witness_id, new.first_page, new.last_page)
      expect desk.put("/passages/{passage_id}", body).status() == 200
      case.passages[passage_at] = new
    }
    :correct_passage => {
      first_page = case.passages[passage_at].first_page + rng.below(2)
      corrected = case.passages[passage_at].starting_at(first_page)
      reply = desk.put("/passages/{passage_id}", passage_json(witness_id, first_page))
      expect reply.status() == if corrected is none { 400 } else { 200 }
      if corrected is some(new) { case.passages[passage_at] = Passage { ..new, witness_id } }
    }
    :delete_passage => {
      expect desk.delete("/passages/{passage_id}").status() == 204
      case.passages.retain(each => each.id != passage_id)
    }
    :link => set_link(desk, edit case, Link { point_id, passage_id, supports: true })
    :change_stance => if rng.choice(case.links) is some(link) {
      set_link(desk, edit case, Link { ..link, supports: not link.supports })
    }
    :unlink => if not case.links.is_empty() {
      gone = case.links.remove(rng.below(case.links.size))
      expect desk.delete("/points/{gone.point_id}/links/{gone.passage_id}").status() == 204
    }
    :add_motion => {
      new = any_motion(edit rng, case, 0, name)
      case.motions.push(Motion { ..new, id: enter_motion(desk, new) })
    }
    :replace_motion => {
      case.motions[motion_at] = any_motion(edit rng, case, case.motions[motion_at].id, name)
      replace_motion(desk, case.motions[motion_at])
    }
    :amend_motion => {
      id = case.motions[motion_at].id
      new = any_motion(edit rng, case, id, name)
      fields = 1 + rng.below(6)  // It has a bit for each, and one or two are set.
      sent = Amendment {
        title: if fields & 1 != 0 { new.name } else { none },
        status: if fields & 2 != 0 { new.status } else { none },
        targets: if fields & 4 != 0 { new.targets } else { none },
      }

      expect desk.put("/motions/{id}", json.encode(sent)).status() == 200
      case.motions[motion_at].amend(sent)
    }
    :delete_motion =>
      expect desk.delete("/motions/{case.motions.remove(motion_at).id}").status() == 204
    :restart => {
      kill()
      start([])
    }
  }

  // A link goes with its point or its passage.
  case.links = case.links.filter(link => {
    case.points.any(each => each.id == link.point_id)
      and case.passages.any(each => each.id == link.passage_id)
  })
}

fn set_link(desk: Desk, edit case: Case, link: Link) {
  enter_link(desk, link)
  case.links.retain(each => each.point_id != link.point_id or each.passage_id != link.passage_id)
  case.links.push(link)
}

// Each run makes every kind of edit, in another order.
test "the reports follow a case as it's edited" (seed: u64) {
  set_time_limit(5m)
  with_server(() => {
    var rng = random.new(seed), case = busy_case(edit rng), steps = Edit.all.map(step => step)
    desk = enter(case)
    steps.push(:exclude)  // With a second, more of the other edits meet an excluded document.
    rng.shuffle(edit steps)
    for index, step in steps {
      apply(step, desk, edit case, edit rng, "Addition {index}")
      expect ask(desk, "/chart") == case.chart()
    }

    expect ask(desk, "/gaps") == case.gaps()
    for each in case.documents {
      expect ask(desk, "/documents/{each.id}/if-excluded") == case.losses(each.id)
    }

    expect ask(desk, "/worst-case") == case.worst_case()
    for each in case.motions {
      expect ask(desk, "/motions/{each.id}/if-granted")
        == case.if_granted(motion => motion.id == each.id)
    }

    expect desk.exclusions("/documents")
      == case.documents.map(each => case.excluded.has(each.id) or case.is_ruled_out(each.id))
    for point in case.points {
      linked = case.passages.filter(passage => {
        case.links.any(link => link.point_id == point.id and link.passage_id == passage.id)
      })

      expect desk.exclusions("/points/{point.id}/links") == linked.map(each => case.excludes(each))
    }

    for each in case.claims {
      expect ask(desk, "/gaps?claim_id={each.id}")
        == case.gaps().filter(entry => entry.claim_id == each.id)
      expect ask(desk, "/chart?claim_id={each.id}")
        == case.chart().filter(entry => entry.claim_id == each.id)
    }
  })
}
