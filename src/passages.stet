// The routes for passages. Each is on some pages of one document, and originates with one witness.
import error
import json { Json }
import sql { Row }
import server/db { Page, Tx }
import server/http { Created }
import server/row
import server/row_ids { Id }
import server/verbs { Verbs }
import ./access { Login, Member, Passages }
import ./coverage { Place }
import ./entries { Paging }
import ./evidence { PageNumber }
import ./rulings

pub fn add_routes(edit router: http.Router<Login>) {
  router.query("GET /cases/:case_id/documents/:id/passages", list_passages)
  router.change("POST /cases/:case_id/documents/:id/passages", add_passage)
  router.change("PUT /cases/:case_id/passages/:id", amend_passage)
  router.change("DELETE /cases/:case_id/passages/:id", delete_passage)
}

type Quotation = Text
  where not it.is_blank() and it.char_count() <= 10_000, "must have 1 to 10,000 characters"

pub data Passage is Json, Row {
  id: Id<Passages>,
  document_id: Int,
  witness_id: Int,
  first_page: Int,
  last_page: Int,
  text: Text,
}

data PassageInput is Json {
  witness_id: Int,
  first_page: PageNumber,
  last_page: PageNumber? = none,
  text: Quotation,
}

fn PassageInput.check_page_order(self) {
  if @last_page is some(page) and page < @first_page {
    fail error.with_field(error.bad_request("can't be before first_page"), "last_page")
  }
}

// Returns where a passage is after this edit, or none if the edit doesn't say where it would end.
fn PassageInput.place_after(self, before: Place) -> Place? {
  // An edit that gives a passage no new page never changes its pages.
  claim if @first_page == before.first_page
      and (@last_page is none or @last_page == before.last_page) {
    result == Place { ..before, witness_id: @witness_id }
  }

  // A passage never shrinks or grows unless its last page is given.
  claim if @last_page is none and result is some(after) {
    after.last_page - after.first_page == before.last_page - before.first_page
  }

  // What's given always applies.
  claim if result is some(after) {
    after.witness_id == @witness_id
      and after.first_page == @first_page
      and (@last_page is none or @last_page == after.last_page)
  }

  claim (result is none)
    == (@last_page is none
      and @first_page != before.first_page
      and before.first_page != before.last_page)

  last_page = if @last_page is some(page) {
    page
  } else if @first_page == before.first_page {
    before.last_page
  } else if before.first_page == before.last_page {
    @first_page
  } else {
    return none
  }

  Place { ..before, witness_id: @witness_id, first_page: @first_page, last_page }
}

// Whether this edit gives another witness or another page, even if it can't be placed.
fn PassageInput.asks_to_move(self, before: Place) -> Bool {
  claim result == (@place_after(before) != before)

  @witness_id != before.witness_id
    or @first_page != before.first_page
    or (@last_page is some(page) and page != before.last_page)
}

fn check_witness(edit tx: Tx, member: Member, id: Int) {
  found = tx.one<Int>("select id from {access.witnesses(member)} where id = {id}")
  _ = error.check_field("witness_id", found, "isn't a witness in this case")
}

fn list_passages(member: Member, edit tx: Tx, id: Int, paging: Paging) -> Page<Passage> {
  entries.check_exists(edit tx, access.documents(member), id)
  tx.page<Passage>(access.passages(member).where("document_id = {id}"), "id", paging.page())
}

fn add_passage(member: Member, edit tx: Tx, id: Int, new: PassageInput) -> Created<Passage> {
  entries.check_exists(edit tx, access.documents(member), id)
  check_witness(edit tx, member, new.witness_id)
  new.check_page_order()
  last_page = new.last_page else new.first_page
  Created(row.required(tx.execute_one<Passage>("""
    insert into {access.passages(member)} (document_id, witness_id, first_page, last_page, text)
    values ({id}, {new.witness_id}, {new.first_page}, {last_page}, {new.text})
    returning *
    """)))
}

fn amend_passage(member: Member, edit tx: Tx, id: Int, new: PassageInput) -> Passage {
  check_witness(edit tx, member, new.witness_id)
  new.check_page_order()
  before = error.found(tx.one<Place>("select * from {access.passages(member)} where id = {id}"))

  // Someone who may not move the passage gets 403 before she's asked for a missing last page, since
  // sending one wouldn't help her.
  passages = if new.asks_to_move(before) {
    access.passages_to_move(member, before, rulings.granted(edit tx, member))
  } else {
    access.passages(member)
  }

  place = error.check_field(
    "last_page",
    new.place_after(before),
    "is needed to move a passage that has several pages",
  )
  error.found(tx.execute_one<Passage>("""
    update {passages}
    set witness_id = {place.witness_id}, first_page = {place.first_page},
      last_page = {place.last_page}, text = {new.text}
    where id = {id} returning *
    """))
}

// Its links go with it.
fn delete_passage(member: Member, edit tx: Tx, id: Int) {
  tx.must_change("delete from {access.passages(member)} where id = {id}")
}
