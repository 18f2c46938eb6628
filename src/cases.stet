// The routes for cases and their members.
import json { Json }
import sql { Row }
import server/db { Page, Tx }
import server/http { Created, SignedIn }
import server/row
import server/row_ids { Id }
import server/verbs { Verbs }
import ./access { CaseRole, Cases, Login, Member }
import ./entries { Paging }
import ./names { Name }

pub fn add_routes(edit router: http.Router<Login>) {
  router.read("GET /cases", list_cases)
  router.change("POST /cases", open_case)
  router.query("GET /cases/:case_id/members", list_members)
  router.change("PUT /cases/:case_id/members/:account_id", set_member)
  router.change("DELETE /cases/:case_id/members/:account_id", remove_member)
}

data Case is Json, Row { id: Id<Cases>, title: Text }
data NewCase is Json { title: Name }

fn open_case(caller: SignedIn<Login>, edit tx: Tx, new: NewCase) -> Created<Case> {
  opened = access.open_case(edit tx, caller, new.title)
  Created(row.required(tx.one<Case>("select * from {opened}")))
}

fn list_cases(caller: SignedIn<Login>, paging: Paging) -> Page<Case> {
  db.page<Case>(access.own_cases(caller), "id", paging.page())
}

data Colleague is Json, Row { account_id: Int, name: Text, role: CaseRole }

fn list_members(member: Member, edit tx: Tx, paging: Paging) -> Page<Colleague> {
  colleagues: sql.Rows<Colleague> = """
    select seat.account_id, person.name, seat.role
    from {access.members(member)} seat join {access.member_names(member)} person on person.id = seat.account_id
    """
  tx.page<Colleague>(colleagues, "account_id", paging.page())
}

data Appointment is Json { role: CaseRole }

// The foreign key refuses an account that doesn't exist, with 409.
fn set_member(member: Member, edit tx: Tx, account_id: Int, appointment: Appointment) {
  tx.execute("""
    insert into {access.editable_members(member)} (account_id, role) values ({account_id}, {appointment.role})
    on conflict (case_id, account_id) do update set role = excluded.role
    """)
}

fn remove_member(member: Member, edit tx: Tx, account_id: Int) {
  tx.must_change("delete from {access.editable_members(member)} where account_id = {account_id}")
}
