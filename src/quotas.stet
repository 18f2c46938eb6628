// A report reads all of a case's claims, points, links and motions at once, so each has a limit.
import error
import sql
import server/db { Tx }
import server/row
import ./access { Member }

pub table Quota | limit: Int | noun: Literal {
  claims        | 200        | "claim"
  points        | 2_000      | "point"
  links         | 20_000     | "link"
  motions       | 200        | "motion"
}

// The member's case is locked until the change ends, so the count can't go stale.
pub fn check_room(edit tx: Tx, member: Member, quota: Quota) {
  count: sql.Statement<Int> = match quota {
    :claims => "select count(*) from {access.claims(member)}"
    :points => "select count(*) from {access.points(member)}"
    :links => "select count(*) from {access.links(member)}"
    :motions => "select count(*) from {access.motions(member)}"
  }

  if row.required(tx.one<Int>(count)) >= quota.limit {
    fail error.conflict("This case has no room for another {quota.noun}.", code: "full")
  }
}
