// A report reads all of a case's claims, points, links and motions at once, so each has a limit.
import error
import server/db { Tx }
import server/row
import ./access { Member }

const max_claims = 200
const max_points = 2_000
const max_links = 20_000
const max_motions = 200

// The member's case is locked until the change ends, so the count can't go stale.
pub fn check_room_for_claim(edit tx: Tx, member: Member) {
  count = row.required(tx.one<Int>("select count(*) from {access.claims(member)}"))
  if count >= max_claims {
    fail error.conflict("This case has no room for another claim.", code: "full")
  }
}

pub fn check_room_for_point(edit tx: Tx, member: Member) {
  count = row.required(tx.one<Int>("select count(*) from {access.points(member)}"))
  if count >= max_points {
    fail error.conflict("This case has no room for another point.", code: "full")
  }
}

pub fn check_room_for_link(edit tx: Tx, member: Member) {
  count = row.required(tx.one<Int>("select count(*) from {access.links(member)}"))
  if count >= max_links {
    fail error.conflict("This case has no room for another link.", code: "full")
  }
}

pub fn check_room_for_motion(edit tx: Tx, member: Member) {
  count = row.required(tx.one<Int>("select count(*) from {access.motions(member)}"))
  if count >= max_motions {
    fail error.conflict("This case has no room for another motion.", code: "full")
  }
}
