// What the routes for a case's entries have in common.
import error
import sql { Row }
import server/db { Tx }
import server/owned

// Reads a list's `after` and `limit` from the query string.
pub type Paging = owned.Wanted<100>

data Entry is Row { id: Int }

// Fails with 404 unless one of these rows has the id.
pub fn check_exists(edit tx: Tx, rows: any sql.Readable, id: Int) {
  _ = error.found(tx.find<Entry>(rows, id))
}
