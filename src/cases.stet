// The routes for cases.
import json { Json }
import sql { Row }
import server/db { Tx }
import server/http { Created, SignedIn }
import server/row
import server/row_ids { Id }
import server/verbs { Verbs }
import ./access { Cases }
import ./names { Name }

pub fn add_routes(edit router: http.Router<Text>) { router.change("POST /cases", open_case) }

data Case is Json, Row { id: Id<Cases>, title: Text }
data NewCase is Json { title: Name }

fn open_case(caller: SignedIn<Text>, edit tx: Tx, new: NewCase) -> Created<Case> {
  opened = access.open_case(edit tx, caller, new.title)
  Created(row.required(tx.one<Case>("select * from {opened}")))
}
