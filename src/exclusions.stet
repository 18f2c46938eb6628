// Reads documents and links together with whether they're excluded, which has two causes.
//
// - `has_own_exclusion` says that a lawyer has excluded the document by hand. Only the rows here
//   have it. It's all that's saved, in the column `document.is_excluded`.
// - `is_excluded`, in any Stet value, is the whole answer. It also counts the granted motions.
//
// A row can't be sent or reported on, and each way to get `is_excluded` from one takes the motions.
import error
import json { Json }
import sql { Row }
import server/db { Tx }
import server/row_ids { Id }
import ./access { Documents, Member }
import ./coverage { Coverage, Place, is_covered }
import ./database
import ./evidence { Link, Stance }
import ./rulings

// ## Documents

pub data DocumentRow { id: Id<Documents>, title: Text, has_own_exclusion: Bool }
pub DocumentRow is Row { has_own_exclusion as "is_excluded" }

pub data Document is Json { id: Id<Documents>, title: Text, is_excluded: Bool }

pub fn DocumentRow.to_document(self, granted: Coverage) -> Document {
  claim result.is_excluded == (@has_own_exclusion or granted.targets.has(:document(@id.value)))

  is_excluded = @has_own_exclusion or granted.has_whole_document(@id.value)
  Document { id: @id, title: @title, is_excluded }
}

// This saves reading the motions. Its caller has to know that none could change the answer.
pub fn DocumentRow.ignoring_motions(self) -> Document { @to_document(Coverage([])) }

pub fn find_document(edit tx: Tx, member: Member, id: Int) -> Document {
  error.found(tx.find<DocumentRow>(access.documents(member), id))
    .to_document(rulings.granted(edit tx, member))
}

// ## Links

pub data LinkRow is Row {
  stance: Stance,
  witness_id: Int,
  witness: Text,
  document_id: Int,
  document: Text,
  has_own_exclusion: Bool,
  first_page: Int,
  last_page: Int,
}

pub fn LinkRow.place(self) -> Place {
  Place {
    witness_id: @witness_id,
    document_id: @document_id,
    first_page: @first_page,
    last_page: @last_page,
  }
}

pub fn LinkRow.is_excluded(self, granted: Coverage) -> Bool {
  claim result == (@has_own_exclusion or is_covered(@place(), granted.targets))

  @has_own_exclusion or granted.covers(@place())
}

pub fn LinkRow.to_link(self, granted: Coverage) -> Link {
  // A granted motion excludes the same passages that asking about it sets aside (`Link.under`).
  claim result.is_excluded == (@has_own_exclusion or is_covered(result.place(), granted.targets))
  claim result.place() == @place() and result.stance == @stance

  Link {
    stance: @stance,
    witness: evidence.named(@witness_id, @witness),
    document: evidence.named(@document_id, @document),
    is_excluded: @is_excluded(granted),
    first_page: @first_page,
    last_page: @last_page,
  }
}

pub data JoinedLink is Row { link: LinkRow, point_id: Int, passage_id: Int, text: Text }

// Returns the case's links, each with its passage, witness and document, for a statement to read.
// Take only the columns that you need, since Postgres carries each through a sort of every link.
pub fn joined_links(edit tx: Tx, member: Member) -> sql.Rows<JoinedLink> {
  database.expect_large_joins(edit tx)
  """
    select link.point_id, link.stance, passage.witness_id, witness.name as witness,
      passage.document_id, document.title as document, document.is_excluded as has_own_exclusion,
      passage.first_page, passage.last_page, link.passage_id, passage.text
    from {access.links(member)}
    join {access.passages(member)} on passage.id = link.passage_id
    join {access.witnesses(member)} on witness.id = passage.witness_id
    join {access.documents(member)} on document.id = passage.document_id
    """
}
