// Who is calling, and which rows they may reach. A statement takes each table from one of these
// functions, and the library adds the owner's condition, so a handler can't forget it.

import error
import json { Json }
import keys
import sql { Row }
import server/auth
import server/db { Db, Tx }
import server/http { SignedIn, Staff }
import server/owned
import server/row_ids { Id }
import server/tables
import server/verbs
import ./coverage { Coverage, Place, is_covered }
import ./exclusions { Document }

// ## Accounts

// In order of rank, since the library knows a role by its number.
pub type Role = member | staff
pub Role is Json
pub Role is Row

// The first migration adds this account, which is staff.
const admin_id = 1

// Who signed in, and by which stored token. The admin's setting has no hash.
pub type Login { account_id: Int, token_hash: [u8; 32]? }

fn id_of(login: Login) -> Text { "{login.account_id}" }

data TokenOwner is Row { id: Int, role: Role }

// The admin's token is a setting. Every other is stored, as its hash.
pub fn sign_in(request: http.SignInRequest, admin_token: keys.Key) -> auth.SignIn<Login> {
  proof = auth.verify_key("ADMIN_TOKEN", request.bearer(), admin_token) catch e {
    return auth.key_unavailable(e)
  }

  if proof is not none {
    admin = Login { account_id: admin_id, token_hash: none }
    return auth.by_proof_lookup_with_id<Login>(proof, _ => :found(admin, Int(Role.staff)), id_of)
  }

  auth.by_hash_with_id<Login>(request.bearer(), hash => {
    owner = Accounts.whole().find_by_token<TokenOwner>("token_hash", hash) else return :unknown
    :found(Login { account_id: owner.id, token_hash: hash }, Int(owner.role))
  }, id_of)
}

pub type Accounts {}

Accounts is tables.OfMember {
  name = "account"
  member_column = "id"
}

pub fn own_account(caller: SignedIn<Login>) -> sql.Rows<Accounts> {
  Accounts.readable(caller.owner())
}

// A token can be replaced after its request has signed in, and mustn't then issue another. So
// staff's writes take turns, by locking the admin's row, and each checks its token in its turn.
pub fn accounts_for_staff(
  edit tx: Tx,
  staff: Staff<Login>,
) -> sql.Writable<Accounts, sql.Everyone> {
  accounts = Accounts.whole().for_staff(staff)
  tx.must_change("update {accounts} set name = name where id = {admin_id}")
  if staff.id.token_hash is some(hash) {
    _ = tx.one<Int>("select id from {accounts} where token_hash = {hash}") else fail error.new(401)
  }

  accounts
}

// ## Cases and their members
// Each case is a tenant. Staff are trusted, but their own token opens no case that they aren't on.

pub type Case {}
pub Case is auth.TenantKind { name = "case" }

pub type CaseRole = paralegal | lawyer
pub CaseRole is Json
pub CaseRole is Row

pub type Cases {}

Cases is tables.OfTenant {
  Tenant = Case
  name = "case_file"
  tenant_column = "id"
}

// This allows an `Id<Cases>`. A change that replies with a row's text needs one, so that the reply
// isn't repeated after the row has been deleted.
pub Cases is row_ids.Table {
  Key = Int
  fn column() -> row_ids.Column { Cases.whole().ids_in("id") }
}

data Membership is Row { role: CaseRole }

pub type Members {}

Members is tables.OfTenant {
  Tenant = Case
  name = "case_member"
  tenant_column = "case_id"
  may_cross = ["account_id"]
}

Members is tables.Admits {
  Row = Membership
  member_column = "account_id"
}

// Adds a case whose only member is its creator, as its lawyer.
pub fn open_case(edit tx: Tx, creator: SignedIn<Login>, title: Str) -> sql.Rows<Cases> {
  tables.any_owner_references<Members>()  // Any of the firm's accounts may be put on a case.
  case = Cases.add_tenant(edit tx, "title = {title}")
  account_id = creator.id.account_id
  tx.execute(
    "insert into {Members.writable(case)} (account_id, role) values ({account_id}, 'lawyer')"
  )
  Cases.readable(case)
}

pub fn own_cases(caller: SignedIn<Login>) -> sql.Rows<Cases> {
  Cases.readable_in(Members.tenants_of(caller.owner()))
}

// A caller who is on the case in the path. Anyone else gets 404, as if it didn't exist.
pub check Member { case: owned.TenantOf<Case>, role: CaseRole }

pub data InCase { case_id: Int }

pub Member is verbs.Caller<Login> {
  checks = ["member"]

  fn admit(take by: SignedIn<Login>, given: InCase, edit tx: Tx) -> Member {
    (case, membership) = Members.admit_in(edit tx, by.owner(), "{given.case_id}")
    Member { case, role: membership.role }
  }

  fn rank(self) -> Int { Int(@role) }
}

fn Member.as_lawyer(self) -> owned.TenantOf<Case> {
  claim succeeds == (@role == :lawyer)

  if @role is not :lawyer {
    fail error.forbidden("Only a lawyer on this case may do that.")
  }

  @case
}

pub fn members(member: Member) -> sql.Rows<Members> { Members.readable(member.case) }

pub fn editable_members(member: Member) -> sql.Writable<Members> {
  claim succeeds == (member.role == :lawyer)

  Members.writable(member.as_lawyer())
}

pub data MemberName is Row { id: Int, name: Text }

pub fn member_names(member: Member) -> sql.Rows<MemberName> {
  Accounts.readable_of_members(Members.members_of(member.case))
}

// ## What has to be proved
// Only a lawyer decides this.

pub type Claims {}

Claims is tables.OfTenant {
  Tenant = Case
  name = "claim"
  tenant_column = "case_id"
}

pub Claims is row_ids.Table {
  Key = Int
  fn column() -> row_ids.Column { Claims.whole().ids_in("id") }
}

pub type Points {}

Points is tables.OfTenant {
  Tenant = Case
  name = "point"
  tenant_column = "case_id"
  fixed = ["claim_id"]
}

pub Points is row_ids.Table {
  Key = Int
  fn column() -> row_ids.Column { Points.whole().ids_in("id") }
}

pub fn claims(member: Member) -> sql.Rows<Claims> { Claims.readable(member.case) }
pub fn points(member: Member) -> sql.Rows<Points> { Points.readable(member.case) }

pub fn editable_claims(member: Member) -> sql.Writable<Claims> {
  claim succeeds == (member.role == :lawyer)

  Claims.writable(member.as_lawyer())
}

pub fn editable_points(member: Member) -> sql.Writable<Points> {
  claim succeeds == (member.role == :lawyer)

  Points.writable(member.as_lawyer())
}

// ## The evidence
// Any member may enter it, but only a lawyer says what's excluded.

pub type Witnesses {}

Witnesses is tables.OfTenant {
  Tenant = Case
  name = "witness"
  tenant_column = "case_id"
}

pub Witnesses is row_ids.Table {
  Key = Int
  fn column() -> row_ids.Column { Witnesses.whole().ids_in("id") }
}

pub type Documents {}

Documents is tables.OfTenant {
  Tenant = Case
  name = "document"
  tenant_column = "case_id"
}

pub Documents is row_ids.Table {
  Key = Int
  fn column() -> row_ids.Column { Documents.whole().ids_in("id") }
}

pub type Passages {}

Passages is tables.OfTenant {
  Tenant = Case
  name = "passage"
  tenant_column = "case_id"
  fixed = ["document_id"]
  mentions = ["document_id"]  // Any member may edit a passage, even in an excluded document.
}

pub Passages is row_ids.Table {
  Key = Int
  fn column() -> row_ids.Column { Passages.whole().ids_in("id") }
}

pub type Links {}

Links is tables.OfTenant {
  Tenant = Case
  name = "link"
  tenant_column = "case_id"
}

pub fn witnesses(member: Member) -> sql.Writable<Witnesses> { Witnesses.writable(member.case) }
pub fn documents(member: Member) -> sql.Rows<Documents> { Documents.readable(member.case) }
pub fn passages(member: Member) -> sql.Writable<Passages> { Passages.writable(member.case) }
pub fn links(member: Member) -> sql.Writable<Links> { Links.writable(member.case) }

// A statement on these can't reach an excluded document, or exclude one, whichever route sends it.
// The database checks that as it runs, so it holds even if a handler misjudges a document.
pub fn admitted_documents(member: Member) -> sql.Writable<Documents> {
  Documents.writable(member.case).restrict_to("""
    not is_excluded and not exists (
      select 1 from {granted_on_whole_documents(member)} where target.document_id = document.id)
    """)
}

pub fn excludable_documents(member: Member) -> sql.Writable<Documents> {
  claim succeeds == (member.role == :lawyer)

  Documents.writable(member.as_lawyer())
}

// ## Motions
// A granted one excludes evidence, so only a lawyer writes them.

pub type Motions {}

Motions is tables.OfTenant {
  Tenant = Case
  name = "motion"
  tenant_column = "case_id"
}

pub Motions is row_ids.Table {
  Key = Int
  fn column() -> row_ids.Column { Motions.whole().ids_in("id") }
}

pub type Targets {}

Targets is tables.OfTenant {
  Tenant = Case
  name = "target"
  tenant_column = "case_id"
  mentions = ["document_id"]  // A motion may target an excluded document.
}

pub fn motions(member: Member) -> sql.Rows<Motions> { Motions.readable(member.case) }
pub fn targets(member: Member) -> sql.Rows<Targets> { Targets.readable(member.case) }

pub fn granted_motions(member: Member) -> sql.Rows<Motions> {
  motions(member).where("status = 'granted'")
}

// The subquery is an array so that it's run once, whatever Postgres's statistics say.
pub fn targets_of(member: Member, chosen: sql.Rows<Motions>) -> sql.Rows<Targets> {
  targets(member).where("motion_id = any(array(select motion.id from {chosen}))")
}

// Returns the targets by which a granted motion excludes a whole document. This is the database's
// form of that rule. Handlers go by `Coverage.has_whole_document`, and the two stay apart because
// `admitted_documents` uses this one to check them.
pub fn granted_on_whole_documents(member: Member) -> sql.Rows<Targets> {
  targets_of(member, granted_motions(member))
    .where("document_id is not null and first_page is null")
}

pub fn editable_motions(member: Member) -> sql.Writable<Motions> {
  claim succeeds == (member.role == :lawyer)

  Motions.writable(member.as_lawyer())
}

pub fn editable_targets(member: Member) -> sql.Writable<Targets> {
  claim succeeds == (member.role == :lawyer)

  Targets.writable(member.as_lawyer())
}

// ## What a ruling leaves to a lawyer
// Any member may make these changes, unless that could get evidence past an exclusion or change a
// motion. A paralegal then gets 403.

// Renaming a barred witness frees their name, and they could then be entered again as if they had
// never been barred.
pub fn witnesses_to_rename(member: Member, id: Int, granted: Coverage) -> sql.Writable<Witnesses> {
  claim succeeds == (member.role == :lawyer or not granted.targets.has(:witness(id)))

  Witnesses.writable(if granted.has_witness(id) { member.as_lawyer() } else { member.case })
}

// Renaming a document frees its title in the same way, even if only some of its pages are struck.
pub fn documents_to_rename(
  member: Member,
  document: Document,
  granted: Coverage,
) -> sql.Writable<Documents> {
  spec is_named = any target in granted.targets {
    target == :document(document.id.value)
      or (target is :pages(range) and range.document_id == document.id.value)
  }

  claim succeeds == (member.role == :lawyer or not (document.is_excluded or is_named))

  if document.is_excluded or granted.has_part_of_document(document.id.value) {
    excludable_documents(member)
  } else {
    admitted_documents(member)
  }
}

// So does deleting it. Struck pages need no test here, since nobody can delete what a motion
// targets.
pub fn documents_to_delete(member: Member, document: Document) -> sql.Writable<Documents> {
  claim succeeds == (member.role == :lawyer or not document.is_excluded)

  if document.is_excluded { excludable_documents(member) } else { admitted_documents(member) }
}

// Another witness or other pages could get a passage past a granted motion. It stays in its
// document, so it can't get past that document's own exclusion.
pub fn passages_to_move(member: Member, from: Place, granted: Coverage) -> sql.Writable<Passages> {
  claim succeeds == (member.role == :lawyer or not is_covered(from, granted.targets))

  Passages.writable(if granted.covers(from) { member.as_lawyer() } else { member.case })
}

// Has every motion that targets the duplicate target the kept witness instead. A motion against
// either will then cover the passages of both, so if there's one, the merge takes a lawyer.
pub fn move_targets(edit tx: Tx, member: Member, duplicate_id: Int, kept_id: Int) {
  claim never uses Db.write except [Tx.execute]
  claim before Tx.execute(_, _) { member.role == :lawyer }
  claim if succeeds and member.role != :lawyer {
    is_targeted(witness_id: duplicate_id) returned false
      and is_targeted(witness_id: kept_id) returned false
  }

  if is_targeted(edit tx, member, duplicate_id) or is_targeted(edit tx, member, kept_id) {
    saved = editable_targets(member)  // This is what refuses a paralegal.
    tx.execute("update {saved} set witness_id = {kept_id} where witness_id = {duplicate_id}")
  }
}

fn is_targeted(edit tx: Tx, member: Member, witness_id: Int) -> Bool {
  tx.one<Int>("select motion_id from {targets(member)} where witness_id = {witness_id} limit 1")
    is not none
}
