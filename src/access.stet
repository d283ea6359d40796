// Who is calling, and which rows they may reach. A statement takes each table from one of these
// functions, and the library adds the owner's condition, so a handler can't forget it.

import error
import json { Json }
import keys
import sql { Row }
import server/auth
import server/db { Tx }
import server/http { MaybeStaff, SignedIn, Staff }
import server/tables
import ./assessment { Status }
import ./conditions { Clause }

// ## Callers
// A handler that takes a Staff is for managers alone.

// In order of rank, since the library knows a role by its number.
pub type Role = assessor | manager
pub Role is Json
pub Role is Row

// The first migration adds this account, which is a manager.
pub const admin_id = 1

data TokenOwner is Row { id: Int, role: Role }

// The admin's token is a setting. Every other is stored, as its hash.
pub fn sign_in(request: http.SignInRequest, admin_token: keys.Key) -> auth.SignIn<Text> {
  proof = auth.verify_key("ADMIN_TOKEN", request.bearer(), admin_token) catch e {
    return auth.key_unavailable(e)
  }

  if proof is not none {
    return auth.by_proof_lookup(proof, _ => :found("{admin_id}", Int(Role.manager)))
  }

  auth.by_hash(request.bearer(), hash => {
    owner = Accounts.whole().find_by_token<TokenOwner>("token_hash", hash) else return :unknown
    :found("{owner.id}", Int(owner.role))
  })
}

// ## Tables

pub type Accounts {}

Accounts is tables.OfMember {
  name = "account"
  member_column = "id"
}

pub fn accounts(manager: Staff<Text>) -> sql.Writable<Accounts, sql.Everyone> {
  Accounts.whole().for_staff(manager)
}

// Everyone reads the features and the clauses, and managers change them.

pub type Features {}
pub data Feature is Json, Row { key: Text, name: Text }

Features is tables.Unowned {
  name = "feature"
  Public = Feature
}

pub fn features() -> sql.Rows<Feature> { Features.readable() }

pub fn features_to_edit(manager: Staff<Text>) -> sql.Writable<Features, sql.Everyone> {
  Features.whole().for_staff(manager)
}

pub type Clauses {}
pub data KeyedClause is Json, Row { key: Text, clause: Clause }
pub data ClauseVersion is Row { keyed: KeyedClause, is_latest: Bool }

Clauses is tables.Unowned {
  name = "clause"
  Public = ClauseVersion
}

pub fn clause_versions() -> sql.Rows<ClauseVersion> { Clauses.readable() }

pub fn latest_clauses() -> sql.Rows<ClauseVersion> { Clauses.readable().where("is_latest") }

pub fn clause_versions_to_edit(manager: Staff<Text>) -> sql.Writable<Clauses, sql.Everyone> {
  Clauses.whole().for_staff(manager)
}

// An application belongs to its assessor. It's a shared table because a manager can hand it over.

pub type Applications {}

Applications is tables.Shared {
  name = "application"
  fixed = ["modifies", "original_id"]
}

pub fn own_applications(assessor: SignedIn<Text>) -> sql.Writable<Applications, sql.Everyone> {
  Applications.rows().restrict_to("assessor_id = {assessor.id}::bigint")
}

pub fn open_applications_to_assign(_: Staff<Text>) -> sql.Writable<Applications, sql.Everyone> {
  Applications.rows().where("status = 'open'")
}

// A manager sees every application, and an assessor only their own.
fn seen_by(user: MaybeStaff<Text>) -> sql.Writable<Applications, sql.Everyone> {
  if user.staff is none { own_applications(user.caller) } else { Applications.rows() }
}

pub fn visible_applications(user: MaybeStaff<Text>) -> sql.Rows<Applications> {
  seen_by(user).read_only()
}

// Fails with 404 unless the user may see this application.
pub fn check_visible(user: MaybeStaff<Text>, edit tx: Tx, id: Int) {
  _ = error.found(tx.one<Int>("select id from {visible_applications(user)} where id = {id}"))
}

// An application and its modifications are one development, which goes by the first one's id.
// database.stet has an index on this expression.
pub const development_id: Sql = "coalesce(original_id, id)"

// The applications in a development can have different assessors.
fn in_own_developments(assessor: SignedIn<Text>) -> sql.Writable<Applications, sql.Everyone> {
  Applications.rows()
    .where("{development_id} in (select {development_id} from {own_applications(assessor)})")
}

fn in_visible_developments(user: MaybeStaff<Text>) -> sql.Writable<Applications, sql.Everyone> {
  if user.staff is none { in_own_developments(user.caller) } else { Applications.rows() }
}

// All that a statement can read of another assessor's application in the same development.
pub data Member is Row {
  id: Int,
  development_id: Int,
  reference: Text,
  modifies: Int?,
  status: Status,
}

pub fn development_members(user: MaybeStaff<Text>) -> sql.Rows<Member> {
  """
    select id, {development_id} as development_id, reference, modifies, status
    from {in_visible_developments(user)}
    """
}

pub type Conditions {}

Conditions is tables.OfParent {
  Parent = Applications
  name = "condition"
  parent_column = "application_id"
}

pub fn visible_conditions(user: MaybeStaff<Text>) -> sql.Rows<Conditions> {
  Conditions.under(seen_by(user).as_parents()).readable()
}

pub fn own_conditions(assessor: SignedIn<Text>) -> sql.Rows<Conditions> {
  Conditions.under(own_applications(assessor).as_parents()).readable()
}

pub fn conditions_to_edit(assessor: SignedIn<Text>) -> sql.Writable<Conditions, sql.Children> {
  Conditions.under(own_applications(assessor).as_parents()).writable()
}

pub type Revisions {}

Revisions is tables.OfParent {
  Parent = Applications
  name = "revision"
  parent_column = "application_id"
  author_column = "author_id"
}

pub fn visible_revisions(user: MaybeStaff<Text>) -> sql.Rows<Revisions> {
  Revisions.under(seen_by(user).as_parents()).readable()
}

pub fn own_revisions(assessor: SignedIn<Text>) -> sql.Rows<Revisions> {
  Revisions.under(own_applications(assessor).as_parents()).readable()
}

// The last revision of each approved application, which is its approval.
fn approvals_of(applications: sql.Writable<Applications, sql.Everyone>) -> sql.Rows<Revisions> {
  Revisions.under(applications.as_parents()).readable().where("""
    exists (
      select 1 from {Applications.rows()} approved
      where approved.id = revision.application_id and approved.revision = revision.revision
        and approved.status = 'approved')
    """)
}

pub fn visible_approvals(user: MaybeStaff<Text>) -> sql.Rows<Revisions> {
  approvals_of(in_visible_developments(user))
}

pub fn approvals_in_own_developments(assessor: SignedIn<Text>) -> sql.Rows<Revisions> {
  approvals_of(in_own_developments(assessor))
}

pub fn revisions_to_edit(assessor: SignedIn<Text>) -> sql.Writable<Revisions, sql.Children> {
  Revisions.under(own_applications(assessor).as_parents()).mine(assessor.owner())
}
