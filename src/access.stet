// Who is calling, and which rows they may reach. A statement takes each table from one of these
// functions, and the library adds the owner's condition, so a handler can't forget it.

import error
import keys
import sql { Row }
import server/auth
import server/db { Tx }
import server/http { SignedIn, Staff }
import server/jobs_sql
import server/row_ids
import server/tables
import server/verbs
import ./turns { Alone }

// ## Callers

// In order of rank, since the library knows a role by its number.
pub type Role = member | operator

data AccountId is Row { id: Int }

// The operator has no account, and their token is a setting. A member's is stored, as its hash.
pub fn sign_in(request: http.SignInRequest, admin_token: keys.Key) -> auth.SignIn<Text> {
  proof = auth.verify_key("ADMIN_TOKEN", request.bearer(), admin_token) catch e {
    return auth.key_unavailable(e)
  }

  if proof is not none {
    return auth.by_proof_lookup(proof, _ => :found("operator", Int(Role.operator)))
  }

  auth.by_hash(request.bearer(), hash => {
    account = Accounts.whole().find_by_token<AccountId>("token_hash", hash) else return :unknown
    :found("{account.id}", Int(Role.member))
  })
}

// A caller whose account is open in this request's transaction. If that writes, it's their turn.
pub check Member { pub readonly id: Int, owner: auth.Owner }

pub Member is verbs.Caller<Text> {
  checks = ["member"]

  fn admit(take by: SignedIn<Text>, _given: (), edit tx: Tx) -> Member {
    owner = owner_of(by)
    turns.go_beside_others(edit tx, owner)
    find_member(edit tx, owner)
  }
}

// A member whose request runs alone, as it has to if it may pass photos on.
pub check MemberAlone { pub readonly member: Member, pub readonly alone: Alone }

pub MemberAlone is verbs.Caller<Text> {
  checks = ["member"]

  fn admit(take by: SignedIn<Text>, _given: (), edit tx: Tx) -> MemberAlone {
    owner = owner_of(by)
    alone = turns.go_alone(edit tx, owner)
    MemberAlone { member: find_member(edit tx, owner), alone }
  }
}

fn owner_of(by: SignedIn<Text>) -> auth.Owner {
  if by.role != Int(Role.member) { fail error.forbidden("the operator has no account") }
  by.owner()
}

fn find_member(edit tx: Tx, take owner: auth.Owner) -> Member {
  id = tx.one<Int>("select id from {Accounts.readable(owner)}")
    else fail error.new(401, code: "account_closed")
  Member { id, owner }
}

// The operator, in a request that runs alone, as it has to if it changes an allowance or a size.
pub check OperatorAlone { pub readonly operator: Staff<Text>, pub readonly alone: Alone }

pub OperatorAlone is verbs.Caller<Text> {
  checks = []

  fn admit(take by: Staff<Text>, _given: (), edit tx: Tx) -> OperatorAlone {
    OperatorAlone { operator: by, alone: turns.go_alone(edit tx, none) }
  }
}

// ## Accounts

pub type Accounts {}

Accounts is tables.OfMember {
  name = "account"
  member_column = "id"
  fixed = ["inherited_bytes"]  // The database keeps it.
}

pub Accounts is row_ids.Table {
  Key = Int
  fn column() -> row_ids.Column { Accounts.whole().ids_in("id") }
}

pub fn Member.account(self) -> sql.Writable<Accounts> { Accounts.writable(@owner) }

pub fn accounts_for_operator(operator: Staff<Text>) -> sql.Writable<Accounts, sql.Everyone> {
  Accounts.whole().for_staff(operator)
}

// ## Photos

pub type Photos {}

Photos is tables.Shared { name = "photo" }

pub Photos is row_ids.Table {
  Key = Int
  fn column() -> row_ids.Column { Photos.whole().ids_in("id") }
}

// A photo has gone from the moment that it's withdrawn or its grace period ends, even if its row
// hasn't been removed. Either way, its deadline has passed.
const is_kept: Sql = "(photo.grace_ends_at is null or photo.grace_ends_at > now())"

// Any member may browse and save a photo for as long as its uploader shares it.
pub fn Member.catalog(self) -> sql.Rows<Photos> {
  Photos.rows().where("uploader_id is not null").read_only()
}

pub fn Member.held_photos(self) -> sql.Writable<Photos, sql.Everyone> {
  Photos.rows().restrict_to("holder_id = {@id}")
}

// Whether the member holds a photo that they didn't upload. A photo names its uploader only until
// they give it up, and they can't save it again after that, so it never comes back to them.
pub fn Member.has_inherited(self) -> sql.Fragment<Photos> {
  "holder_id is not distinct from {@id} and uploader_id is null"
}

// It's for correcting a size, not for browsing.
pub fn photos_for_operator(_caller: OperatorAlone) -> sql.Writable<Photos, sql.Everyone> {
  Photos.rows().where("{is_kept}")
}

// These are anyone's, so package.stet lets only turns.stet call this, to lock them.
pub fn unheld_photos() -> sql.Writable<Photos, sql.Everyone> {
  Photos.rows().where("holder_id is null")
}

// ## Saves

pub type Saves {}

Saves is tables.OfMember {
  name = "save"
  member_column = "member_id"
  mentions = ["photo_id"]
}

pub fn Member.saves(self) -> sql.Writable<Saves> { Saves.writable(@owner) }

pub fn Member.saved_photos(self) -> sql.Rows<Photos> {
  Photos.rows()
    .where("id in (select photo_id from {Saves.readable(@owner)})")
    .where("{is_kept}")
    .read_only()
}

// ## Handovers
// These reach everyone's rows, so package.stet lets only custody.stet call them.

pub fn all_accounts() -> sql.Writable<Accounts, sql.Everyone> { Accounts.whole().shared() }
pub fn all_photos() -> sql.Writable<Photos, sql.Everyone> { Photos.rows() }
pub fn all_saves() -> sql.Rows<Saves> { Saves.whole().shared().read_only() }

pub fn grace_deadlines() -> jobs_sql.Times<Photos, tables.Nobody> {
  jobs_sql.times(Photos.whole(), "grace_ends_at", key: "id")
}

// ## Albums

pub type Albums {}

Albums is tables.OfMember {
  name = "album"
  member_column = "member_id"
}

pub Albums is row_ids.Table {
  Key = Int
  fn column() -> row_ids.Column { Albums.whole().ids_in("id") }
}

pub type Entries {}

Entries is tables.OfMember {
  name = "entry"
  member_column = "member_id"
}

pub fn Member.albums(self) -> sql.Writable<Albums> { Albums.writable(@owner) }
pub fn Member.entries(self) -> sql.Writable<Entries> { Entries.writable(@owner) }

// This looks up each entry's photo. With `not exists`, Postgres would compare each entry with every
// photo that has gone, expecting none, and there may be thousands.
pub fn Member.shown_entries(self) -> sql.Writable<Entries> {
  @entries().where("(select {is_kept} from {Photos.rows()} where photo.id = entry.photo_id)")
}
