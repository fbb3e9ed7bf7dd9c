// A member's saved photos, which include those that they hold. Saving takes none of their
// allowance.
import error
import json { Json }
import sql { Row }
import server/db { Page, Tx }
import server/http
import server/row
import server/row_ids { Id }
import server/verbs { Verbs }
import ./access { Member, Photos }
import ./custody
import ./replies { Changed, changed }
import ./storage
import ./turns
import ./units { Paging }

const max_saved_photos = 20_000

pub fn add_routes(edit router: http.Router<Text>) {
  router.query("GET /saved", list_saved)
  router.query("GET /saved/at-risk", list_at_risk)
  router.query("GET /saved/:id", show_saved)
  router.change("DELETE /saved/:id", unsave)

  // A stored reply would go on showing a photo that has gone, until its row was removed.
  router.change_then("PUT /saved/:id", save, read_saved)
}

type Status is Json, Row = charged_to_you | charged_to_another | at_risk

data SavedPhoto is Json, Row {
  id: Id<Photos>,
  title: Text,
  bytes: Int,
  saved_at: Moment,
  willing: Bool,
  status: Status,
  inherited: Bool,
  grace_ends_at: Moment?,
}

fn saved_by(member: Member) -> sql.Rows<SavedPhoto> {
  """
    select photo.id, title, bytes, saved_at, willing, grace_ends_at,
      case
        when holder_id is null then 'at_risk'
        when holder_id = {member.id} then 'charged_to_you'
        else 'charged_to_another'
      end as status,
      ({member.has_inherited()}) as inherited
    from {member.saves()} join {member.saved_photos()} on photo.id = save.photo_id
    """
}

fn list_saved(member: Member, edit tx: Tx, paging: Paging) -> Page<SavedPhoto> {
  tx.page<SavedPhoto>(saved_by(member), "saved_at desc, id desc", paging.page())
}

data AtRisk is Json, Row {
  id: Id<Photos>,
  title: Text,
  bytes: Int,
  grace_ends_at: Moment,
  willing: Bool,
  bytes_short: Int,       // How much more room the caller would need to hold it.
  bytes_over_limit: Int,  // How much their inherit limit would have to rise.
}

// The saved photos that are in their grace period, with those that will go soonest first.
fn list_at_risk(member: Member, edit tx: Tx, paging: Paging) -> Page<AtRisk> {
  space = storage.space_of(edit tx, member)  // With no limit, `greatest` skips the null.
  rows: sql.Rows<AtRisk> = """
    select photo.id, title, bytes, grace_ends_at, willing,
      greatest(bytes - {space.room}, 0) as bytes_short,
      greatest(bytes - {space.left_in_limit}, 0) as bytes_over_limit
    from {member.saves()} join {member.saved_photos()} on photo.id = save.photo_id
    where grace_ends_at is not null
    """
  tx.page<AtRisk>(rows, "grace_ends_at, id", paging.page())
}

fn show_saved(member: Member, edit tx: Tx, id: Int) -> SavedPhoto {
  error.found(read_saved(member, edit tx, id))
}

fn read_saved(member: Member, edit tx: Tx, id: Int) -> SavedPhoto? {
  tx.find<SavedPhoto>(saved_by(member), id)
}

// The saves may include some of photos that have gone, but they're much quicker to count.
fn is_full(edit tx: Tx, member: Member) -> Bool {
  row.required(tx.one<Int>("select count(*) from {member.saves()}")) >= max_saved_photos
    and row.required(tx.one<Int>("select count(*) from {member.saved_photos()}"))
      >= max_saved_photos
}

// Puts the member at the end of the line of the photo's savers.
pub fn add(edit tx: Tx, member: Member, photo_id: Int, willing: Bool) {
  if is_full(edit tx, member) {
    fail error.conflict("you have as many saved photos as you may", code: "too_many_saved")
  }

  tx.execute("insert into {member.saves()} (photo_id, willing) values ({photo_id}, {willing})")
}

// `willing` lets the photo be charged to the caller later, so it has no default.
data Wish is Json { willing: Bool }

// Saving a photo again only changes `willing`, and keeps the caller's place in line.
fn save(member: Member, edit tx: Tx, id: Int, wish: Wish) -> Changed {
  if read_saved(member, edit tx, id) is none {
    _ = error.found(tx.one<Int>("select id from {member.catalog()} where id = {id}"))
    add(edit tx, member, id, wish.willing)
  } else {
    turns.lock_unheld(edit tx, [id])
    tx.must_change("update {member.saves()} set willing = {wish.willing} where photo_id = {id}")
    if wish.willing { custody.rescue_for(edit tx, member.id) }
  }

  changed(id)
}

fn unsave(member: Member, edit tx: Tx, id: Int) {
  if show_saved(member, edit tx, id).status is :charged_to_you {
    fail error.conflict(
      "you hold this photo, so delete it and say whether others may keep it",
      code: "you_hold_it",
    )
  }

  _ = custody.drop_saves(edit tx, member, [id])
}
