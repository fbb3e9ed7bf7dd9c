// What becomes of a photo when its holder gives it up.
import json { Json }
import sql { Row }
import server/db { Tx }
import server/http
import ./access { Member, MemberAlone }
import ./storage { room }
import ./succession { Decision, Offer, Orphan }
import ./turns { Alone }
import ./units { ByteCount, PhotoSize }

const grace_period = 24h * 30

// How many photos are handed over with each round of statements.
const batch_size = 100

pub type Others = keep | withdraw

// The holder has to choose, since neither can be undone.
pub data Choice is http.Query { others: Others }

// How many of the photos that were given up met each end.
pub data Outcome is Json { handed_over: Int, in_grace: Int, removed: Int }

pub data Held is Row { id: Int, is_inherited: Bool }

pub fn held_by(member: Member) -> sql.Rows<Held> {
  "select id, ({member.has_inherited()}) as is_inherited from {member.held_photos()}"
}

// The member has to hold each of the photos. Those that are listed first get holders first. One
// that they inherited is passed on whatever they choose, since its uploader let others keep it.
pub fn give_up(edit tx: Tx, caller: MemberAlone, photos: [Held], others: Others) -> Outcome {
  var withdrawn = List<Int>(), offered = List<Int>()
  for photo in photos {
    if others is :withdraw and not photo.is_inherited {
      withdrawn.push(photo.id)
    } else {
      offered.push(photo.id)
    }
  }

  _ = release(edit tx, caller.member, withdrawn, :withdraw)
  unsaved = release(edit tx, caller.member, offered, :keep)
  handed_over = find_holders(edit tx, caller.alone, offered)
  Outcome {
    handed_over,
    in_grace: offered.size - unsaved - handed_over,
    removed: withdrawn.size + unsaved,
  }
}

// Leaves the photos with no holder. Returns how many went at once, as nobody else had saved them.
fn release(edit tx: Tx, member: Member, photo_ids: [Int], others: Others) -> Int {
  if photo_ids.is_empty() { return 0 }

  held = member.held_photos()
  tx.must_change("""
    update {member.account()} set used_bytes = used_bytes - (
      select coalesce(sum(photo.bytes), 0) from {held} where photo.id = any({photo_ids}))
    """)

  // A withdrawn photo has gone at once, like one whose grace period is over, and `remove_expired`
  // deletes everyone's saves of it later. Its deadline is long past, since a transaction that began
  // just before this one would take `now()` for the future, and could rescue it.
  tx.execute("""
    update {access.all_photos()}
    set holder_id = null, uploader_id = null,
      grace_ends_at = case when {others is :keep} then now() + {grace_period} else 'epoch' end
    where id = any({photo_ids}) and holder_id = {member.id}
    """)
  drop_saves(edit tx, member, photo_ids)
}

// Takes the photos out of the member's saves and albums. One that nobody has saved then goes at
// once, since nobody is left who could take it over. Returns how many went.
pub fn drop_saves(edit tx: Tx, member: Member, photo_ids: [Int]) -> Int {
  turns.lock_unheld(edit tx, photo_ids)
  tx.execute("delete from {member.saves()} where photo_id = any({photo_ids})")
  tx.execute_and_count("""
    delete from {access.all_photos()} where id = any({photo_ids}) and holder_id is null
      and not exists (select 1 from {access.all_saves()} where save.photo_id = photo.id)
    """)
}

// Passes on what the member inherited until that has freed `excess` bytes, or all have been tried.
// Returns how many photos went. Each goes straight to its next holder or stays, so none is put at
// risk, and the member's saves and albums aren't touched.
pub fn pass_on_inherited(edit tx: Tx, caller: MemberAlone, excess: Int) -> Int {
  member = caller.member
  photo_ids = tx.all<Int>("""
    select photo.id from {member.held_photos()} join {member.saves()} on save.photo_id = photo.id
    where {member.has_inherited()} order by willing, photo.id desc
    """)
  var handed_over = 0, freed = 0
  for batch in photo_ids.chunks(batch_size) {
    decisions = decide(load_offers(edit tx, caller.alone, batch))
    (count, bytes) = succession.just_enough(decisions, excess - freed)
    handed_over += save_handovers(edit tx, decisions[..count])
    freed += bytes
    if freed >= excess { break }
  }

  tx.must_change("update {member.account()} set used_bytes = used_bytes - {freed}")
  handed_over
}

// Call this whenever an account gains room or becomes willing, so that no photo stays in grace
// while someone could take it. Those that are closest to going come first.
//
// No other saver is read. One who could take such a photo would already have it, as the rule
// no_photo_stranded makes sure.
pub fn rescue_for(edit tx: Tx, account_id: Int) {
  offers = tx.all<OfferRow>("""
    select photo.id as photo_id, bytes, account.id as account, save.id as place, {room} as room
    from {access.all_accounts()}
      join {access.all_saves()} on save.member_id = account.id
      join {access.all_photos()} on photo.id = save.photo_id
    where account.id = {account_id} and willing and grace_ends_at > now() and bytes <= {room}
    order by grace_ends_at, photo.id
    """)
  if offers.is_empty() { return }

  still_there = Set.of(turns.lock_and_list_unheld(edit tx, offers.map(offer => offer.photo_id)))
  decisions = decide(offers.filter(offer => still_there.has(offer.photo_id)))
  for batch in decisions.chunks(batch_size) { _ = save_handovers(edit tx, batch) }
}

// Removes each photo that's withdrawn or out of grace, and with it every save and album entry.
pub fn remove_expired() { access.grace_deadlines().when_due(remove_photo) }

fn remove_photo(_owner: Text, edit tx: Tx, id: Str) {
  tx.must_change("delete from {access.all_photos()} where id = {id}::int8 and holder_id is null")
}

// Hands over those of these photos in grace that someone can take, in order. Returns how many.
pub fn find_holders(edit tx: Tx, alone: Alone, photo_ids: [Int]) -> Int {
  var handed_over = 0
  for batch in photo_ids.chunks(batch_size) {
    offers = load_offers(edit tx, alone, batch)
    handed_over += save_handovers(edit tx, decide(offers))
  }

  handed_over
}

data OfferRow is Row { photo_id: Int, bytes: PhotoSize, account: Int, place: Int, room: ByteCount }

// A photo may have any number of savers, but only the first few with room matter. This has to read
// what succession.is_shortlist describes, which is proved to be enough.
fn load_offers(edit tx: Tx, _alone: Alone, photo_ids: [Int]) -> List<OfferRow> {
  tx.all<OfferRow>("""
    select photo.id as photo_id, photo.bytes, offer.account, offer.place, offer.room
    from {access.all_photos()}, lateral (
      select account.id as account, save.id as place, {room} as room
      from {access.all_saves()} join {access.all_accounts()} on account.id = save.member_id
      where save.photo_id = photo.id and willing and {room} >= photo.bytes
        and save.member_id is distinct from photo.holder_id
      order by save.id limit {succession.shortlist_size(photo_ids.size)}) offer
    where photo.id = any({photo_ids})
    order by array_position({photo_ids}::bigint[], photo.id)
    """)
}

// The photos take their turns in the order of the rows.
fn decide(rows: [OfferRow]) -> List<Decision> {
  var photos = Map<Int, Orphan>()
  for row in rows {
    photos.get_or_insert(row.photo_id, Orphan {
      id: row.photo_id,
      bytes: row.bytes,
      offers: [],
    }).offers.push(Offer { account: row.account, place: row.place })
  }

  succession.choose_holders(photos.values(), Map.of(rows, row => (row.account, row.room)))
}

// Returns how many photos got a holder.
fn save_handovers(edit tx: Tx, decisions: [Decision]) -> Int {
  photo_ids = decisions.filter(each => each.holder is not none).map(each => each.photo_id)
  holders = decisions.filter_map(each => each.holder)
  if holders.is_empty() { return 0 }

  tx.execute("""
    update {access.all_photos()}
    set holder_id = ({holders}::bigint[])[array_position({photo_ids}::bigint[], id)],
      grace_ends_at = null
    where id = any({photo_ids})
    """)
  tx.execute("""
    update {access.all_accounts()} set used_bytes = used_bytes + (
      select sum(photo.bytes) from {access.all_photos()}
      where photo.id = any({photo_ids}) and photo.holder_id = account.id)
    where id = any({holders})
    """)
  holders.size
}
