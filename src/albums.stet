// A member's albums, each an ordered choice of their saved photos.
import error
import json { Json }
import sql { Row }
import server/db { Page, Tx }
import server/http { Created }
import server/row
import server/row_ids { Id }
import server/verbs { Verbs }
import ./access { Albums, Member, Photos }
import ./replies { Changed, changed }
import ./turns
import ./units { Name, Paging }

const max_albums = 500
const max_album_size = 1000

pub fn add_routes(edit router: http.Router<Text>) {
  router.query("GET /albums", list_albums)
  router.change("POST /albums", add_album)
  router.query("GET /albums/:id", show_album)
  router.change("DELETE /albums/:id", delete_album)
  router.change("DELETE /albums/:id/photos/:photo_id", remove_photo)

  // These reply with the whole album, which `change` would store for each idempotency key.
  router.change_then("PUT /albums/:id/photos/:photo_id", place_photo, read_album)
  router.change_then("PUT /albums/:id/cover", set_cover, read_album)
}

data Summary is Row { id: Id<Albums>, title: Text, cover_photo_id: Int? }
Summary is Json { writes_null = true }

data AlbumPhoto is Json, Row { position: Int, id: Id<Photos>, title: Text }

data Album { id: Id<Albums>, title: Text, cover_photo_id: Int?, photos: List<AlbumPhoto> }
Album is Json { writes_null = true }

// The cover is the photo that was chosen, for as long as that's in the album, and else the first.
fn summaries(member: Member) -> sql.Rows<Summary> {
  entries = member.shown_entries()
  """
    select id, title, coalesce(
      (select photo_id from {entries} where entry.album_id = album.id and is_cover),
      (select photo_id from {entries} where entry.album_id = album.id order by sort_key limit 1)
    ) as cover_photo_id
    from {member.albums()}
    """
}

fn list_albums(member: Member, edit tx: Tx, paging: Paging) -> Page<Summary> {
  tx.page<Summary>(summaries(member), "id", paging.page())
}

data NewAlbum is Json { title: Name }

fn add_album(member: Member, edit tx: Tx, new: NewAlbum) -> Created<Album> {
  if row.required(tx.one<Int>("select count(*) from {member.albums()}")) >= max_albums {
    fail error.conflict("you have as many albums as you may", code: "too_many_albums")
  }

  id = row.required(
    tx.execute_one<Int>("insert into {member.albums()} (title) values ({new.title}) returning id")
  )
  Created(show_album(member, edit tx, id))
}

fn show_album(member: Member, edit tx: Tx, id: Int) -> Album {
  error.found(read_album(member, edit tx, id))
}

fn read_album(member: Member, edit tx: Tx, id: Int) -> Album? {
  album = try tx.find<Summary>(summaries(member), id)
  photos = tx.all<AlbumPhoto>("""
    select row_number() over (order by sort_key) as position, photo.id, photo.title
    from {member.entries()} join {member.saved_photos()} on photo.id = entry.photo_id
    where album_id = {id} order by sort_key
    """)
  Album { id: album.id, title: album.title, cover_photo_id: album.cover_photo_id, photos }
}

// Its photos stay saved.
fn delete_album(member: Member, edit tx: Tx, id: Int) {
  tx.must_change("delete from {member.albums()} where id = {id}")
}

type Position = Int where it >= 1
data Place is Json { position: Position? = none }

// Adds a saved photo to the album, or moves it there. With no position, it goes last.
fn place_photo(member: Member, edit tx: Tx, id: Int, photo_id: Int, place: Place) -> Changed {
  _ = error.found(tx.one<Int>("select id from {member.albums()} where id = {id}"))
  turns.lock_unheld(edit tx, [photo_id])
  _ = error.found(tx.one<Int>("select id from {member.saved_photos()} where id = {photo_id}"))

  other_keys = tx.all<Int>("""
    select sort_key from {member.shown_entries()}
    where album_id = {id} and photo_id <> {photo_id} order by sort_key
    """)
  if other_keys.size >= max_album_size {
    fail error.conflict("the album has as many photos as it may", code: "album_full")
  }

  key = key_at(other_keys, place.position else other_keys.size + 1)
    else fail error.conflict("that's past the end of the album", code: "no_such_position")
  entries = member.entries()
  tx.execute(
    "update {entries} set sort_key = sort_key + 1 where album_id = {id} and sort_key >= {key}"
  )
  tx.execute("""
    insert into {entries} (album_id, photo_id, sort_key) values ({id}, {photo_id}, {key})
    on conflict (member_id, photo_id, album_id) do update set sort_key = excluded.sort_key
    """)
  changed(id)
}

spec fn is_rising(keys: [Int]) -> Bool {
  every i in 0..keys.size {
    every j in i + 1..keys.size { keys[i] < keys[j] }
  }
}

// The sort key for a photo at `position`, once the keys from that one on have been moved up.
fn key_at(sorted_keys: [Int], position: Int) -> Int? {
  claim (result is not none) == (1 <= position <= sorted_keys.size + 1)

  // The photos that move up are exactly those from that position on, so it lands just before them.
  claim if result is some(key) and is_rising(sorted_keys) {
    every at, other in sorted_keys { (other >= key) == (at + 1 >= position) }
  }

  if position == sorted_keys.size + 1 { return (sorted_keys.last() else 0) + 1 }
  sorted_keys.get(position - 1)
}

// The photo stays saved.
fn remove_photo(member: Member, edit tx: Tx, id: Int, photo_id: Int) {
  tx.must_change(
    "delete from {member.shown_entries()} where album_id = {id} and photo_id = {photo_id}"
  )
}

data Cover is Json { photo_id: Int }

fn set_cover(member: Member, edit tx: Tx, id: Int, cover: Cover) -> Changed {
  tx.execute("update {member.entries()} set is_cover = false where album_id = {id} and is_cover")
  tx.must_change("""
    update {member.shown_entries()} set is_cover = true
    where album_id = {id} and photo_id = {cover.photo_id}
    """)
  changed(id)
}
