// The catalog. A photo is only a record here: its title, and how much storage it takes.
import error
import json { Json }
import sql { Row }
import server/db { Page, Tx }
import server/http { Created }
import server/row
import server/row_ids { Id }
import server/verbs { Verbs }
import ./access { Member, MemberAlone, OperatorAlone, Photos }
import ./custody { Choice, Held, Outcome }
import ./saved
import ./storage { OverAllowance }
import ./units { Name, Paging, PhotoSize }
import ./waits

pub fn add_routes(edit router: http.Router<Text>) {
  router.query("GET /photos", list_photos)
  router.query("GET /photos/:id", show_photo)
  router.change("POST /photos", upload)

  // The room that these free may rescue thousands of smaller photos.
  router.with(waits.alone_options, alone => {
    alone.change("DELETE /photos/:id", delete_photo)
    alone.change("PUT /photos/:id/size", correct_size)
  })
}

data Photo is Json, Row { id: Id<Photos>, title: Text, bytes: Int, uploader_id: Int? }
data Filter is http.Query { uploader_id: Int? = none }

fn list_photos(member: Member, edit tx: Tx, filter: Filter, paging: Paging) -> Page<Photo> {
  var rows = member.catalog()
  if filter.uploader_id is some(uploader_id) { rows = rows.where("uploader_id = {uploader_id}") }
  tx.page<Photo>(rows, "id desc", paging.page())
}

fn show_photo(member: Member, edit tx: Tx, id: Int) -> Photo {
  error.found(tx.find<Photo>(member.catalog(), id))
}

data NewPhoto is Json { title: Name, bytes: PhotoSize }

fn upload(member: Member, edit tx: Tx, new: NewPhoto) -> Created<Photo> {
  storage.charge(edit tx, member.account(), member.id, new.bytes) catch OverAllowance(_) {
    fail error.conflict("the photo doesn't fit in your allowance", code: "over_allowance")
  }

  photo = row.required(tx.execute_one<Photo>("""
    insert into {member.held_photos()} (title, bytes, uploader_id, holder_id)
    values ({new.title}, {new.bytes}, {member.id}, {member.id}) returning *
    """))
  saved.add(edit tx, member, photo.id.value, willing: true)
  Created(photo)
}

// Only its holder deletes a photo. Anyone else gets 404.
fn delete_photo(caller: MemberAlone, edit tx: Tx, id: Int, choice: Choice) -> Outcome {
  photo = error.found(tx.find<Held>(custody.held_by(caller.member), id))
  if photo.is_inherited and choice.others is :withdraw {
    fail error.conflict(
      "only its uploader can withdraw a photo, so use others=keep to pass it on",
      code: "not_the_uploader",
    )
  }

  outcome = custody.give_up(edit tx, caller, [photo], choice.others)
  custody.rescue_for(edit tx, caller.member.id)
  outcome
}

data NewSize is Json { bytes: PhotoSize }
data SizeReply is Json { id: Int, bytes: Int }
data Charge is Row { bytes: PhotoSize, holder_id: Int? }

// A photo never leaves its holder by this, even if it takes them over their inherit limit.
fn correct_size(caller: OperatorAlone, edit tx: Tx, id: Int, new: NewSize) -> SizeReply {
  photos = access.photos_for_operator(caller)
  before = error.found(tx.one<Charge>("select bytes, holder_id from {photos} where id = {id}"))
  growth = new.bytes - before.bytes
  tx.must_change("update {photos} set bytes = {new.bytes} where id = {id}")

  if before.holder_id is some(holder) {
    accounts = access.accounts_for_operator(caller.operator)
    storage.charge(edit tx, accounts, holder, growth) catch OverAllowance { needed } {
      fail error.conflict(
        "account {holder} would need an allowance of {needed} bytes",
        code: "over_allowance",
      )
    }

    if growth < 0 { custody.rescue_for(edit tx, holder) }
  } else if growth < 0 {
    _ = custody.find_holders(edit tx, caller.alone, [id])
  }

  SizeReply { id, bytes: new.bytes }
}
