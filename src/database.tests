// Sends the database the writes that a faulty route would, and expects it to refuse them.
import error
import keys { KeyChecks, Keys }
import sql
import server/db { Db }
import server/scenarios { day }
import server/test_db
import ./scene { join, test_keys, with_server }

with scenarios
with Keys, KeyChecks = test_keys()

fn commit(statement: sql.Statement) {
  with db.Pool = db.new_pool(), Db = test_db.of_scene() {
    db.transaction(tx => tx.execute(statement))
  }
}

fn expect_refused(rule: Str, statement: sql.Statement) {
  commit(statement) catch error.Error(e) {
    expect "{e.detail()}".contains(rule)
    return
  }

  panic("the write was accepted")
}

test "the database refuses a write that would break a rule about charges" {
  with_server(() => {
    _ = join("ann", 10).upload(5)
    expect_refused("within_allowance", "update account set allowance_bytes = 4")
    expect_refused("charges_add_up", "update account set used_bytes = 4")
    expect_refused("charges_add_up", "delete from photo")
    expect_refused("held_or_in_grace", "update photo set holder_id = null, uploader_id = null")
    expect_refused("held_or_in_grace", "update photo set grace_ends_at = now()")
    expect_refused("holder_has_saved", "delete from save")
  })
}

test "the database refuses to leave a photo in grace that a saver could hold" {
  with_server(() => {
    (ann, cramped, unwilling, late) =
      (join("ann"), join("cramped", 5), join("unwilling"), join("late"))
    (photo, own) = (ann.upload(5), cramped.upload(1))
    cramped.save(photo, willing: true)
    unwilling.save(photo, willing: false)
    expect ann.delete(photo, "keep").int_at("in_grace") == 1

    // A saver gains just enough room, in either way.
    rule = "no_photo_stranded"
    expect_refused(rule, "update account set allowance_bytes = 6 where id = {cramped.id}")
    expect_refused(rule, """
      with gone as (delete from photo where id = {own})
      update account set used_bytes = 0 where id = {cramped.id}
      """)

    // Someone with room becomes a willing saver, in either way.
    expect_refused(rule, "update save set willing = true where member_id = {unwilling.id}")
    expect_refused(
      rule,
      "insert into save (member_id, photo_id, willing) values ({late.id}, {photo}, true)",
    )

    // A photo is put in grace and not offered to its saver, whose room doesn't grow.
    expect_refused(rule, """
      with cut as (update account set used_bytes = 0, allowance_bytes = 1 where id = {cramped.id})
      update photo set holder_id = null, uploader_id = null, grace_ends_at = now() + {day}
      where id = {own}
      """)

    // Neither of these gives the photo a possible holder.
    commit("update account set allowance_bytes = 999 where id = {unwilling.id}")
    commit("insert into save (member_id, photo_id, willing) values ({late.id}, {photo}, false)")
  })
}
