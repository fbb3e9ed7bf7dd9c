// Sends the database the writes that a faulty route would, and expects it to refuse them. Then
// starts the server on databases that older builds left.
import error
import keys { KeyChecks, Keys }
import sql
import server/scenarios { day, move_clock }
import server/test_db
import ./heirs { expect_not_the_uploader }
import ./limits { limit_and_inherited, outcome }
import ./main
import ./scene {
  column, commit, join, operator, sign_in, test_keys, with_removal_held_up, with_server,
}

with scenarios
with Keys, KeyChecks = test_keys()

fn expect_refused(rule: Str, statement: sql.Statement) {
  commit(statement) catch error.Error(e) {
    expect "{e.detail()}".contains(rule)
    return
  }

  panic("the write was accepted")
}

test "the database refuses a write that would break a rule about charges" {
  with_server(() => {
    _ = join("ann", 10).upload(5)
    expect_refused("within_allowance", "update account set allowance_bytes = 4")
    expect_refused("charges_add_up", "update account set used_bytes = 4")
    expect_refused("charges_add_up", "delete from photo")
    expect_refused("charges_add_up", "update photo set bytes = 4")
    expect_refused("held_or_in_grace", "update photo set holder_id = null, uploader_id = null")
    expect_refused("held_or_in_grace", "update photo set grace_ends_at = now()")
    expect_refused("holder_has_saved", "delete from save")
  })
}

test "the database refuses to leave a photo in grace that a saver could hold" {
  with_server(() => {
    (ann, cramped, unwilling, late) =
      (join("ann"), join("cramped", 5), join("unwilling"), join("late"))
    (photo, own) = (ann.upload(5), cramped.upload(1))
    cramped.save(photo, willing: true)
    unwilling.save(photo, willing: false)
    expect ann.delete(photo, "keep").int_at("in_grace") == 1

    // A saver gains just enough room, in either way.
    rule = "no_photo_stranded"
    expect_refused(rule, "update account set allowance_bytes = 6 where id = {cramped.id}")
    expect_refused(rule, """
      with gone as (delete from photo where id = {own})
      update account set used_bytes = 0 where id = {cramped.id}
      """)

    // The photo shrinks by just enough.
    expect_refused(rule, "update photo set bytes = 4 where id = {photo}")

    // Someone with room becomes a willing saver, in either way.
    expect_refused(rule, "update save set willing = true where member_id = {unwilling.id}")
    expect_refused(
      rule,
      "insert into save (member_id, photo_id, willing) values ({late.id}, {photo}, true)",
    )

    // A photo is put in grace and not offered to its saver, whose room doesn't grow.
    expect_refused(rule, """
      with cut as (update account set used_bytes = 0, allowance_bytes = 1 where id = {cramped.id})
      update photo set holder_id = null, uploader_id = null, grace_ends_at = now() + {day}
      where id = {own}
      """)

    // It's the server's fault, and not its caller's.
    expect commit("update save set willing = true") fails error.Error { status: 500, .. }

    // Neither of these gives the photo a possible holder.
    commit("update account set allowance_bytes = 999 where id = {unwilling.id}")
    commit("insert into save (member_id, photo_id, willing) values ({late.id}, {photo}, false)")
  })
}

test "the database refuses to leave a photo in grace once it fits a saver's limit" {
  with_server(() => {
    (ann, bo) = (join("ann"), join("bo"))
    (held, waiting) = (ann.upload(3), ann.upload(5))
    for photo in [held, waiting] { bo.save(photo, willing: true) }
    _ = bo.set_limit(5)
    expect ann.close("keep").int_at("in_grace") == 1

    rule = "no_photo_stranded"
    expect_refused(rule, "update account set inherit_limit_bytes = 8")
    expect_refused(rule, "update account set inherit_limit_bytes = null")

    // He gives up what he inherited, and the room in his allowance doesn't grow.
    expect_refused(rule, """
      with cut as (update account set used_bytes = 0, allowance_bytes = 97),
        dropped as (delete from save where photo_id = {held})
      update photo set holder_id = null, grace_ends_at = now() + {day} where id = {held}
      """)
    commit("update account set inherit_limit_bytes = 7")
  })
}

test "the database refuses a handover that takes a saver past their limit, or further past it" {
  with_server(() => {
    (ann, bo) = (join("ann"), join("bo"))
    (large, exact, small) = (ann.upload(6), ann.upload(5), ann.upload(1))
    for photo in [large, exact, small] { bo.save(photo, willing: true) }
    _ = bo.set_limit(5)

    expect_refused("within_inherit_limit", pass_to(bo.id, large))
    commit(pass_to(bo.id, exact))
    commit("update account set inherit_limit_bytes = 4 where id = {bo.id}")
    expect_refused("within_inherit_limit", pass_to(bo.id, small))
  })
}

test "the database lets an inherited photo grow past a limit, but lets in no other that way" {
  with_server(() => {
    (ann, bo) = (join("ann"), join("bo"))
    (inherited, own) = (ann.upload(5), bo.upload(1))
    bo.save(inherited, willing: true)
    _ = ann.delete(inherited, "keep")
    _ = bo.set_limit(5)

    expect_refused("within_inherit_limit", "update photo set uploader_id = null where id = {own}")
    expect_refused(
      "within_inherit_limit",
      """
        with added as (
            insert into photo (title, bytes, holder_id) values ('imported', 1, {bo.id}) returning id),
          charged as (update account set used_bytes = used_bytes + 1 where id = {bo.id})
        insert into save (member_id, photo_id, willing) select {bo.id}, id, true from added
        """,
    )

    commit("""
      with charged as (update account set used_bytes = used_bytes + 1 where id = {bo.id})
      update photo set bytes = 6 where id = {inherited}
      """)
    expect bo.inherited() == 6
  })
}

test "the database refuses to pass a photo to a saver who isn't willing" {
  with_server(() => {
    (ann, bo, cy) = (join("ann"), join("bo"), join("cy"))
    (photo, other) = (ann.upload(5), ann.upload(5))
    bo.save(photo, willing: false)
    bo.save(other, willing: true)
    cy.save(photo, willing: true)

    expect_refused("holder_is_willing", pass_to(bo.id, photo))
    commit(pass_to(cy.id, photo))
    expect cy.status_of(photo) == "charged_to_you"
  })
}

// Makes the account the photo's holder, and moves the charge.
fn pass_to(account: Int, photo: Int) -> sql.Statement {
  """
    with charged as (
      update account
      set used_bytes = used_bytes + case when account.id = {account} then bytes else -bytes end
      from photo where photo.id = {photo} and account.id in ({account}, holder_id))
    update photo set holder_id = {account}, uploader_id = null, grace_ends_at = null
    where id = {photo}
    """
}

test "the database refuses to remove a photo early, or to rescue it late" {
  with_removal_held_up(() => {
    (ann, bo) = (join("ann"), join("bo", 0))
    photo = ann.upload(5)
    bo.save(photo, willing: true)
    _ = ann.delete(photo, "keep")

    move_clock(day * 30 - 1m)
    expect_refused("not_removed_early", "delete from photo")
    expect_refused("grace_not_shortened", "update photo set grace_ends_at = now()")

    move_clock(1m)
    expect bo.set_allowance(5).int_at("used_bytes") == 0
    expect_refused("not_rescued_late", pass_to(bo.id, photo))
    expect_refused("not_rescued_late", "update photo set grace_ends_at = now() + {day}")
  })
}

test "the database refuses to withdraw or remove an inherited photo, or to give it a new uploader" {
  with_server(() => {
    (ann, bo, cy) = (join("ann"), join("bo"), join("cy"))
    (inherited, own) = (ann.upload(5), bo.upload(5))
    bo.save(inherited, willing: true)
    for photo in [inherited, own] { cy.save(photo, willing: false) }
    _ = ann.delete(inherited, "keep")

    expect_refused("not_withdrawn_by_heir", withdraw(inherited))
    expect_refused("not_removed_by_heir", "delete from photo where id = {inherited}")
    expect_refused("no_new_uploader", "update photo set uploader_id = holder_id")

    // A handover that makes the heir the uploader.
    cy.save(own, willing: true)
    expect_refused(
      "no_new_uploader",
      "update photo set holder_id = {cy.id}, uploader_id = {cy.id} where id = {own}",
    )

    commit(withdraw(own))
    expect cy.status_of(own) == "gone" and cy.status_of(inherited) == "charged_to_another"
  })
}

// Ends the photo's time, and lifts the charge.
fn withdraw(photo: Int) -> sql.Statement {
  """
    with freed as (
      update account set used_bytes = used_bytes - bytes
      from photo where photo.id = {photo} and account.id = holder_id)
    update photo set holder_id = null, uploader_id = null, grace_ends_at = now() where id = {photo}
    """
}

test "the database counts what an account has inherited, whatever writes the photos" {
  with_server(() => {
    (ann, bo, cy) = (join("ann"), join("bo"), join("cy"))
    photo = ann.upload(5)
    for saver in [bo, cy] { saver.save(photo, willing: true) }
    commit(pass_to(bo.id, photo))
    commit(pass_to(cy.id, photo))
    commit("update photo set title = 'renamed'")
    expect [ann, bo, cy].map(person => person.inherited()) == [0, 0, 5]

    commit("""
      do $$ begin
      insert into photo (title, bytes, holder_id) values ('imported', 2, 3);
      insert into save (member_id, photo_id, willing) values (3, 2, true);
      delete from save where photo_id = 1;
      delete from photo where id = 1;
      update account set used_bytes = 2 where id = 3;
      end $$
      """)
    expect cy.inherited() == 2
  })
}

test "the database refuses a write that would break a rule about albums" {
  with_server(() => {
    (ann, bo) = (join("ann"), join("bo"))
    (hers, his) = ([ann.upload(1), ann.upload(1)], bo.upload(1))
    album = ann.add_album(hers)

    // It's a photo that the owner hasn't saved, or someone else's album.
    expect_refused("entry_member_id_photo_id_fkey", add_entry(ann.id, album, his))
    expect_refused("entry_member_id_album_id_fkey", add_entry(bo.id, album, his))
    expect_refused("one_cover", "update entry set is_cover = true")
    expect_refused("entry_member_id_album_id_sort_key_key", "update entry set sort_key = 1")
  })
}

fn add_entry(member: Int, album: Int, photo: Int) -> sql.Statement {
  "insert into entry (member_id, album_id, photo_id, sort_key) values ({member}, {album}, {photo}, 9)"
}

// ## Older databases

// Ann's Harbor has passed to Bo, with Cy next in line. Bo has an upload of his own too.
const old_rows: Sql = """
  do $$ begin
  insert into account (name, allowance_bytes, used_bytes)
    values ('ann', 100, 0), ('bo', 100, 50), ('cy', 100, 0);
  insert into photo (title, bytes, uploader_id, holder_id)
    values ('Harbor', 30, null, 2), ('Own', 20, 2, 2);
  insert into save (member_id, photo_id, willing) values (2, 1, true), (3, 1, true), (2, 2, true);
  end $$
  """

// The rows are stored before `step`, and the server runs that and the rest as it starts.
fn with_rows_from_before(step: db.Step, scene: fn()) {
  at = Migrations.steps.find_where(other => other.statement() == step.statement())
    else panic("it's one of the steps")
  test_db.run(main.main, Migrations.steps[..at], inserts: [old_rows], scene)
}

test "a photo that was inherited before heirs were limited can't be withdrawn either" {
  with_rows_from_before(heir_only_passes_on, () => {
    (bo, harbor, own) = (sign_in("bo", 2), 1, 2)
    expect bo.standing(harbor) == ("charged_to_you", true)
    expect_not_the_uploader(bo.delete(harbor, "withdraw"))
    expect bo.standing(own) == ("charged_to_you", false)
    expect bo.delete(own, "withdraw").int_at("removed") == 1
  })
}

test "a photo that was inherited before the total was kept counts toward it" {
  with_rows_from_before(add_inherited_bytes, () => {
    expect column(operator().get("/accounts"), "items", "inherited_bytes") == [0, 30, 0]
  })
}

test "a photo that was inherited before there were limits is passed on like any other" {
  with_rows_from_before(add_inherited_bytes, () => {
    bo = sign_in("bo", 2)
    expect bo.used() == 50 and limit_and_inherited(bo.client.get("/me")) == (none, 30)
    lowered = bo.set_limit(29)
    expect outcome(lowered) == (29, 0, 1) and lowered.int_at("used_bytes") == 20
  })
}
