import keys { KeyChecks, Keys }
import server/scenarios { becomes_true, day, kill, move_clock, start, wait }
import server/test_db
import server/two_worlds
import ./scene {
  column, commit, join, operator, sign_in, test_keys, with_removal_held_up, with_server,
  with_server_after,
}

with scenarios
with Keys, KeyChecks = test_keys()

test "a withdrawn photo leaves every album, whose cover and order are repaired" {
  with_server(() => {
    (ann, bo) = (join("ann"), join("bo"))
    (a, b, c) = (ann.upload(1), ann.upload(2), ann.upload(4))
    for photo in [a, b, c] { bo.save(photo, willing: true) }
    (hers, his, only) = (ann.add_album([b, a, c]), bo.add_album([c, b, a]), bo.add_album([b]))
    _ = ann.set_cover(hers, c)
    _ = bo.set_cover(his, b)

    expect ann.delete(b, "withdraw").int_at("removed") == 1
    expect ann.album(hers) == ([a, c], c)
    expect bo.album(his) == ([c, a], c) and bo.album(only) == ([], none)
    expect bo.status_of(b) == "gone" and bo.client.get("/photos/{b}").status() == 404
    expect ann.used() == 5 and bo.used() == 0
  })
}

test "only its holder deletes a photo, and has to choose for the others" {
  with_server(() => {
    (ann, bo) = (join("ann"), join("bo"))
    photo = ann.upload(1)
    bo.save(photo, willing: true)
    expect bo.delete(photo, "withdraw").status() == 404
    expect ann.client.delete("/photos/{photo}").status() == 400
    expect ann.delete(photo, "maybe").status() == 400
    expect ann.status_of(photo) == "charged_to_you"
  })
}

test "a photo passes to the earliest willing saver with room, and stays in the others' albums" {
  with_server(() => {
    (ann, late, exact) = (join("ann"), join("late"), join("exact", 5))
    (cramped, unwilling) = (join("cramped", 4), join("unwilling"))
    photo = ann.upload(5)
    unwilling.save(photo, willing: false)
    for saver in [cramped, exact, late] { saver.save(photo, willing: true) }
    (hers, theirs) = (ann.add_album([photo]), unwilling.add_album([photo]))

    expect ann.delete(photo, "keep").int_at("handed_over") == 1
    expect [ann, unwilling, cramped, exact, late].map(person => person.used()) == [0, 0, 0, 5, 0]
    expect exact.status_of(photo) == "charged_to_you" and ann.status_of(photo) == "gone"
    expect ann.album(hers) == ([], none) and unwilling.album(theirs) == ([photo], photo)

    // The new holder can pass it on in turn.
    expect exact.delete(photo, "keep").int_at("handed_over") == 1
    expect late.used() == 5 and exact.used() == 0
  })
}

test "changing one's mind keeps one's place in line, but dropping the photo loses it" {
  with_server(() => {
    (ann, bo, cy, di) = (join("ann"), join("bo"), join("cy"), join("di"))
    photo = ann.upload(5)
    bo.save(photo, willing: true)
    cy.save(photo, willing: false)
    di.save(photo, willing: true)
    _ = bo.unsave(photo)
    for saver in [bo, cy] { saver.save(photo, willing: true) }

    _ = ann.delete(photo, "keep")
    expect cy.status_of(photo) == "charged_to_you"
  })
}

test "once its uploader has deleted it, a photo is only for those who had saved it" {
  with_server(() => {
    (ann, bo, cy) = (join("ann"), join("bo"), join("cy"))
    photo = ann.upload(5)
    bo.save(photo, willing: true)
    _ = ann.delete(photo, "keep")
    expect cy.client.get("/photos").int_at("items.size") == 0
    expect cy.try_save(photo, willing: true).status() == 404
    expect bo.client.get("/saved/{photo}").text_at("title") == "by ann"
  })
}

test "a photo that nobody can take is in its grace period, until its last saver drops it" {
  with_server(() => {
    (ann, bo, cy) = (join("ann"), join("bo", 4), join("cy"))
    (photo, unsaved) = (ann.upload(5), ann.upload(5))
    bo.save(photo, willing: true)
    cy.save(photo, willing: false)
    expect ann.delete(unsaved, "keep").body == `{"handed_over":0,"in_grace":0,"removed":1}`
    expect ann.delete(photo, "keep").body == `{"handed_over":0,"in_grace":1,"removed":0}`
    expect [ann, bo, cy].all(person => person.used() == 0)
    expect bo.client.get("/saved/{photo}").is_time_near("grace_ends_at", day * 30)

    _ = bo.unsave(photo)
    expect cy.status_of(photo) == "at_risk"
    _ = cy.unsave(photo)
    expect test_db.rows("select id from photo").is_empty()
  })
}

test "a photo in grace is rescued as soon as a saver is willing and has room" {
  with_server(() => {
    (ann, bo) = (join("ann"), join("bo", 6))
    (a, b, c, own) = (ann.upload(5), ann.upload(5), ann.upload(1), bo.upload(5))
    for photo in [a, b, c] { bo.save(photo, willing: photo != c) }
    for photo in [b, a, c] { _ = ann.delete(photo, "keep") }

    listed = bo.at_risk()
    expect column(listed, "items", "id") == [b, a, c]
    expect column(listed, "items", "bytes_short") == [4, 4, 0]
    expect ann.count_at_risk() == 0

    expect bo.try_save(c, willing: true).text_at("status") == "charged_to_you"

    // There's now room for one of the two, and it goes to the one that's closer to its end.
    _ = bo.delete(own, "withdraw")
    expect bo.status_of(b) == "charged_to_you" and bo.status_of(a) == "at_risk"

    expect bo.set_allowance(10).int_at("used_bytes") == 6
    expect bo.set_allowance(11).int_at("used_bytes") == 11
    expect bo.count_at_risk() == 0
  })
}

test "a photo lasts to the end of its grace period, and then leaves every album" {
  with_server(() => {
    (ann, bo) = (join("ann"), join("bo"))
    (lost, rescued, other) = (ann.upload(1), ann.upload(1), ann.upload(1))
    for photo in [lost, rescued, other] { bo.save(photo, willing: false) }
    album = bo.add_album([other, lost, rescued])
    _ = bo.set_cover(album, lost)
    for photo in [lost, rescued] { _ = ann.delete(photo, "keep") }

    kill()
    wait(day * 30 - 1m)
    start([])
    wait(5s)
    expect bo.album(album) == ([other, lost, rescued], lost)
    bo.save(rescued, willing: true)

    move_clock(1m)
    expect becomes_true(5s, () => test_db.rows("select id from photo").size == 2)
    expect bo.album(album) == ([other, rescued], other)
    expect bo.status_of(lost) == "gone" and bo.status_of(rescued) == "charged_to_you"
  })
}

test "a photo can't be seen or rescued once its time is up, even before its row is removed" {
  with_removal_held_up(() => {
    (ann, bo) = (join("ann"), join("bo", 0))
    (lost, a, b) = (ann.upload(1), ann.upload(1), ann.upload(1))
    for photo in [lost, a, b] { bo.save(photo, willing: true) }
    album = bo.add_album([lost, a])
    _ = ann.delete(lost, "keep")

    move_clock(day * 30)
    expect bo.set_allowance(9).int_at("used_bytes") == 0
    expect bo.try_save(lost, willing: true).status() == 404
    expect bo.set_cover(album, lost).status() == 404
    _ = bo.place(album, b, 2)
    expect bo.album(album) == ([a, b], a)
    expect bo.count_at_risk() == 0
    expect test_db.rows("select id from photo").size == 3
  })
}

test "a withdrawn photo can't be seen or rescued before its row is removed, even by a slow clock" {
  with_removal_held_up(() => {
    (ann, bo) = (join("ann"), join("bo", 0))
    photo = ann.upload(1)
    bo.save(photo, willing: true)
    album = bo.add_album([photo])
    expect ann.delete(photo, "withdraw").body == `{"handed_over":0,"in_grace":0,"removed":1}`

    move_clock(-1m)
    expect bo.set_allowance(9).int_at("used_bytes") == 0
    expect bo.try_save(photo, willing: true).status() == 404
    expect bo.album(album) == ([], none) and bo.status_of(photo) == "gone"
    expect bo.count_at_risk() == 0
    expect test_db.rows("select id from photo").size == 1
  })
}

// Accounts 2 to 121 each have room for one photo, and have saved all 150, in that order.
test "a long line of savers is followed to its end, across batches" {
  setup: Sql = """
    do $$ begin
    insert into account (name, allowance_bytes, used_bytes) values ('ann', 150, 150);
    insert into account (name, allowance_bytes) select 'saver', 1 from generate_series(1, 120);
    insert into photo (title, bytes, holder_id) select 'x', 1, 1 from generate_series(1, 150);
    insert into save (member_id, photo_id, willing)
      select account.id, photo.id, true from account, photo order by account.id;
    end $$
    """
  with_server_after(setup, () => {
    expect sign_in("ann", 1).close("keep").body == `{"handed_over":120,"in_grace":30,"removed":0}`
    expect test_db.rows("select id from photo where holder_id = id + 1").size == 120
  })
}

// In one world Bo still has the rows for a photo that has gone, and they'd fill his quota of saves
// and his album. This finds each route by itself.
test "no reply depends on whether a photo that has gone has been removed yet" {
  set_time_limit(5m)
  two_worlds.run(with_removal_held_up, worlds => {
    (ann, bo) = (join("ann"), join("bo"))
    (lost, kept, _unsaved) = (ann.upload(1), ann.upload(1), ann.upload(1))
    for photo in [lost, kept] { bo.save(photo, willing: false) }
    album = bo.add_album([lost])
    _ = bo.set_cover(album, lost)
    _ = ann.delete(lost, "keep")
    move_clock(day * 30)
    bo.add_entries(album, bo.add_photos(19_998, :in_grace(apart: 0s))[..999])
    commit("analyze photo, save, entry")

    // The library wants someone who can tell the worlds apart, so Ann is willing in just one.
    _ = worlds.secretly_either(
      owner: ann.client,
      outsiders: [bo.client, operator()],
      () => ann.try_save(kept, willing: true),
      () => {
        commit("delete from save where photo_id = {lost}")
        ann.try_save(kept, willing: false)
      },
    )
  })
}
