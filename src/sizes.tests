// The operator's corrections of a photo's size.
import keys { KeyChecks, Keys }
import server/scenarios { anonymous, day, move_clock }
import ./scene {
  Person, column, join, operator, set_size, test_keys, with_removal_held_up, with_server,
}

with scenarios
with Keys, KeyChecks = test_keys()

fn correct(photo: Int, bytes: Int) {
  reply = set_size(photo, bytes)
  expect reply.status() == 200 and reply.body == "\{\"id\":{photo},\"bytes\":{bytes}}"
}

// Their `used_bytes` and `inherited_bytes`.
fn usage(person: Person) -> (Int, Int) { (person.used(), person.inherited()) }

fn size_of(photo: Int, saver: Person) -> Int { saver.client.get("/saved/{photo}").int_at("bytes") }

test "a corrected size is shown and counted, and can be sent again" {
  with_server(() => {
    ann = join("ann")
    (a, b) = (ann.upload(30), ann.upload(10))
    for _ in 0..2 {
      correct(a, 20)
      catalog = ann.client.get("/photos")
      expect column(catalog, "items", "id") == [b, a]
      expect column(catalog, "items", "bytes") == [10, 20] and ann.used() == 30
    }

    expect ann.client.get("/photos/{a}").text_at("title") == "by ann"
  })
}

test "a larger size is charged to the photo's holder alone" {
  with_server(() => {
    (ann, bo) = (join("ann"), join("bo"))
    a = ann.upload(30)
    bo.save(a, willing: true)
    correct(a, 45)
    expect usage(ann) == (45, 0) and bo.used() == 0
    expect column(bo.client.get("/saved"), "items", "bytes") == [45]
    expect bo.status_of(a) == "charged_to_another" and ann.try_upload(55).status() == 201
  })
}

test "an inherited photo's corrected size counts as inherited" {
  with_server(() => {
    (ann, bo) = (join("ann"), join("bo"))
    a = ann.upload(30)
    bo.save(a, willing: true)
    _ = ann.close("keep")
    for bytes in [12, 35] {
      correct(a, bytes)
      expect usage(bo) == (bytes, bytes)
    }

    expect bo.delete(a, "keep").int_at("removed") == 1 and usage(bo) == (0, 0)
  })
}

test "a later handover goes by the corrected size, and the same line of savers" {
  with_server(() => {
    (ann, bo, cy) = (join("ann"), join("bo", 25), join("cy"))
    a = ann.upload(30)
    for saver in [bo, cy] { saver.save(a, willing: true) }
    correct(a, 25)
    expect ann.delete(a, "keep").int_at("handed_over") == 1
    expect bo.status_of(a) == "charged_to_you" and bo.used() == 25 and ann.used() == 0
  })
}

test "a corrected photo keeps its album position, and is still the cover" {
  with_server(() => {
    (ann, bo) = (join("ann"), join("bo"))
    (a, b, c) = (ann.upload(10), ann.upload(10), ann.upload(10))
    for photo in [a, b, c] { bo.save(photo, willing: true) }
    album = bo.add_album([c, a, b])
    _ = bo.set_cover(album, a)
    correct(a, 5)
    expect bo.album(album) == ([c, a, b], a) and ann.used() == 25
  })
}

test "a size has to be in range, and is only the operator's to correct" {
  with_server(() => {
    (ann, most) = (join("ann"), 1_000_000_000_000_000)
    a = ann.upload(30)
    (path, body) = ("/photos/{a}/size", `{"bytes":20}`)
    for bad in ["0", "-1", "1.5", "1000000000000001", "null", `"20"`, "true"] {
      expect operator().put(path, body.replace("20", bad)).status() == 400
    }

    for bad in [`{}`, "", "20"] { expect operator().put(path, bad).status() == 400 }
    expect ann.client.put(path, body).status() == 403
    expect anonymous().put(path, body).status() == 401
    expect size_of(a, ann) == 30 and operator().get("/photos").status() == 403

    _ = ann.set_allowance(most)
    for bytes in [most, 1] {
      correct(a, bytes)
      expect ann.used() == bytes
    }
  })
}

test "a photo that has gone has no size to correct, even before its row is removed" {
  with_removal_held_up(() => {
    (ann, bo) = (join("ann"), join("bo", 20))
    (withdrawn, expired) = (ann.upload(30), ann.upload(30))
    for photo in [withdrawn, expired] { bo.save(photo, willing: true) }
    _ = ann.delete(withdrawn, "withdraw")
    for photo in [withdrawn, 999] { expect set_size(photo, 20).status() == 404 }

    _ = ann.delete(expired, "keep")
    move_clock(day * 30)
    expect set_size(expired, 20).status() == 404 and bo.used() == 0
  })
}

// ## A size that doesn't fit

test "a size beyond the holder's allowance is refused, until that's raised" {
  with_server(() => {
    (ann, bo, cy) = (join("ann"), join("bo"), join("cy", 999))
    (a, _own) = (ann.upload(30), bo.upload(10))
    for saver in [bo, cy] { saver.save(a, willing: true) }
    for holder in [ann, bo] {
      (before, most) = (usage(holder), 130 - holder.used())
      refusal = set_size(a, most + 1)
      expect refusal.status() == 409 and refusal.text_at("code") == "over_allowance"
      expect usage(holder) == before and size_of(a, cy) == 30 and cy.used() == 0

      correct(a, most)
      _ = holder.set_allowance(101)
      correct(a, most + 1)
      expect holder.used() == 101
      correct(a, 30)
      _ = holder.delete(a, "keep")
    }
  })
}

fn refusal_of(photo: Int, bytes: Int) -> Text {
  reply = set_size(photo, bytes)
  expect reply.status() == 409 and reply.text_at("code") == "over_allowance"
  reply.text_at("error")
}

test "a refusal tells the operator what it takes to put a mistyped size back" {
  with_server(() => {
    (ann, bo) = (join("ann"), join("bo", 50))
    a = ann.upload(80)
    bo.save(a, willing: true)
    expect ann.delete(a, "keep").int_at("in_grace") == 1
    correct(a, 8)
    expect bo.status_of(a) == "charged_to_you"

    expect refusal_of(a, 80) == "account 2 would need an allowance of 80 bytes" and bo.used() == 8
    expect bo.set_allowance(80).status() == 200
    correct(a, 80)
    expect bo.used() == 80
  })
}

test "the allowance that a refusal names covers the holder's other photos too" {
  with_server(() => {
    ann = join("ann", 100)
    (a, _b) = (ann.upload(30), ann.upload(50))
    expect refusal_of(a, 60) == "account 1 would need an allowance of 110 bytes"
    expect refusal_of(a, 1_000_000_000_000_000)
      == "account 1 would need an allowance of 1000000000000050 bytes"
    correct(a, 50)
    expect ann.used() == 100
    expect ann.try_upload(1).text_at("error") == "the photo doesn't fit in your allowance"
  })
}

test "a size beyond the holder's inherit limit leaves them over it, until they set it again" {
  with_server(() => {
    (ann, bo, cy) = (join("ann"), join("bo"), join("cy"))
    _ = bo.set_limit(31)
    (a, small) = (ann.upload(30), ann.upload(1))
    for photo in [a, small] { bo.save(photo, willing: true) }
    cy.save(a, willing: true)
    _ = ann.delete(a, "keep")
    for bytes in [40, 50, 45] {
      correct(a, bytes)
      expect usage(bo) == (bytes, bytes) and cy.used() == 0
    }

    expect ann.delete(small, "keep").int_at("in_grace") == 1
    expect bo.set_limit(31).int_at("handed_over") == 1
    expect usage(bo) == (1, 1) and usage(cy) == (45, 45)
  })
}

// ## Rescues

test "the room that a smaller size frees rescues what then fits, soonest to go first" {
  with_server(() => {
    (ann, bo) = (join("ann"), join("bo", 30))
    (own, a, b) = (bo.upload(30), ann.upload(10), ann.upload(10))
    for photo in [b, a] {
      bo.save(photo, willing: true)
      _ = ann.delete(photo, "keep")
    }

    correct(own, 21)
    expect usage(bo) == (21, 0)
    correct(own, 20)
    expect usage(bo) == (30, 10) and bo.status_of(b) == "charged_to_you"

    // Now it's his limit that lacks room, which only a smaller inherited photo can give.
    _ = bo.set_limit(15)
    correct(own, 1)
    expect bo.status_of(a) == "at_risk"
    correct(b, 5)
    expect usage(bo) == (16, 15) and bo.status_of(a) == "charged_to_you"
  })
}

test "a photo in grace keeps its deadline, until a size fits the earliest willing saver with room" {
  with_server(() => {
    (ann, unwilling, limited) = (join("ann"), join("unwilling"), join("limited"))
    (exact, late) = (join("exact", 20), join("late", 25))
    _ = limited.set_limit(19)
    a = ann.upload(30)
    unwilling.save(a, willing: false)
    for saver in [limited, exact, late] { saver.save(a, willing: true) }
    _ = ann.delete(a, "keep")
    deadline = late.client.get("/saved/{a}").text_at("grace_ends_at")

    move_clock(day * 29)
    for bytes in [1_000_000_000_000_000, 26] {
      correct(a, bytes)
      at_risk = late.at_risk()
      expect at_risk.text_at("items.0.grace_ends_at") == deadline
      expect at_risk.int_at("items.0.bytes_short") == bytes - 25
    }

    correct(a, 20)
    expect [ann, unwilling, limited, late].all(person => person.used() == 0)
    expect usage(exact) == (20, 20) and exact.standing(a) == ("charged_to_you", true)
  })
}

test "a retry gets its first reply, and doesn't undo a later correction" {
  with_server(() => {
    (ann, retrying) = (join("ann"), operator().with_header("idempotency-key", "once"))
    a = ann.with_key("once").upload(30)
    first = retrying.put("/photos/{a}/size", `{"bytes":20}`)
    correct(a, 10)
    expect retrying.put("/photos/{a}/size", `{"bytes":20}`).body == first.body
    expect ann.with_key("once").try_upload(30).int_at("bytes") == 30
    expect size_of(a, ann) == 10 and ann.used() == 10
  })
}
