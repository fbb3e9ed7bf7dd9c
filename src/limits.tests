// A member's limit on how much they inherit.
import keys { KeyChecks, Keys }
import server/scenarios { Reply }
import ./scene { Person, join, operator, test_keys, with_server }

with scenarios
with Keys, KeyChecks = test_keys()

// An account's `inherit_limit_bytes` and `inherited_bytes`.
pub fn limit_and_inherited(reply: Reply) -> (Int?, Int) {
  expect reply.status() == 200
  (reply.json_at("inherit_limit_bytes").to_int(), reply.int_at("inherited_bytes"))
}

// Those of the photos that are charged to this person.
fn held(person: Person, photos: [Int]) -> List<Int> {
  photos.filter(photo => person.status_of(photo) == "charged_to_you")
}

// The same two, and then `handed_over`.
pub fn outcome(reply: Reply) -> (Int?, Int, Int) {
  (limit, inherited) = limit_and_inherited(reply)
  (limit, inherited, reply.int_at("handed_over"))
}

// `bytes_over_limit` and `bytes_short`, for the one photo of theirs that's at risk.
fn shortfall(person: Person) -> (Int, Int) {
  reply = person.at_risk()
  expect reply.int_at("items.size") == 1
  (reply.int_at("items.0.bytes_over_limit"), reply.int_at("items.0.bytes_short"))
}

test "a photo that's over a saver's limit passes to the next, and leaves room for uploads" {
  with_server(() => {
    (ann, bo, cy) = (join("ann"), join("bo"), join("cy"))
    expect outcome(bo.set_limit(40)) == (40, 0, 0)
    (a, b, c) = (ann.upload(30), ann.upload(30), ann.upload(10))
    for saver in [bo, cy] {
      for photo in [a, b, c] { saver.save(photo, willing: true) }
    }

    expect ann.close("keep").int_at("handed_over") == 3
    expect held(bo, [a, b, c]) == [a, c] and held(cy, [a, b, c]) == [b]
    expect bo.try_upload(60).status() == 201
    expect bo.used() == 100 and bo.inherited() == 40
  })
}

test "a photo at risk says what the limit lacks, and rescues don't take room that it keeps" {
  with_server(() => {
    (ann, bo) = (join("ann"), join("bo"))
    _ = bo.set_limit(30)
    (own, a, b) = (bo.upload(60), ann.upload(30), ann.upload(25))
    for photo in [a, b] { bo.save(photo, willing: true) }
    expect ann.close("keep").body == `{"handed_over":1,"in_grace":1,"removed":0}`
    expect shortfall(bo) == (25, 25)

    _ = bo.delete(own, "withdraw")
    expect bo.status_of(b) == "at_risk" and bo.try_upload(60).status() == 201
    _ = bo.set_limit(55)
    expect shortfall(bo) == (0, 15)

    raised = bo.set_allowance(115)
    expect raised.int_at("used_bytes") == 115 and limit_and_inherited(raised) == (55, 55)
  })
}

test "a member with no limit is never over it, and one who is over has to make that up too" {
  with_server(() => {
    (ann, bo) = (join("ann"), join("bo", 50))
    for bytes in [30, 25] { bo.save(ann.upload(bytes), willing: true) }
    _ = ann.close("keep")
    expect shortfall(bo) == (0, 5)
    _ = bo.set_limit(10)
    expect shortfall(bo) == (45, 45)
  })
}

test "removing a limit rescues what it kept out, and can be repeated" {
  with_server(() => {
    (ann, bo) = (join("ann"), join("bo"))
    _ = bo.set_limit(0)
    a = ann.upload(10)
    bo.save(a, willing: true)
    expect ann.delete(a, "keep").int_at("in_grace") == 1

    removed = bo.remove_limit()
    expect removed.json_at("inherit_limit_bytes") == "null"
    expect outcome(removed) == (none, 10, 0)
    expect bo.remove_limit().body == removed.body
  })
}

test "raising a limit or giving up an inherited photo rescues what then fits, soonest to go first" {
  with_server(() => {
    (ann, bo) = (join("ann"), join("bo"))
    _ = bo.set_limit(0)
    (a, b, c) = (ann.upload(10), ann.upload(10), ann.upload(10))
    for photo in [c, a, b] {
      bo.save(photo, willing: true)
      _ = ann.delete(photo, "keep")
    }

    expect limit_and_inherited(bo.set_limit(9)) == (9, 0)
    expect limit_and_inherited(bo.set_limit(10)) == (10, 10) and held(bo, [a, b, c]) == [c]
    _ = bo.delete(c, "keep")
    expect held(bo, [a, b, c]) == [a]

    // Neither of these gives him room within his limit.
    bo.save(b, willing: true)
    expect limit_and_inherited(bo.set_allowance(999)) == (10, 10)
  })
}

test "a limit has to be in range, and is the member's to set and the operator's to see" {
  with_server(() => {
    (bo, most, path) = (join("bo"), 1_000_000_000_000_000, "/me/inherit-limit")
    expect bo.client.get("/me").json_at("inherit_limit_bytes") == "null"
    expect limit_and_inherited(bo.set_limit(most)) == (most, 0)

    body = `{"inherit_limit_bytes":5}`
    for bad in ["-1", "1.5", "1000000000000001", "null", `"5"`, "true"] {
      expect bo.client.put(path, body.replace("5", bad)).status() == 400
    }

    for bad in [`{}`, "", "5"] { expect bo.client.put(path, bad).status() == 400 }
    expect operator().put(path, body).status() == 403 and operator().delete(path).status() == 403
    expect limit_and_inherited(bo.client.get("/me")) == (most, 0)
    expect operator().get("/accounts").int_at("items.0.inherit_limit_bytes") == most
  })
}

// ## A limit below what one holds

test "a lower limit passes on the unwanted and then the newest, and they stay saved" {
  with_server(() => {
    (ann, bo, cy) = (join("ann"), join("bo"), join("cy"))
    (a, b, c, d) = (ann.upload(20), ann.upload(20), ann.upload(20), ann.upload(30))
    all: List<Int> = [a, b, c, d]
    for photo in all { bo.save(photo, willing: true) }
    album = bo.add_album(all)
    _ = bo.set_cover(album, c)
    for photo in [a, b, c] { cy.save(photo, willing: true) }
    expect ann.close("keep").int_at("handed_over") == 4 and held(bo, all) == all

    bo.save(a, willing: false)
    expect outcome(bo.set_limit(50)) == (50, 50, 2)
    expect held(cy, all) == [a, c] and held(bo, all) == [b, d]
    expect bo.standing(c) == ("charged_to_another", false) and bo.album(album) == (all, c)

    // Nobody else has saved D, so it stays.
    expect outcome(bo.set_limit(0)) == (0, 30, 1) and held(bo, all) == [d]
    for saver in [bo, cy] { expect saver.count_at_risk() == 0 }

    expect outcome(bo.remove_limit()) == (none, 30, 0)
    expect cy.delete(c, "keep").int_at("handed_over") == 1 and held(bo, all) == [c, d]
    expect cy.delete(a, "keep").int_at("in_grace") == 1
  })
}

test "a photo that's passed on skips a saver over their limit, and its room rescues another" {
  with_server(() => {
    (ann, bo, cy, dee) = (join("ann"), join("bo", 50), join("cy"), join("dee"))
    _ = cy.set_limit(49)
    (a, b) = (ann.upload(50), ann.upload(10))
    for photo in [a, b] { bo.save(photo, willing: true) }
    for saver in [cy, dee] { saver.save(a, willing: true) }
    _ = ann.close("keep")
    expect held(bo, [a, b]) == [a] and bo.status_of(b) == "at_risk"

    expect outcome(bo.set_limit(20)) == (20, 10, 1)
    expect held(dee, [a, b]) == [a] and held(bo, [a, b]) == [b]
  })
}

test "a member who stays over their limit inherits nothing, and passes on more only if they ask" {
  with_server(() => {
    (ann, bo, cy) = (join("ann"), join("bo"), join("cy", 0))
    (own, large, small) = (bo.upload(5), ann.upload(30), ann.upload(1))
    for photo in [large, small] { bo.save(photo, willing: true) }
    for photo in [own, large] { cy.save(photo, willing: true) }
    _ = ann.delete(large, "keep")
    expect outcome(bo.set_limit(29)) == (29, 30, 0)
    expect ann.delete(small, "keep").int_at("in_grace") == 1

    // Cy could now take either of his photos.
    expect cy.set_allowance(100).int_at("used_bytes") == 0
    expect bo.try_upload(1).status() == 201 and bo.set_allowance(200).status() == 200
    expect held(bo, [own, large, small]) == [own, large]
    expect outcome(bo.set_limit(29)) == (29, 1, 1)
    expect held(bo, [own, large, small]) == [own, small]
  })
}

test "a member keeps their place in line for a photo that they passed on" {
  with_server(() => {
    (ann, bo, cy, dee) = (join("ann"), join("bo"), join("cy"), join("dee"))
    photo = ann.upload(5)
    for saver in [bo, cy, dee] { saver.save(photo, willing: true) }
    _ = ann.close("keep")
    expect outcome(bo.set_limit(5)) == (5, 5, 0) and outcome(bo.set_limit(4)) == (4, 0, 1)
    expect outcome(bo.set_limit(5)) == (5, 0, 0)
    expect outcome(cy.set_limit(0)) == (0, 0, 1) and bo.standing(photo) == ("charged_to_you", true)
  })
}

test "a retry of a limit gets the first reply, and passes nothing more on" {
  with_server(() => {
    (ann, bo, cy) = (join("ann"), join("bo"), join("cy", 5))
    for photo in [ann.upload(5), ann.upload(5)] {
      for saver in [bo, cy] { saver.save(photo, willing: true) }
    }

    _ = ann.close("keep")
    first = bo.with_key("once").set_limit(0)
    _ = cy.set_allowance(10)
    expect outcome(first) == (0, 5, 1) and bo.with_key("once").set_limit(0).body == first.body
    expect bo.inherited() == 5
  })
}
