// A member's limit on how much they inherit.
import keys { KeyChecks, Keys }
import server/scenarios { Reply }
import ./scene { Person, join, operator, test_keys, with_server }

with scenarios
with Keys, KeyChecks = test_keys()

// An account's `inherit_limit_bytes` and `inherited_bytes`.
fn limit_and_inherited(reply: Reply) -> (Int?, Int) {
  expect reply.status() == 200
  (reply.json_at("inherit_limit_bytes").to_int(), reply.int_at("inherited_bytes"))
}

// Those of the photos that are charged to this person.
fn held(person: Person, photos: [Int]) -> List<Int> {
  photos.filter(photo => person.status_of(photo) == "charged_to_you")
}

// `bytes_over_limit` and `bytes_short`, for the one photo of theirs that's at risk.
fn shortfall(person: Person) -> (Int, Int) {
  reply = person.client.get("/saved/at-risk")
  expect reply.int_at("items.size") == 1
  (reply.int_at("items.0.bytes_over_limit"), reply.int_at("items.0.bytes_short"))
}

test "a photo that's over a saver's limit passes to the next, and leaves room for uploads" {
  with_server(() => {
    (ann, bo, cy) = (join("ann"), join("bo"), join("cy"))
    expect limit_and_inherited(bo.set_limit(40)) == (40, 0)
    (a, b, c) = (ann.upload(30), ann.upload(30), ann.upload(10))
    for saver in [bo, cy] {
      for photo in [a, b, c] { saver.save(photo, willing: true) }
    }

    expect ann.close("keep").int_at("handed_over") == 3
    expect held(bo, [a, b, c]) == [a, c] and held(cy, [a, b, c]) == [b]
    expect bo.try_upload(60).status() == 201
    expect bo.used() == 100 and bo.inherited() == 40
  })
}

test "a photo at risk says what the limit lacks, and rescues don't take room that it keeps" {
  with_server(() => {
    (ann, bo) = (join("ann"), join("bo"))
    _ = bo.set_limit(30)
    (own, a, b) = (bo.upload(60), ann.upload(30), ann.upload(25))
    for photo in [a, b] { bo.save(photo, willing: true) }
    expect ann.close("keep").body == `{"handed_over":1,"in_grace":1,"removed":0}`
    expect shortfall(bo) == (25, 25)

    _ = bo.delete(own, "withdraw")
    expect bo.status_of(b) == "at_risk" and bo.try_upload(60).status() == 201
    _ = bo.set_limit(55)
    expect shortfall(bo) == (0, 15)

    raised = bo.set_allowance(115)
    expect raised.int_at("used_bytes") == 115 and limit_and_inherited(raised) == (55, 55)
  })
}

test "a member with no limit is never over it, and one who is over has to make that up too" {
  with_server(() => {
    (ann, bo) = (join("ann"), join("bo", 50))
    for bytes in [30, 25] { bo.save(ann.upload(bytes), willing: true) }
    _ = ann.close("keep")
    expect shortfall(bo) == (0, 5)
    _ = bo.set_limit(10)
    expect shortfall(bo) == (45, 45)
  })
}

test "removing a limit rescues what it kept out, and can be repeated" {
  with_server(() => {
    (ann, bo) = (join("ann"), join("bo"))
    _ = bo.set_limit(0)
    a = ann.upload(10)
    bo.save(a, willing: true)
    expect ann.delete(a, "keep").int_at("in_grace") == 1

    removed = bo.remove_limit()
    expect removed.json_at("inherit_limit_bytes") == "null"
    expect limit_and_inherited(removed) == (none, 10)
    expect bo.remove_limit().body == removed.body
  })
}

test "raising a limit or giving up an inherited photo rescues what then fits, soonest to go first" {
  with_server(() => {
    (ann, bo) = (join("ann"), join("bo"))
    _ = bo.set_limit(0)
    (a, b, c) = (ann.upload(10), ann.upload(10), ann.upload(10))
    for photo in [c, a, b] {
      bo.save(photo, willing: true)
      _ = ann.delete(photo, "keep")
    }

    expect limit_and_inherited(bo.set_limit(9)) == (9, 0)
    expect limit_and_inherited(bo.set_limit(10)) == (10, 10) and held(bo, [a, b, c]) == [c]
    _ = bo.delete(c, "keep")
    expect held(bo, [a, b, c]) == [a]

    // Neither of these gives him room within his limit.
    bo.save(b, willing: true)
    expect limit_and_inherited(bo.set_allowance(999)) == (10, 10)
  })
}

test "a limit has to be in range, and is the member's to set and the operator's to see" {
  with_server(() => {
    (bo, most, path) = (join("bo"), 1_000_000_000_000_000, "/me/inherit-limit")
    expect bo.client.get("/me").json_at("inherit_limit_bytes") == "null"
    expect limit_and_inherited(bo.set_limit(most)) == (most, 0)

    body = `{"inherit_limit_bytes":5}`
    for bad in ["-1", "1.5", "1000000000000001", "null", `"5"`, "true"] {
      expect bo.client.put(path, body.replace("5", bad)).status() == 400
    }

    for bad in [`{}`, "", "5"] { expect bo.client.put(path, bad).status() == 400 }
    expect operator().put(path, body).status() == 403 and operator().delete(path).status() == 403
    expect limit_and_inherited(bo.client.get("/me")) == (most, 0)
    expect operator().get("/accounts").int_at("items.0.inherit_limit_bytes") == most
  })
}
