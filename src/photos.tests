import keys { KeyChecks, Keys }
import tasks
import server/scenarios { becomes_true }
import server/test_db
import ./scene { column, join, test_keys, with_server }

with scenarios
with Keys, KeyChecks = test_keys()

test "an upload is charged to its uploader, up to exactly their allowance" {
  with_server(() => {
    ann = join("ann", 10)
    _ = ann.upload(6)
    expect ann.try_upload(5).text_at("code") == "over_allowance"
    expect ann.try_upload(0).status() == 400
    expect ann.try_upload(4).status() == 201
    expect ann.used() == 10
  })
}

test "an allowance can't be cut to less than what's in use" {
  with_server(() => {
    ann = join("ann", 10)
    _ = ann.upload(6)
    expect ann.set_allowance(5).text_at("code") == "allowance_in_use"
    expect ann.set_allowance(6).status() == 200
  })
}

test "every member browses the catalog, newest first" {
  with_server(() => {
    (ann, bo) = (join("ann"), join("bo"))
    (first, second) = (ann.upload(1), bo.upload(2))
    expect column(bo.client.get("/photos"), "items", "id") == [second, first]
    expect column(bo.client.get("/photos?uploader_id={ann.id}"), "items", "id") == [first]
    expect bo.client.get("/photos/{first}").text_at("title") == "by ann"
    expect bo.client.get("/photos/99").status() == 404
  })
}

test "uploads at the same time can't share the same room" {
  with_server(() => {
    ann = join("ann", 10)
    expect tasks.map_index(3, _ => ann.try_upload(4).status()).sorted() == [201, 201, 409]
    expect ann.used() == 8
  })
}

test "a retried upload is charged once, even if a reply is lost" {
  with_server(() => {
    ann = join("ann")
    retrying = ann.with_key("k")
    _ = simulate(only: [:lost_reply], () => retrying.try_upload(4))
    expect retrying.try_upload(4).status() == 201
    expect ann.used() == 4
  })
}

test "a retried upload gets its first reply until the photo is removed, and then already_done" {
  with_server(() => {
    (ann, bo) = (join("ann"), join("bo"))
    retrying = ann.with_key("upload")
    first = retrying.try_upload(10)
    again = retrying.try_upload(10)
    expect (first.status(), again.status()) == (201, 201) and again.body == first.body

    // With no other saver its record goes at once, and otherwise the job removes it.
    photo = first.int_at("id")
    if each(false, true) { bo.save(photo, willing: true) }
    _ = ann.delete(photo, "withdraw")
    expect becomes_true(2s, () => test_db.rows("select id from photo").is_empty())
    late = retrying.try_upload(10)
    expect late.status() == 409 and late.text_at("code") == "already_done" and ann.used() == 0
  })
}

test "an idempotency key is one member's own, and is for one request" {
  with_server(() => {
    (ann, bo) = (join("ann").with_key("same"), join("bo").with_key("same"))
    body = `{"title":"Harbor","bytes":10}`
    (hers, his) = (ann.client.post("/photos", body), bo.client.post("/photos", body))
    expect (hers.status(), his.status()) == (201, 201) and hers.int_at("id") != his.int_at("id")

    reused = ann.client.post("/photos", body.replace("10", "20"))
    expect reused.status() == 409 and reused.text_at("code") == "key_reused" and ann.used() == 10
  })
}

test "a refused upload doesn't use up its idempotency key" {
  with_server(() => {
    dee = join("dee").with_key("upload")
    refusal = dee.try_upload(150)
    expect refusal.status() == 409 and refusal.text_at("code") == "over_allowance"
    _ = dee.set_allowance(150)
    expect dee.try_upload(150).status() == 201 and dee.used() == 150
  })
}

test "a retried delete gets its first counts, even if the photo has been rescued since" {
  with_server(() => {
    (ann, bo) = (join("ann"), join("bo"))
    a = ann.upload(30)
    bo.save(a, willing: false)
    counts = `{"handed_over":0,"in_grace":1,"removed":0}`
    expect ann.with_key("delete").delete(a, "keep").body == counts
    expect bo.try_save(a, willing: true).text_at("status") == "charged_to_you"

    again = ann.with_key("delete").delete(a, "keep")
    expect again.status() == 200 and again.body == counts
    expect ann.delete(a, "keep").status() == 404 and bo.used() == 30
  })
}
