import keys { KeyChecks, Keys }
import tasks
import server/scenarios { anonymous, becomes_true }
import server/test_db
import ./scene { column, join, operator, test_keys, with_server }

with scenarios
with Keys, KeyChecks = test_keys()

test "the operator adds an account, with an allowance that's in range" {
  with_server(() => {
    ann = `{"name":"ann","allowance_bytes":10}`
    expect anonymous().post("/accounts", ann).status() == 401
    expect operator().post("/accounts", ann).int_at("id") == 1
    for bad in ["-1", "1000000000000001", "1.5", "null"] {
      expect operator().post("/accounts", ann.replace("10", bad)).status() == 400
    }
  })
}

test "only the operator hands out tokens, and a new token ends the last one" {
  with_server(() => {
    ann = join("ann")
    expect ann.client.get("/me").text_at("name") == "ann"
    expect ann.client.post("/accounts/{ann.id}/token", "").status() == 403
    expect operator().post("/accounts/{ann.id}/token", "").status() == 201
    expect ann.client.get("/me").status() == 401
    expect operator().post("/accounts/99/token", "").status() == 404
  })
}

test "only the operator lists accounts and sets allowances, and has no account" {
  with_server(() => {
    ann = join("ann", 10)
    expect ann.client.get("/accounts").status() == 403
    expect ann.client.put("/accounts/{ann.id}/allowance", `{"allowance_bytes":99}`).status() == 403
    expect ann.set_allowance(20).int_at("allowance_bytes") == 20
    expect operator().get("/accounts").int_at("items.0.allowance_bytes") == 20
    expect operator().get("/me").status() == 403
  })
}

test "closing an account shares out its photos, oldest first, within each saver's room" {
  with_server(() => {
    (ann, bo, cy) = (join("ann"), join("bo", 10), join("cy", 6))
    photos = [6, 6, 6, 4, 1].map(bytes => ann.upload(bytes))
    for photo in photos[..4] {
      for saver in [bo, cy] { saver.save(photo, willing: true) }
    }

    expect ann.client.delete("/me").status() == 400
    expect ann.close("keep").body == `{"handed_over":3,"in_grace":1,"removed":1}`
    expect photos.map(photo => bo.status_of(photo))
      == ["charged_to_you", "charged_to_another", "at_risk", "charged_to_you", "gone"]
    expect bo.used() == 10 and cy.used() == 6
    expect ann.client.get("/me").status() == 401
  })
}

test "closing an account can withdraw what it uploaded, but not what it only saved" {
  with_server(() => {
    (ann, bo) = (join("ann"), join("bo"))
    (hers, his, in_grace) = (ann.upload(1), bo.upload(2), bo.upload(4))
    bo.save(hers, willing: true)
    for photo in [his, in_grace] { ann.save(photo, willing: false) }
    _ = bo.delete(in_grace, "keep")
    _ = ann.add_album([hers, his, in_grace])
    album = bo.add_album([hers, his])

    expect ann.close("withdraw").int_at("removed") == 1
    expect bo.album(album) == ([his], his) and bo.used() == 2
    expect becomes_true(2s, () => test_db.rows("select id from photo") == [[some("{his}")]])
    expect test_db.rows("select id from album") == [[some("{album}")]]
    expect test_db.rows("select name from account") == [[some("bo")]]
  })
}

test "an account with nothing in it can be closed" {
  with_server(() => { expect join("ann").close("keep").status() == 200 })
}

test "a retried close gets no counts, but already_done while the first is running and then 401" {
  with_server(() => {
    ann = join("ann").with_key("close")
    replies = tasks.map_index(2, _ => ann.close("keep")).sorted_by(reply => reply.status())
    expect replies.map(reply => reply.status()) == [200, 409]
    expect replies[1].text_at("code") == "already_done"
    expect ann.close("keep").status() == 401
  })
}

test "a closed account is gone for the operator and from the catalog, and its id isn't used again" {
  with_server(() => {
    (bo, eve) = (join("bo"), join("eve"))
    _ = eve.upload(1)
    expect eve.close("keep").status() == 200

    expect operator().post("/accounts/{eve.id}/token", "").status() == 404
    expect eve.set_allowance(200).status() == 404
    expect column(operator().get("/accounts"), "items", "id") == [bo.id]
    expect join("fay").id > eve.id

    hers = bo.client.get("/photos?uploader_id={eve.id}")
    expect hers.status() == 200 and hers.int_at("items.size") == 0
  })
}
