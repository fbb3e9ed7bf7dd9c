import keys { KeyChecks, Keys }
import server/scenarios
import ./scene { column, join, test_keys, with_server }

with scenarios
with Keys, KeyChecks = test_keys()

test "a saved photo stays charged to its uploader alone" {
  with_server(() => {
    (ann, bo, cy) = (join("ann"), join("bo", 0), join("cy"))
    photo = ann.upload(6)
    bo.save(photo, willing: true)
    expect ann.status_of(photo) == "charged_to_you" and ann.used() == 6
    expect bo.status_of(photo) == "charged_to_another" and bo.used() == 0
    expect cy.status_of(photo) == "gone"
    expect bo.try_save(99, willing: true).status() == 404
  })
}

test "a saver has to say whether they're willing, and can change their mind" {
  with_server(() => {
    (ann, bo) = (join("ann"), join("bo"))
    (first, second) = (ann.upload(1), ann.upload(1))
    expect bo.client.put("/saved/{first}", `{}`).status() == 400
    bo.save(first, willing: true)
    bo.save(second, willing: true)
    expect bo.try_save(first, willing: false).json_at("willing") == "false"
    expect column(bo.client.get("/saved"), "items", "id") == [second, first]
  })
}

test "a saver can drop a photo, but its holder has to delete it" {
  with_server(() => {
    (ann, bo) = (join("ann"), join("bo"))
    photo = ann.upload(6)
    bo.save(photo, willing: false)
    expect ann.client.delete("/saved/{photo}").text_at("code") == "you_hold_it"
    expect bo.client.delete("/saved/{photo}").status() == 204
    expect bo.client.delete("/saved/{photo}").status() == 404
    expect ann.status_of(photo) == "charged_to_you"
  })
}
