import keys { KeyChecks, Keys }
import server/scenarios { day, move_clock }
import ./scene { column, join, test_keys, with_removal_held_up, with_server }

with scenarios
with Keys, KeyChecks = test_keys()

test "a saved photo stays charged to its uploader alone" {
  with_server(() => {
    (ann, bo, cy) = (join("ann"), join("bo", 0), join("cy"))
    photo = ann.upload(6)
    bo.save(photo, willing: true)
    expect ann.status_of(photo) == "charged_to_you" and ann.used() == 6
    expect bo.status_of(photo) == "charged_to_another" and bo.used() == 0
    expect cy.status_of(photo) == "gone"
    expect bo.try_save(99, willing: true).status() == 404
  })
}

test "a saver has to say whether they're willing, and can change their mind" {
  with_server(() => {
    (ann, bo) = (join("ann"), join("bo"))
    (first, second) = (ann.upload(1), ann.upload(1))
    expect bo.client.put("/saved/{first}", `{}`).status() == 400
    bo.save(first, willing: true)
    bo.save(second, willing: true)
    expect bo.try_save(first, willing: false).json_at("willing") == "false"
    expect column(bo.client.get("/saved"), "items", "id") == [second, first]
  })
}

test "a saver can drop a photo, but its holder has to delete it" {
  with_server(() => {
    (ann, bo) = (join("ann"), join("bo"))
    photo = ann.upload(6)
    bo.save(photo, willing: false)
    expect ann.unsave(photo).text_at("code") == "you_hold_it"
    expect bo.unsave(photo).status() == 204
    expect bo.unsave(photo).status() == 404
    expect ann.status_of(photo) == "charged_to_you"
  })
}

test "a photo that has gone frees its place among the saved photos, even before it's removed" {
  set_time_limit(5m)
  with_removal_held_up(() => {
    (ann, bo) = (join("ann"), join("bo"))
    (first, second) = (ann.upload(1), ann.upload(1))
    _ = bo.add_photos(20_000, :in_grace(apart: day))
    expect bo.try_save(first, willing: false).text_at("code") == "too_many_saved"

    move_clock(day)
    bo.save(first, willing: false)
    expect bo.try_save(second, willing: false).text_at("code") == "too_many_saved"

    move_clock(day)
    expect bo.try_upload(1).status() == 201
    expect bo.try_upload(1).text_at("code") == "too_many_saved"
  })
}

test "a retried save doesn't show a photo that has gone, even before it's removed" {
  with_removal_held_up(() => {
    (ann, bo) = (join("ann"), join("bo"))
    photo = ann.upload(1)
    bo.save(photo, willing: false)
    _ = ann.delete(photo, "keep")

    move_clock(day * 30 - 1m)
    for _ in 0..2 { bo.with_key("k").save(photo, willing: false) }
    move_clock(1m)
    expect bo.with_key("k").try_save(photo, willing: false).status() == 409
  })
}

test "a photo is inherited only for a holder who didn't upload it, by a handover or a rescue" {
  with_server(() => {
    (ann, bo, cy) = (join("ann"), join("bo"), join("cy"))
    photo = ann.upload(6)
    bo.save(photo, willing: true)
    expect cy.try_save(photo, willing: false).json_at("inherited") == "false"
    expect ann.standing(photo) == ("charged_to_you", false)

    _ = ann.delete(photo, "keep")
    expect bo.standing(photo) == ("charged_to_you", true)
    expect bo.client.get("/saved").json_at("items.0.inherited") == "true"
    expect cy.standing(photo) == ("charged_to_another", false)

    _ = bo.delete(photo, "keep")
    expect cy.standing(photo) == ("at_risk", false)
    expect cy.try_save(photo, willing: true).json_at("inherited") == "true"
  })
}

test "a page has 100 items at most, and its limit and its place have to be valid" {
  with_server(() => {
    cy = join("cy", 1000)
    photos = List.filled_by(101, _ => cy.upload(1))
    first = cy.client.get("/saved")
    expect first.int_at("items.size") == 100

    last = cy.client.get("/saved?after={first.text_at("next")}")
    expect column(last, "items", "id") == [photos[0]] and not last.body.contains("next")
    for bad in ["limit=0", "limit=101", "limit=x", "after=x"] {
      expect cy.client.get("/saved?{bad}").status() == 400
    }
  })
}
