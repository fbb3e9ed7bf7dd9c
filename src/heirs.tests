// What someone who has inherited a photo can do with it, and what's left to its uploader.
import keys { KeyChecks, Keys }
import server/scenarios { Reply, day, move_clock }
import ./scene { column, join, operator, test_keys, with_server }

with scenarios
with Keys, KeyChecks = test_keys()

pub fn expect_not_the_uploader(reply: Reply) {
  expect reply.status() == 409 and reply.text_at("code") == "not_the_uploader"
  expect reply.text_at("error").contains("others=keep")
}

test "each heir in turn can pass a photo on, but can't withdraw it" {
  with_server(() => {
    (ann, bo, cy) = (join("ann"), join("bo"), join("cy"))
    harbor = ann.upload(30)
    for saver in [bo, cy] { saver.save(harbor, willing: true) }
    album = cy.add_album([harbor])
    expect cy.set_cover(album, harbor).status() == 200
    _ = ann.delete(harbor, "keep")
    expect bo.standing(harbor) == ("charged_to_you", true)
    expect cy.standing(harbor) == ("charged_to_another", false)

    while_shared = bo.delete(harbor, "withdraw")
    expect_not_the_uploader(while_shared)
    expect bo.used() == 30 and cy.album(album) == ([harbor], harbor)
    for other in [cy, ann] { expect other.delete(harbor, "withdraw").status() == 404 }

    expect bo.delete(harbor, "keep").body == `{"handed_over":1,"in_grace":0,"removed":0}`
    expect cy.standing(harbor) == ("charged_to_you", true)

    // Nobody else has it saved now, and the refusal doesn't tell her so.
    while_alone = cy.delete(harbor, "withdraw")
    expect_not_the_uploader(while_alone)
    expect while_alone.body == while_shared.body
    expect cy.delete(harbor, "keep").body == `{"handed_over":0,"in_grace":0,"removed":1}`
    expect cy.used() == 0
  })
}

test "closing with withdraw takes down the member's own uploads, and passes on the rest" {
  with_server(() => {
    (ann, bo, cy) = (join("ann"), join("bo"), join("cy", 40))
    (a, b, c, d) = (bo.upload(20), ann.upload(30), ann.upload(30), ann.upload(5))
    for photo in [b, c, d] { bo.save(photo, willing: true) }
    for photo in [a, b, c] { cy.save(photo, willing: true) }
    album = cy.add_album([a, b, c])
    expect ann.close("keep").int_at("handed_over") == 3 and bo.used() == 85

    expect bo.close("withdraw").body == `{"handed_over":1,"in_grace":1,"removed":2}`
    expect bo.client.get("/me").status() == 401
    expect cy.used() == 30 and cy.standing(b) == ("charged_to_you", true)
    at_risk = cy.at_risk()
    expect column(at_risk, "items", "id") == [c] and column(at_risk, "items", "bytes_short") == [20]
    expect cy.album(album) == ([b, c], b)
  })
}

test "an heir's photos are passed on oldest first, and not in the order that they came" {
  with_server(() => {
    (ann, bo, cy) = (join("ann"), join("bo"), join("cy", 5))
    (older, newer, unsaved) = (ann.upload(5), ann.upload(5), bo.upload(5))
    for photo in [newer, older] {
      for saver in [bo, cy] { saver.save(photo, willing: true) }
      _ = ann.delete(photo, "keep")
    }

    expect bo.close("withdraw").body == `{"handed_over":1,"in_grace":1,"removed":1}`
    expect [older, newer, unsaved].map(photo => cy.status_of(photo))
      == ["charged_to_you", "at_risk", "gone"]
  })
}

test "a rescued photo can't be withdrawn, and gets a new grace period if its heir leaves" {
  with_server(() => {
    (ann, bo, cy) = (join("ann"), join("bo"), join("cy"))
    pier = ann.upload(10)
    for saver in [bo, cy] { saver.save(pier, willing: false) }
    expect ann.delete(pier, "keep").int_at("in_grace") == 1
    for saver in [bo, cy] { expect saver.standing(pier) == ("at_risk", false) }

    move_clock(day * 10)
    rescue = bo.try_save(pier, willing: true)
    expect rescue.text_at("status") == "charged_to_you" and rescue.json_at("inherited") == "true"
    expect_not_the_uploader(bo.delete(pier, "withdraw"))
    expect bo.close("withdraw").body == `{"handed_over":0,"in_grace":1,"removed":0}`
    expect cy.client.get("/saved/{pier}").is_time_near("grace_ends_at", day * 30)

    move_clock(day * 30 - 1m)
    expect cy.status_of(pier) == "at_risk"
    move_clock(1m)
    expect cy.status_of(pier) == "gone"
  })
}

test "an uploader can withdraw a photo that a willing saver has room for" {
  with_server(() => {
    (ann, bo) = (join("ann"), join("bo"))
    gull = ann.upload(10)
    expect ann.standing(gull) == ("charged_to_you", false)
    bo.save(gull, willing: true)
    album = bo.add_album([gull])

    expect ann.delete(gull, "withdraw").body == `{"handed_over":0,"in_grace":0,"removed":1}`
    expect bo.album(album) == ([], none) and bo.used() == 0
  })
}

test "an uploader can't get back a photo that they have let others keep" {
  with_server(() => {
    (ann, bo) = (join("ann"), join("bo"))
    photo = ann.upload(10)
    bo.save(photo, willing: false)
    expect ann.delete(photo, "keep").int_at("in_grace") == 1
    expect ann.try_save(photo, willing: true).status() == 404
    expect ann.delete(photo, "withdraw").status() == 404
    expect bo.status_of(photo) == "at_risk"
  })
}

test "an account shows how much of what it holds is inherited, to the operator too" {
  with_server(() => {
    (ann, bo, cy) = (join("ann"), join("bo", 50), join("cy"))
    (own, handed_over, rescued) = (bo.upload(20), ann.upload(30), ann.upload(5))
    for photo in [handed_over, rescued] { bo.save(photo, willing: true) }
    cy.save(handed_over, willing: true)
    _ = ann.close("keep")
    expect bo.inherited() == 30 and bo.set_allowance(55).int_at("inherited_bytes") == 35

    _ = bo.delete(own, "keep")
    _ = bo.delete(handed_over, "keep")
    expect column(operator().get("/accounts"), "items", "inherited_bytes") == [5, 30]
  })
}
