// What someone who has inherited a photo can do with it, and what's left to its uploader.
import keys { KeyChecks, Keys }
import server/scenarios { Reply }
import ./scene { join, test_keys, with_server }

with scenarios
with Keys, KeyChecks = test_keys()

fn expect_not_the_uploader(reply: Reply) {
  expect reply.status() == 409 and reply.text_at("code") == "not_the_uploader"
  expect reply.text_at("error").contains("others=keep")
}

test "each heir in turn can pass a photo on, but can't withdraw it" {
  with_server(() => {
    (ann, bo, cy) = (join("ann"), join("bo"), join("cy"))
    harbor = ann.upload(30)
    for saver in [bo, cy] { saver.save(harbor, willing: true) }
    album = cy.add_album([harbor])
    expect cy.set_cover(album, harbor).status() == 200
    _ = ann.delete(harbor, "keep")
    expect bo.standing(harbor) == ("charged_to_you", true)
    expect cy.standing(harbor) == ("charged_to_another", false)

    while_shared = bo.delete(harbor, "withdraw")
    expect_not_the_uploader(while_shared)
    expect bo.used() == 30 and cy.album(album) == ([harbor], harbor)
    for other in [cy, ann] { expect other.delete(harbor, "withdraw").status() == 404 }

    expect bo.delete(harbor, "keep").body == `{"handed_over":1,"in_grace":0,"removed":0}`
    expect cy.standing(harbor) == ("charged_to_you", true)

    // Nobody else has it saved now, and the refusal doesn't tell her so.
    while_alone = cy.delete(harbor, "withdraw")
    expect_not_the_uploader(while_alone)
    expect while_alone.body == while_shared.body
    expect cy.delete(harbor, "keep").body == `{"handed_over":0,"in_grace":0,"removed":1}`
    expect cy.used() == 0
  })
}

test "an uploader can withdraw a photo that a willing saver has room for" {
  with_server(() => {
    (ann, bo) = (join("ann"), join("bo"))
    gull = ann.upload(10)
    expect ann.standing(gull) == ("charged_to_you", false)
    bo.save(gull, willing: true)
    album = bo.add_album([gull])

    expect ann.delete(gull, "withdraw").body == `{"handed_over":0,"in_grace":0,"removed":1}`
    expect bo.album(album) == ([], none) and bo.used() == 0
  })
}

test "an uploader can't get back a photo that they have let others keep" {
  with_server(() => {
    (ann, bo) = (join("ann"), join("bo"))
    photo = ann.upload(10)
    bo.save(photo, willing: false)
    expect ann.delete(photo, "keep").int_at("in_grace") == 1
    expect ann.try_save(photo, willing: true).status() == 404
    expect ann.delete(photo, "withdraw").status() == 404
    expect bo.status_of(photo) == "at_risk"
  })
}
