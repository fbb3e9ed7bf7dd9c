import keys { KeyChecks, Keys }
import server/scenarios
import ./scene { join, test_keys, with_server }

with scenarios
with Keys, KeyChecks = test_keys()

test "a withdrawn photo leaves every album, whose cover and order are repaired" {
  with_server(() => {
    (ann, bo) = (join("ann"), join("bo"))
    (a, b, c) = (ann.upload(1), ann.upload(2), ann.upload(4))
    for photo in [a, b, c] { bo.save(photo, willing: true) }
    (hers, his, only) = (ann.add_album([b, a, c]), bo.add_album([c, b, a]), bo.add_album([b]))
    _ = ann.set_cover(hers, c)
    _ = bo.set_cover(his, b)

    expect ann.delete(b, "withdraw").int_at("removed") == 1
    expect ann.album(hers) == ([a, c], c)
    expect bo.album(his) == ([c, a], c) and bo.album(only) == ([], none)
    expect bo.status_of(b) == "gone" and bo.client.get("/photos/{b}").status() == 404
    expect ann.used() == 5 and bo.used() == 0
  })
}

test "only its holder deletes a photo, and has to choose for the others" {
  with_server(() => {
    (ann, bo) = (join("ann"), join("bo"))
    photo = ann.upload(1)
    bo.save(photo, willing: true)
    expect bo.delete(photo, "withdraw").status() == 404
    expect ann.client.delete("/photos/{photo}").status() == 400
    expect ann.delete(photo, "maybe").status() == 400
    expect ann.status_of(photo) == "charged_to_you"
  })
}
