// A member's albums and saves are private. Each test plays a scene with and without Ann's secret,
// and fails if Bo, a guest or the operator is sent anything different, even a count or a refusal.
import keys { KeyChecks, Keys }
import server/scenarios { TestClient, anonymous }
import server/two_worlds
import ./scene { Person, join, operator, test_keys, with_server }

with scenarios
with Keys, KeyChecks = test_keys()

// Bo has the photo in an album, but doesn't hold it. A holder who gives a photo up is rightly told
// whether anyone kept it.
fn set_up() -> (Person, List<TestClient>, Int) {
  (ann, bo, holder) = (join("ann"), join("bo"), join("holder"))
  photo = holder.upload(1)
  bo.save(photo, willing: true)
  _ = bo.add_album([photo])
  (ann, [bo.client, anonymous(), operator()], photo)
}

test "nobody can tell that a member has saved a photo" {
  set_time_limit(5m)
  two_worlds.run(with_server, worlds => {
    (ann, outsiders, photo) = set_up()
    _ = worlds.secretly(owner: ann.client, outsiders, () => ann.try_save(photo, willing: true))
  })
}

test "nobody can tell what's in a member's album" {
  set_time_limit(5m)
  two_worlds.run(with_server, worlds => {
    (ann, outsiders, photo) = set_up()
    ann.save(photo, willing: true)
    album = ann.add_album([])
    _ = worlds.secretly(owner: ann.client, outsiders, () => ann.place(album, photo))
  })
}

// Albums are numbered in one sequence, so a new one's id tells how many have been made in all. It
// doesn't tell by whom (NOTES.md).
test "nobody can tell that a member has an album" {
  set_time_limit(5m)
  two_worlds.run(with_server, except: ["POST /albums"], worlds => {
    (ann, outsiders, _) = set_up()
    _ = worlds.secretly(
      owner: ann.client,
      outsiders,
      () => ann.client.post("/albums", `{"title":"Surprise party"}`),
    )
  })
}
