import keys { KeyChecks, Keys }
import tasks
import server/scenarios
import server/test_db
import ./scene { join, test_keys, with_server }

with scenarios
with Keys, KeyChecks = test_keys()

test "a photo is added or moved to the position that's asked for" {
  with_server(() => {
    ann = join("ann")
    (a, b, c) = (ann.upload(1), ann.upload(1), ann.upload(1))
    album = ann.add_album([a, b])
    expect ann.place(album, c, 4).text_at("code") == "no_such_position"
    expect ann.place(album, c, 0).status() == 400
    _ = ann.place(album, c, 1)
    expect ann.album(album) == ([c, a, b], c)
    _ = ann.place(album, c, 2)
    expect ann.album(album) == ([a, c, b], a)
    _ = ann.place(album, a)
    expect ann.album(album) == ([c, b, a], c)
    _ = ann.place(album, a, 2)
    expect ann.album(album) == ([c, a, b], c)
  })
}

test "the chosen cover lasts while it's in the album, and then the first photo stands in" {
  with_server(() => {
    ann = join("ann")
    (a, b, outside) = (ann.upload(1), ann.upload(1), ann.upload(1))
    album = ann.add_album([a, b])
    _ = ann.set_cover(album, a)
    _ = ann.set_cover(album, b)
    expect ann.set_cover(album, outside).status() == 404
    _ = ann.place(album, b)
    expect ann.album(album) == ([a, b], b)
    expect ann.client.get("/albums").int_at("items.0.cover_photo_id") == b

    expect ann.take_out(album, b).status() == 204
    expect ann.album(album) == ([a], a)
    _ = ann.take_out(album, a)
    expect ann.album(album) == ([], none)
  })
}

test "an album has only saved photos, and loses one that's no longer saved" {
  with_server(() => {
    (ann, bo) = (join("ann"), join("bo"))
    photo = ann.upload(1)
    (hers, his) = (ann.add_album([photo]), bo.add_album([]))
    expect bo.place(his, photo).status() == 404
    bo.save(photo, willing: false)
    expect bo.place(hers, photo).status() == 404
    expect bo.place(his, photo).status() == 200

    _ = bo.unsave(photo)
    expect bo.album(his) == ([], none) and ann.album(hers) == ([photo], photo)
  })
}

test "deleting an album leaves its photos saved" {
  with_server(() => {
    ann = join("ann")
    photo = ann.upload(1)
    album = ann.add_album([photo])
    expect ann.delete_album(album).status() == 204
    expect ann.client.get("/albums/{album}").status() == 404
    expect ann.status_of(photo) == "charged_to_you"
  })
}

test "photos that are added at the same time each get a position" {
  with_server(() => {
    ann = join("ann")
    (photos, album) = (List.filled_by(3, _ => ann.upload(1)), ann.add_album([]))
    expect tasks.map_index(3, at => ann.place(album, photos[at], 1).status()) == [200, 200, 200]
    expect ann.album(album).0.sorted() == photos
  })
}

test "two moves that are sent at once are both made" {
  with_server(() => {
    ann = join("ann")
    (a, b, c, d) = (ann.upload(1), ann.upload(1), ann.upload(1), ann.upload(1))
    album = ann.add_album([a, b, c, d])
    (first, last) = simulate(
      only: [],
      () => tasks.all(() => ann.place(album, d, 1), () => ann.place(album, a, 4)),
    )
    expect (first.status(), last.status()) == (200, 200) and ann.album(album).0 == [d, b, c, a]
  })
}

test "of six photos that are added at once, only one gets an album's last place" {
  with_server(() => {
    ann = join("ann", 2000)
    (photos, album) = (List.filled_by(6, _ => ann.upload(1)), ann.add_album([]))
    ann.add_entries(album, ann.add_photos(999, :uploaded))

    replies = tasks.map_index(6, at => ann.place(album, photos[at]))
    expect replies.count(reply => reply.status() == 409 and reply.text_at("code") == "album_full")
      == 5
    accepted = replies.find_where(reply => reply.status() == 200) else panic("one is accepted")
    shown = ann.client.get("/albums/{album}")
    expect shown.int_at("photos.size") == 1000 and shown.int_at("photos.999.id") == photos[accepted]
  })
}

test "nobody else can set an album's cover, even to a photo that they have saved" {
  with_server(() => {
    (ann, bo) = (join("ann"), join("bo"))
    (a, b) = (ann.upload(1), ann.upload(1))
    album = ann.add_album([a, b])
    _ = ann.set_cover(album, b)
    bo.save(a, willing: true)
    expect bo.set_cover(album, a).status() == 404
    expect ann.album(album) == ([a, b], b)
  })
}

test "a change to an album doesn't leave a copy of the album behind, for a retry" {
  with_server(() => {
    ann = join("ann")
    photos = List.filled_by(100, _ => ann.upload(1))
    album = ann.add_album(photos)
    expect ann.with_key("a").place(album, photos[1], 1).int_at("photos.size") == 100
    expect ann.with_key("b").set_cover(album, photos[2]).int_at("photos.size") == 100
    expect test_db.rows("select key from acted_once where length(response) > 1000").is_empty()

    // A retry is answered, and doesn't undo what has been done since.
    _ = ann.place(album, photos[3], 1)
    _ = ann.set_cover(album, photos[4])
    latest = ann.album(album)
    expect ann.with_key("a").place(album, photos[1], 1).status() == 200
    expect ann.with_key("b").set_cover(album, photos[2]).status() == 200
    expect ann.album(album) == latest
  })
}

test "a retried change to an album that has been deleted gets already_done" {
  with_server(() => {
    ann = join("ann")
    (photo, album) = (ann.upload(1), ann.add_album([]))
    expect ann.with_key("place").place(album, photo).status() == 200
    expect ann.delete_album(album).status() == 204

    again = ann.with_key("place").place(album, photo)
    expect again.status() == 409 and again.text_at("code") == "already_done"
    expect ann.place(album, photo).status() == 404
  })
}
