// The rules at the top of main.stet, tried by races, crashes and strangers.
import keys { KeyChecks, Keys }
import tasks
import server/access_test { Customer }
import server/scenarios
import ./scene { join, operator, test_keys, with_server, with_server_after }

with scenarios
with Keys, KeyChecks = test_keys()

test "two holders who leave at once, and an upload, can't all have the same room" {
  with_server(() => {
    (holders, heir) = ([join("ann"), join("bo")], join("heir", 5))
    photos = holders.map(holder => holder.upload(5))
    for photo in photos { heir.save(photo, willing: true) }

    replies = simulate(only: [], () => tasks.map_index(3, at => {
      if at == 2 { heir.try_upload(5) } else { holders[at].close("keep") }
    }))

    handed_over = replies[0].int_at("handed_over") + replies[1].int_at("handed_over")
    expect (handed_over, replies[2].status()) is (1, 409) | (0, 201)
    expect heir.used() == 5
    expect heir.client.get("/saved/at-risk").int_at("items.size") == 2 - handed_over
  })
}

test "a photo isn't left at risk if its saver gains room just as its holder leaves" {
  with_server(() => {
    (ann, bo) = (join("ann"), join("bo", 0))
    photo = ann.upload(5)
    bo.save(photo, willing: true)

    statuses = simulate(only: [], () => tasks.map_index(2, at => {
      if at == 0 { ann.delete(photo, "keep").status() } else { bo.set_allowance(5).status() }
    }))

    expect statuses == [200, 200] and bo.status_of(photo) == "charged_to_you"
  })
}

test "a photo reaches the saver who stays if its holder and first saver leave at once" {
  with_server(() => {
    (leavers, cy) = ([join("ann"), join("bo")], join("cy"))
    photo = leavers[0].upload(5)
    for saver in [leavers[1], cy] { saver.save(photo, willing: true) }

    statuses =
      simulate(only: [], () => tasks.map_index(2, at => leavers[at].close("keep").status()))
    expect statuses == [200, 200] and cy.used() == 5
  })
}

test "a photo that's withdrawn while it's being put in an album isn't left there" {
  with_server(() => {
    (ann, bo) = (join("ann"), join("bo"))
    (photo, album) = (ann.upload(5), bo.add_album([]))
    bo.save(photo, willing: true)

    statuses = simulate(only: [], () => tasks.map_index(2, at => {
      if at == 0 { ann.delete(photo, "withdraw").status() } else { bo.place(album, photo).status() }
    }))

    expect statuses is [200, 200 | 404]
    expect bo.album(album) == ([], none)
  })
}

test "whatever fails, an account is closed and its photos passed on together or not at all" {
  set_time_limit(5m)
  with_server(() => {
    (ann, bo) = (join("ann"), join("bo", 5))
    photos = [ann.upload(5), ann.upload(5)]
    for photo in photos { bo.save(photo, willing: true) }

    reply = simulate(() => ann.close("keep"))
    statuses = photos.map(photo => bo.status_of(photo))
    if ann.client.get("/me").status() == 401 {
      expect statuses == ["charged_to_you", "at_risk"] and bo.used() == 5
    } else {
      expect reply.end is not :status(200)
      expect statuses == ["charged_to_another", "charged_to_another"]
      expect ann.used() == 10 and bo.used() == 0
    }
  })
}

// The access test works out what an id is by its value, so no two kinds of row may share one.
fn with_distinct_ids(scene: fn()) {
  with_server_after("select setval('photo_id_seq', 100000), setval('album_id_seq', 200000)", scene)
}

fn set_up_member(name: Str) -> Customer {
  (member, friend) = (join(name), join("{name}'s friend"))
  photos = [member.upload(1), member.upload(1)]

  // The test finds its own way to choose a cover. Given one to copy, it tries that with a photo
  // that isn't in the album, and gives up on the route.
  _ = member.add_album(photos)
  _ = member.delete(member.upload(1), "withdraw")
  for _ in 0..2 {
    at_risk = friend.upload(1)
    member.save(at_risk, willing: false)
    _ = friend.delete(at_risk, "keep")
  }

  next = member.client.get("/saved/at-risk?limit=1").text_at("next")
  _ = member.client.get("/saved/at-risk?after={next}")
  Customer {
    people: [member.client],
    staff: [operator()],
    staff_only: ["/accounts/*"],
    refused: [(operator(), "/* except /accounts/* /healthz")],
  }
}

// This finds each route by itself, and fails if one member can see or change another's data.
test "each route keeps members apart" {
  set_time_limit(5m)
  access_test.run(with_distinct_ids, set_up_member, [
    // Every member may browse the catalog, and save what's in it.
    :shared_reply("GET /photos"),
    :shared_input("GET /photos", "uploader_id"),
    :shared_input("GET /photos/:id", "id"),
    :shared_input("PUT /saved/:id", "id"),
  ])
}
