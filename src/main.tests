// The rules at the top of main.stet, tried by crashes and strangers. Races are in races.tests.
import keys { FakeKeys, KeyChecks, Keys }
import sql
import server/access_test { Customer }
import server/request_search
import server/scenarios { run_command }
import server/test_db
import ./database
import ./scene {
  hold_up_removal, join, operator, set_size, test_keys, with_server, with_server_after,
}

with scenarios
with Keys, KeyChecks = test_keys()

test "whatever fails, an account is closed and its photos passed on together or not at all" {
  set_time_limit(5m)
  with_server(() => {
    (ann, bo) = (join("ann"), join("bo", 5))
    photos = [ann.upload(5), ann.upload(5)]
    for photo in photos { bo.save(photo, willing: true) }

    reply = simulate(() => ann.close("keep"))
    statuses = photos.map(photo => bo.status_of(photo))
    if ann.client.get("/me").status() == 401 {
      expect statuses == ["charged_to_you", "at_risk"] and bo.used() == 5
    } else {
      expect reply.end is not :status(200)
      expect statuses == ["charged_to_another", "charged_to_another"]
      expect ann.used() == 10 and bo.used() == 0
    }
  })
}

test "whatever fails, a leaver's uploads are withdrawn and the rest passed on together or not at all" {
  set_time_limit(5m)
  with_server(() => {
    (ann, bo, cy) = (join("ann"), join("bo"), join("cy"))
    (own, inherited) = (bo.upload(1), ann.upload(2))
    bo.save(inherited, willing: true)
    for photo in [own, inherited] { cy.save(photo, willing: true) }
    _ = ann.delete(inherited, "keep")

    reply = simulate(() => bo.close("withdraw"))
    statuses = [own, inherited].map(photo => cy.status_of(photo))
    if bo.client.get("/me").status() == 401 {
      expect statuses == ["gone", "charged_to_you"] and cy.used() == 2
    } else {
      expect reply.end is not :status(200)
      expect statuses == ["charged_to_another", "charged_to_another"]
      expect bo.used() == 3 and cy.used() == 0
    }
  })
}

test "whatever fails, a limit is set and photos passed on and rescued together or not at all" {
  set_time_limit(5m)
  with_server(() => {
    (ann, bo, cy) = (join("ann"), join("bo", 5), join("cy"))
    (large, small) = (ann.upload(5), ann.upload(1))
    for photo in [large, small] { bo.save(photo, willing: true) }
    cy.save(large, willing: true)
    _ = ann.close("keep")

    reply = simulate(() => bo.set_limit(1))
    statuses = [large, small].map(photo => bo.status_of(photo))
    if bo.client.get("/me").json_at("inherit_limit_bytes") == "1" {
      expect statuses == ["charged_to_another", "charged_to_you"]
      expect bo.inherited() == 1 and cy.inherited() == 5
    } else {
      expect reply.end is not :status(200)
      expect statuses == ["charged_to_you", "at_risk"]
      expect bo.inherited() == 5 and cy.inherited() == 0
    }
  })
}

test "whatever fails, a size is corrected and its room rescues a photo together or not at all" {
  set_time_limit(5m)
  with_server(() => {
    (ann, bo) = (join("ann"), join("bo", 5))
    (own, waiting) = (bo.upload(5), ann.upload(2))
    bo.save(waiting, willing: true)
    _ = ann.close("keep")

    reply = simulate(() => set_size(own, 1))
    after = (bo.client.get("/saved/{own}").int_at("bytes"), bo.used(), bo.status_of(waiting))
    if after != (1, 3, "charged_to_you") {
      expect reply.end is not :status(200) and after == (5, 5, "at_risk")
    }
  })
}

// The access test works out what an id is by its value, so no two kinds of row may share one.
// Nor may an id be a small number, or it can take a page's `limit=1` for account 1.
const distinct_ids: Sql = """
  select setval('photo_id_seq', 100000), setval('album_id_seq', 200000),
    setval('account_id_seq', 300000)
  """

fn with_distinct_ids(scene: fn()) { with_server_after(distinct_ids, scene) }

fn set_up_member(name: Str) -> Customer {
  (member, friend) = (join(name), join("{name}'s friend"))
  photos = [member.upload(1), member.upload(1)]

  // The test finds its own way to choose a cover. Given one to copy, it tries that with a photo
  // that isn't in the album, and gives up on the route.
  _ = member.add_album(photos)
  _ = member.delete(member.upload(1), "withdraw")
  for _ in 0..2 {
    at_risk = friend.upload(1)
    member.save(at_risk, willing: false)
    _ = friend.delete(at_risk, "keep")
  }

  _ = member.add_album(photos)  // So that each list has a second page.
  for list in ["/photos", "/saved", "/saved/at-risk", "/albums"] {
    next = member.client.get("{list}?limit=1").text_at("next")
    _ = member.client.get("{list}?after={next}")
  }

  Customer {
    people: [member.client],
    staff: [operator()],
    staff_only: ["/accounts/*", "/photos/:id/size"],
    refused: [(operator(), "/* except /accounts/* /photos/:id/size /healthz")],
  }
}

// This finds each route by itself, and fails if one member can see or change another's data.
test "each route keeps members apart" {
  set_time_limit(5m)
  access_test.run(with_distinct_ids, set_up_member, [
    // Every member may browse the catalog, and save what's in it.
    :shared_reply("GET /photos"),
    :shared_input("GET /photos", "uploader_id"),
    :shared_input("GET /photos/:id", "id"),
    :shared_input("PUT /saved/:id", "id"),
  ])
}

// The member is one step from rescuing each of two photos: they're out of room for one, and aren't
// willing to hold the other. They have inherited a third. The operator is listed too, so that the
// search changes allowances.
fn set_up_near_rescue(name: Str) -> Customer {
  (member, friend) = (join(name, 5), join("{name}'s friend"))
  (own, large, small) = (member.upload(3), friend.upload(2), friend.upload(1))
  inherited = friend.upload(1)
  for photo in [large, inherited] { member.save(photo, willing: true) }
  member.save(small, willing: false)
  _ = member.set_cover(member.add_album([own, large, small]), large)
  for photo in [inherited, large, small] { _ = friend.delete(photo, "keep") }
  _ = member.set_allowance(5)
  Customer { people: [member.client, friend.client, operator()] }
}

// This finds each route by itself too, so a new one that forgets to rescue fails here.
test "no generated request breaks one of the database's rules, or gets a 500" {
  set_time_limit(5m)
  request_search.run(with_distinct_ids, u8(each(0..4)), set_up_near_rescue)
}

// 100 fans, who have negative ids and no room, save each new photo. A transaction fails once it has
// read or deleted 50 of their saves, unless it has photos to offer them: it has put one in grace,
// made one in grace smaller, or set a limit below what the member has inherited.
const add_fans: Sql = """
  do $all$ begin
  insert into account (id, name, allowance_bytes) select -n, 'fan', 0 from generate_series(1, 100) n;

  create function add_saves() returns trigger language plpgsql as $$ begin
    insert into save (member_id, photo_id, willing) select id, new.id, true from account where id < 0;
    return null;
  end $$;
  create trigger add_saves after insert on photo for each row execute function add_saves();

  create function touch() returns boolean language plpgsql as $$
  declare
    touched int = coalesce(nullif(current_setting('test.touched', true), ''), '0')::int + 1;
  begin
    assert touched < 50, 'this request does work for each saver';
    return set_config('test.touched', touched::text, true) is not null;
  end $$;

  create function count_delete() returns trigger language plpgsql as $$ begin
    perform touch();
    return null;
  end $$;
  create trigger count_delete after delete on save for each row when (old.member_id < 0)
    execute function count_delete();

  alter table save enable row level security, force row level security;
  create policy count_read on save using (member_id > 0 or touch()) with check (true);

  create function excuse() returns trigger language plpgsql as $$ begin
    perform set_config('test.touched', '-1000000', true);
    return null;
  end $$;
  create trigger excuse after update on photo for each row
    when ((old.holder_id is not null or new.bytes < old.bytes) and new.grace_ends_at > now())
    execute function excuse();
  create trigger excuse after update of inherit_limit_bytes on account for each row
    when (new.inherit_limit_bytes < new.inherited_bytes) execute function excuse();
  end $all$
  """

// It's the job's business to remove all the saves of a photo that has gone, so that's held up.
fn with_fans(scene: fn()) {
  setup = [distinct_ids, hold_up_removal, add_fans]
  test_db.run(main, database.Migrations.steps, inserts: setup, scene)
}

// A photo may have any number of savers, and a long transaction holds up everyone's writes.
test "no generated request does work for each of a photo's savers, but to offer it to them" {
  set_time_limit(5m)
  request_search.run(with_fans, u8(each(0..2)), set_up_near_rescue)
}

fn expect_token_refused() {
  test_db.run(main, database.Migrations.steps, autostart: false, () => {
    ended = run_command("")
    expect ended.exit_code == 2 and ended.stderr.contains("ADMIN_TOKEN")
  })
}

test "the server doesn't start without the operator's token"
    with Keys, KeyChecks = FakeKeys.with_keys([("DATABASE_URL", "".bytes)]) {
  expect_token_refused()
}

test "the server doesn't start with an operator's token that could be guessed"
    with Keys, KeyChecks = test_keys(token: "short") {
  expect_token_refused()
}
