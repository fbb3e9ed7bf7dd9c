// What the tests share. They run the real server beside an empty database, on a simulated network
// and clock.
import json
import keys { FakeKeys }
import sql
import server/db { Db, Schema }
import server/scenarios { Reply, TestClient, as_user, day }
import server/test_db
import ./database
import ./main

const admin_token: Str = "the operator's token for tests"

// The test database accepts any client, so its password is empty.
pub fn test_keys(token: Str = admin_token) -> FakeKeys {
  FakeKeys.with_keys([("DATABASE_URL", "".bytes), ("ADMIN_TOKEN", token.bytes)])
}

pub fn with_server(scene: fn()) { test_db.run(main.main, database.Migrations.steps, scene) }

// Runs `setup` on the migrated database before the server starts.
pub fn with_server_after(setup: Sql, scene: fn()) {
  test_db.run(main.main, database.Migrations.steps, inserts: [setup], scene)
}

// Holds up the job that removes photos, so that the rows of those that have gone are still there.
pub const hold_up_removal: Sql =
  "create rule stuck as on delete to photo where old.grace_ends_at <= now() do instead nothing"

pub fn with_removal_held_up(scene: fn()) { with_server_after(hold_up_removal, scene) }

// Writes to the scene's database, behind the server's back.
pub fn commit(statement: sql.Statement) {
  with db.Pool = db.new_pool(), Db = test_db.of_scene() {
    db.transaction(tx => tx.execute(statement))
  }
}

// It's more patient than the server, since a write may have to wait for a long handover.
fn with_token(name: Str, token: Str) -> TestClient {
  as_user(name).with_header("authorization", "Bearer {token}").with_timeout(15m)
}

pub fn operator() -> TestClient { with_token("operator", admin_token) }

pub data Person { id: Int, client: TestClient }

pub fn join(name: Str, allowance: Int = 100) -> Person {
  body = json.object().put("name", name).put("allowance_bytes", allowance).finish()
  sign_in(name, operator().post("/accounts", body).int_at("id"))
}

// For an account that's there already.
pub fn sign_in(name: Str, id: Int) -> Person {
  token = operator().post("/accounts/{id}/token", "").text_at("token")
  Person { id, client: with_token(name, token) }
}

// The same person, whose requests carry this idempotency key.
pub fn Person.with_key(self, key: Str) -> Person {
  Person { id: @id, client: @client.with_header("idempotency-key", key) }
}

pub fn set_allowance(account: Int, bytes: Int) -> Reply {
  body = json.object().put("allowance_bytes", bytes).finish()
  operator().put("/accounts/{account}/allowance", body)
}

pub fn Person.set_allowance(self, bytes: Int) -> Reply { set_allowance(@id, bytes) }

pub fn Person.set_limit(self, bytes: Int) -> Reply {
  @client.put("/me/inherit-limit", json.object().put("inherit_limit_bytes", bytes).finish())
}

pub fn Person.remove_limit(self) -> Reply { @client.delete("/me/inherit-limit") }

pub fn Person.used(self) -> Int { @client.get("/me").int_at("used_bytes") }

pub fn Person.inherited(self) -> Int { @client.get("/me").int_at("inherited_bytes") }

pub fn Person.try_upload(self, bytes: Int) -> Reply {
  body = json.object().put("title", "by {@client.name}").put("bytes", bytes).finish()
  @client.post("/photos", body)
}

pub fn Person.upload(self, bytes: Int) -> Int { @try_upload(bytes).int_at("id") }

pub fn set_size(photo: Int, bytes: Int) -> Reply {
  operator().put("/photos/{photo}/size", json.object().put("bytes", bytes).finish())
}

// One integer field from each item of a list in a reply.
pub fn column(reply: Reply, list: Str, field: Str) -> List<Int> {
  List.filled_by(reply.int_at("{list}.size"), at => reply.int_at("{list}.{at}.{field}"))
}

pub fn Person.try_save(self, photo: Int, willing: Bool) -> Reply {
  @client.put("/saved/{photo}", json.object().put("willing", willing).finish())
}

pub fn Person.save(self, photo: Int, willing: Bool) {
  expect @try_save(photo, willing).status() == 200
}

pub fn Person.unsave(self, photo: Int) -> Reply { @client.delete("/saved/{photo}") }

pub fn Person.at_risk(self) -> Reply { @client.get("/saved/at-risk") }

pub fn Person.count_at_risk(self) -> Int { @at_risk().int_at("items.size") }

// A photo's status among this person's saved photos, or "gone" if it isn't one.
pub fn Person.status_of(self, photo: Int) -> Text {
  reply = @client.get("/saved/{photo}")
  if reply.status() == 404 { "gone" } else { reply.text_at("status") }
}

// A saved photo's `status` and `inherited`.
pub fn Person.standing(self, photo: Int) -> (Text, Bool) {
  reply = @client.get("/saved/{photo}")
  (reply.text_at("status"), json.decode<Bool>(reply.json_at("inherited")))
}

pub fn Person.place(self, album: Int, photo: Int, position: Int? = none) -> Reply {
  body = if position is some(at) { json.object().put("position", at) } else { json.object() }
  @client.put("/albums/{album}/photos/{photo}", body.finish())
}

pub fn Person.take_out(self, album: Int, photo: Int) -> Reply {
  @client.delete("/albums/{album}/photos/{photo}")
}

pub fn Person.add_album(self, photos: [Int]) -> Int {
  body = json.object().put("title", "of {@client.name}").finish()
  album = @client.post("/albums", body).int_at("id")
  for photo in photos { expect @place(album, photo).status() == 200 }
  album
}

pub fn Person.delete_album(self, album: Int) -> Reply { @client.delete("/albums/{album}") }

pub fn Person.set_cover(self, album: Int, photo: Int) -> Reply {
  @client.put("/albums/{album}/cover", json.object().put("photo_id", photo).finish())
}

// An album's photos in order, and its cover. Positions have to run from 1 with no gap.
pub fn Person.album(self, album: Int) -> (List<Int>, Int?) {
  reply = @client.get("/albums/{album}")
  photos = column(reply, "photos", "id")
  expect column(reply, "photos", "position") == List.filled_by(photos.size, at => at + 1)
  (photos, reply.json_at("cover_photo_id").to_int())
}

// `others` is "keep" or "withdraw".
pub fn Person.delete(self, photo: Int, others: Str) -> Reply {
  @client.delete("/photos/{photo}?others={others}")
}

pub fn Person.close(self, others: Str) -> Reply { @client.delete("/me?others={others}") }

// ## Rows in bulk
// These write to the database, for tests that need more than they have time to send.

// Photos that are in grace go after a day, and each goes `apart` after the one before.
pub type Standing = uploaded | inherited | in_grace(apart: Duration)

// Adds photos of a byte each to this person's saves, and returns their ids. The person holds them,
// or if they're in grace isn't willing to.
pub fn Person.add_photos(self, count: Int, standing: Standing) -> List<Int> {
  uploader: Int? = if standing is :uploaded { @id } else { none }
  holder: Int? = if standing is :in_grace(_) { none } else { @id }
  apart: Duration? = if standing is :in_grace(gap) { gap } else { none }
  with db.Pool = db.new_pool(), Db = test_db.of_scene() {
    db.transaction(tx => {
      photos = tx.execute_all<Int>("""
        insert into photo (title, bytes, uploader_id, holder_id, grace_ends_at)
        select 'x', 1, {uploader}, {holder}, now() + {day} + {apart}::interval * (n - 1)
        from generate_series(1, {count}) n returning id
        """)
      tx.execute("update account set used_bytes = used_bytes + {count} where id = {holder}")
      tx.execute(@saves_of(photos, willing: holder is not none))
      photos
    })
  }
}

pub fn Person.add_saves(self, photos: [Int], willing: Bool) { commit(@saves_of(photos, willing)) }

fn Person.saves_of(self, photos: [Int], willing: Bool) -> sql.Statement {
  """
    insert into save (member_id, photo_id, willing)
    select {@id}, unnest({photos}::bigint[]), {willing}
    """
}

// Puts saved photos at the end of an album. They have to be newer than all that it has.
pub fn Person.add_entries(self, album: Int, photos: [Int]) {
  commit("""
    insert into entry (member_id, album_id, photo_id, sort_key)
    select {@id}, {album}, photo, photo from unnest({photos}::bigint[]) photo
    """)
}
