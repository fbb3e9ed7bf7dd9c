// The proofs in succession.stet take for granted what custody.stet reads and saves. These tests
// check that, against a plain loop that has no batches and looks at every saver.
import keys { KeyChecks, Keys }
import random
import server/db { Db }
import server/scenarios
import server/test_db
import ./scene { commit, join, set_allowance, test_keys, with_server }

with scenarios
with Keys, KeyChecks = test_keys()

// Photos and savers go by their index. `saves` is earliest first.
data Save { saver: Int, photo: Int, willing: Bool }
data World { sizes: List<Int>, rooms: List<Int>, saves: List<Save>, holders: List<Int?> }

// A photo has 3 to 5 bytes, so a saver has room for two at most, or if it's tight for one.
type Space = mixed | tight

// Savers come one at a time, though not in the order of their accounts. So the photos' lines are
// much alike, and later photos have to go far down theirs.
fn new_world(edit rng: random.Rng, photos: Int, savers: Int, space: Space) -> World {
  var line = List.filled_by(savers, at => at), saves = List<Save>()
  rng.shuffle(edit line)
  for saver in line {
    for photo in 0..photos {
      if rng.below(20) > 0 {
        saves.push(Save { saver, photo, willing: rng.below(20) > 0 })
      }
    }
  }

  // Some photos' lines differ.
  for _ in 0..min(photos / 3, saves.size) {
    saves.swap(rng.below(saves.size), rng.below(saves.size))
  }

  var sizes = List<Int>(), rooms = List<Int>()
  for _ in 0..photos { sizes.push(3 + rng.below(3)) }
  for _ in 0..savers {
    rooms.push(match space {
      :mixed => 2 + rng.below(6)
      :tight => if rng.below(5) == 0 { 2 } else { 5 }
    })
  }

  World { sizes, rooms, saves, holders: List.filled(photos, none) }
}

fn World.offer(edit self, photo: Int) {
  size = @sizes[photo]
  able = @saves.filter(save => save.photo == photo and save.willing and @rooms[save.saver] >= size)
  earliest = able.first() else return
  @holders[photo] = earliest.saver
  @rooms[earliest.saver] -= size
}

fn World.hand_over(edit self) {
  for photo in 0..@sizes.size {
    if @holders[photo] is none { @offer(photo) }
  }
}

// A saver's account has this id plus their index, which keeps it clear of those that join.
const first_saver = 1_000_000

// Replaces the last world with this one. A photo's id is its index, and the leaver holds them all.
fn World.store(self, leaver: Int) {
  (savers, photos) = (@saves.map(save => save.saver), @saves.map(save => save.photo))
  willing = @saves.map(save => save.willing)
  with db.Pool = db.new_pool(), Db = test_db.of_scene() {
    db.transaction(tx => {
      tx.execute("delete from save")
      tx.execute("delete from photo")
      tx.execute("delete from account where id <> {leaver}")
      tx.execute("update account set used_bytes = {@sizes.sum()}")
      tx.execute("""
        insert into account (id, name, allowance_bytes)
        select {first_saver} + n - 1, 'saver', room
        from unnest({@rooms}::bigint[]) with ordinality given (room, n)
        """)
      tx.execute("""
        insert into photo (id, title, bytes, holder_id)
        select n - 1, 'x', bytes, {leaver}
        from unnest({@sizes}::bigint[]) with ordinality given (bytes, n)
        """)
      tx.execute(
        "insert into save (member_id, photo_id, willing) select {leaver}, id, true from photo"
      )
      tx.execute("""
        insert into save (member_id, photo_id, willing)
        select {first_saver} + saver, photo, willing
        from unnest({savers}::bigint[], {photos}::bigint[], {willing}::boolean[])
          with ordinality given (saver, photo, willing, n)
        order by n
        """)
    })
  }
}

fn World.compare(self) {
  var stored = List<Int?>.filled(@sizes.size, none)
  for row in test_db.rows("select id, holder_id from photo where holder_id is not null") {
    [photo, holder] = row.filter_map(cell => cell?.to_int()) else panic("both are numbers")
    stored[photo] = holder - first_saver
  }

  expect stored == @holders
}

// The holder leaves, and then one saver is given room for about three quarters of what's left.
fn play(edit rng: random.Rng, photos: Int, savers: Int, space: Space) {
  var world = new_world(edit rng, photos, savers, space)
  (leaver, allowances) = (join("leaver", 10_000), copy world.rooms)
  world.store(leaver.id)

  world.hand_over()
  expect leaver.close("keep").int_at("handed_over")
    == world.holders.count(holder => holder is not none)
  world.compare()

  saver = rng.below(savers)
  more = 3 * world.holders.count(holder => holder is none)
  world.rooms[saver] += more
  expect set_allowance(first_saver + saver, allowances[saver] + more).status() == 200
  world.hand_over()
  world.compare()
}

test "a few photos find the right holders, even at the very end of their shortlists" {
  set_time_limit(5m)
  (photos, space) = (each(1..=5), each(Space.all))
  var rng = random.new(photos)
  with_server(() => {
    for _ in 0..20 {
      play(edit rng, photos, savers: 1 + rng.below(2 * photos + 2), space)
    }
  })
}

// A batch has 100 photos. With 150 savers the shortlists leave some out. With 40, more than a batch
// is left to rescue.
test "many photos find the right holders, wherever a batch ends" {
  set_time_limit(5m)
  (photos, savers) = each((99, 150), (100, 150), (101, 150), (201, 150), (250, 40))
  space = each(Space.all)
  var rng = random.new(photos)
  with_server(() => play(edit rng, photos, savers, space))
}

// The holder has inherited them all, and is unwilling to hold every seventh. They stop within the
// first batch, at its very end or just after, in a later one, or never.
test "a lower limit passes on the right photos, and stops in time wherever a batch ends" {
  set_time_limit(5m)
  (savers, tried) = each((150, 1), (150, 99), (150, 100), (150, 101), (300, 201), (40, 250))
  var rng = random.new(tried)
  var world = new_world(edit rng, 250, savers, each(Space.all))
  order = List.filled_by(250, photo => photo).sorted_by(photo => (photo % 7 != 0, -photo))
  with_server(() => {
    holder = join("holder", 10_000)
    world.store(holder.id)
    commit("update save set willing = false where member_id = {holder.id} and photo_id % 7 = 0")

    // The limit is just what's left once the first few have been tried, or else is out of reach.
    for photo in order[..tried] { world.offer(photo) }
    left = order.filter(photo => world.holders[photo] is none).sum(photo => world.sizes[photo])
    reply = holder.set_limit(if tried < order.size { left } else { 0 })
    expect reply.int_at("handed_over") == world.holders.count(each => each is not none)
    expect reply.int_at("inherited_bytes") == left and reply.int_at("used_bytes") == left

    for edit each in world.holders { each = each else holder.id - first_saver }
    world.compare()
  })
}
