// Draws changes to one album, and sends them together. They have to end as they would in turn, in
// some order, and none may cost the server a second try.
import keys { KeyChecks, Keys }
import random
import sql
import tasks
import server/scenarios { set_peer, wait }
import server/test_db
import ./scene { Person, join, test_keys, with_server_after }

with scenarios
with Keys, KeyChecks = test_keys()

type Change = place(Int, Int?) | remove(Int) | cover(Int) | unsave(Int) | delete_album

fn draw(edit rng: random.Rng, photos: [Int]) -> Change {
  photo = photos[rng.below(photos.size)]
  match rng.below(20) {
    0 => :delete_album
    1..=2 => :unsave(photo)
    3..=5 => :remove(photo)
    6..=9 => :cover(photo)
    10..=12 => :place(photo, none)
    else => :place(photo, 1 + rng.below(photos.size))
  }
}

// Returns the status. A change whose album has gone by the time of its reply was still made.
fn send(owner: Person, album: Int, change: Change) -> Int {
  reply = match change {
    :place(photo, position) => owner.place(album, photo, position)
    :remove(photo) => owner.take_out(album, photo)
    :cover(photo) => owner.set_cover(album, photo)
    :unsave(photo) => owner.unsave(photo)
    :delete_album => owner.delete_album(album)
  }

  if reply.contains("already_done") { 200 } else { Int(reply.status()) }
}

data Model { saved: List<Int>, order: List<Int>, cover: Int? = none, is_deleted: Bool = false }

// An album's photos and its cover, or none if it's been deleted.
type Shown = (List<Int>, Int?)?

fn Model.shown(self) -> Shown {
  if @is_deleted { return none }
  (copy @order, @cover else @order.first())
}

fn Model.take_out(edit self, photo: Int) {
  @order.retain(other => other != photo)
  if @cover == some(photo) { @cover = none }
}

// Returns the status.
fn Model.apply(edit self, change: Change) -> Int {
  if @is_deleted and change is not :unsave(_) { return 404 }
  match change {
    :place(photo, position) => {
      if not @saved.has(photo) { return 404 }
      var others = @order.filter(other => other != photo)
      at = (position else others.size + 1) - 1
      if at > others.size { return 409 }
      others.insert(at, photo)
      @order = others
    }
    :remove(photo) => {
      if not @order.has(photo) { return 404 }
      @take_out(photo)
    }
    :cover(photo) => {
      if not @order.has(photo) { return 404 }
      @cover = photo
    }
    :unsave(photo) => {
      if not @saved.has(photo) { return 404 }
      @saved.retain(other => other != photo)
      @take_out(photo)
    }
    :delete_album => @is_deleted = true
  }

  if change is :place(_, _) | :cover(_) { 200 } else { 204 }
}

fn fits_some_order(model: Model, answered: [(Change, Int)], shown: Shown) -> Bool {
  if answered.is_empty() { return model.shown() == shown }
  for at, (change, status) in answered {
    var next = copy model
    if next.apply(change) == status
        and fits_some_order(next, answered[..at] + answered[at + 1..], shown) {
      return true
    }
  }

  false
}

// Counts the transactions that begin to write, even those that are then rolled back.
const count_tries: Sql = """
  do $all$ begin
  create sequence tries;
  create function count_try() returns trigger language plpgsql as $$ begin
    if current_setting('test.counted', true) is distinct from 'yes' then
      perform nextval('tries'), set_config('test.counted', 'yes', true);
    end if;
    return null;
  end $$;
  create trigger count_try before insert or update or delete on album execute function count_try();
  create trigger count_try before insert or update or delete on entry execute function count_try();
  create trigger count_try before insert or update or delete on save execute function count_try();
  end $all$
  """

fn tries() -> Int {
  test_db.rows("select last_value from tries")[0][0]?.to_int() else panic("it's a number")
}

test "changes to an album that overlap are each made once, as if they had come in turn" {
  set_time_limit(5m)
  var rng = random.new(each(0..4))
  with_server_after(count_tries, () => {
    lender = join("lender")
    photos = List.filled_by(5, _ => lender.upload(1))
    for _ in 0..10 {
      ann = join("ann")
      for photo in photos { ann.save(photo, willing: false) }
      (album, model) = (ann.add_album(photos[..3]), Model { saved: photos, order: photos[..3] })
      var changes = List<(Change, Duration)>()
      for _ in 0..5 { changes.push((draw(edit rng, photos), 5ms * rng.below(12))) }

      before = tries()
      set_peer("sql", :slow(10ms))
      answered = tasks.map(changes, ((change, lag)) => {
        wait(lag)
        (change, send(ann, album, change))
      })

      set_peer("sql", :ok)

      is_there = ann.client.get("/albums/{album}").status() == 200
      shown: Shown = if is_there { ann.album(album) } else { none }
      expect fits_some_order(model, answered, shown)
      expect tries() - before <= changes.size
    }
  })
}
