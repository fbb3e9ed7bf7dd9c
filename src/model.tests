// Runs random requests on the server and on a plain model, and compares all that each member sees.
// The model is written from SPEC.md and NOTES.md, and calls none of the server's code.
import keys { KeyChecks, Keys }
import random
import server/scenarios { day, move_clock }
import ./scene { Person, column, join, test_keys, with_server }

with scenarios
with Keys, KeyChecks = test_keys()

data Saver { who: Int, willing: Bool }

// `savers` is earliest first. `deadline` is a day, and then a step to order those of one day.
data Photo {
  id: Int,
  bytes: Int,
  holder: Int?,
  savers: List<Saver>,
  is_shared: Bool = true,
  deadline: (Int, Int) = (0, 0),
}

// Each member has one album.
data Member { allowance: Int, album: List<Int> = [], cover: Int? = none }
data Model { members: List<Member>, photos: List<Photo> = [], today: Int = 0, step: Int = 0 }

fn Photo.is_saved_by(self, who: Int) -> Bool { @savers.any(saver => saver.who == who) }

fn Model.used(self, who: Int) -> Int {
  @photos.filter(photo => photo.holder == some(who)).sum(photo => photo.bytes)
}

fn Model.room(self, who: Int) -> Int { @members[who].allowance - @used(who) }

fn Model.has_saved(self, who: Int, id: Int) -> Bool {
  @photos.any(photo => photo.id == id and photo.is_saved_by(who))
}

fn Model.give_up(edit self, who: Int, id: Int, others_keep: Bool) {
  deadline = (@today + 30, @step)
  for edit photo in @photos {
    if photo.id != id { continue }
    photo.savers.retain(saver => others_keep and saver.who != who)
    photo.holder = none
    photo.is_shared = false
    photo.deadline = deadline
  }
}

// Applies every rule to everything, after each step.
fn Model.settle(edit self) {
  today = @today
  @photos.retain(photo => photo.holder is not none or photo.deadline.0 > today)
  @photos.retain(photo => not photo.savers.is_empty())

  for at in List.filled_by(@photos.size, at => at).sorted_by(at => @photos[at].deadline) {
    if @photos[at].holder is not none { continue }
    able =
      @photos[at].savers.filter(saver => saver.willing and @room(saver.who) >= @photos[at].bytes)
    @photos[at].holder = able.first()?.who
  }

  for who in 0..@members.size {
    album = @members[who].album.filter(id => @has_saved(who, id))
    if @members[who].cover is some(id) and not album.has(id) { @members[who].cover = none }
    @members[who].album = album
  }
}

// A member on the server, and their album there.
data Actor { person: Person, album: Int }

fn new_actor(allowance: Int) -> Actor {
  person = join("someone", allowance)
  album = person.add_album([])
  Actor { person, album }
}

fn upload(edit model: Model, who: Int, person: Person, bytes: Int) {
  reply = person.try_upload(bytes)
  expect reply.status() == if bytes <= model.room(who) { 201 } else { 409 }
  if reply.status() != 201 { return }
  savers: List<Saver> = [Saver { who, willing: true }]
  model.photos.push(Photo { id: reply.int_at("id"), bytes, holder: who, savers })
}

fn save(edit photo: Photo, who: Int, person: Person, willing: Bool) {
  may = photo.is_shared or photo.is_saved_by(who)
  expect person.try_save(photo.id, willing).status() == if may { 200 } else { 404 }
  if edit photo.savers.first_where(saver => saver.who == who) is some(saver) {
    saver.willing = willing
  } else if may {
    photo.savers.push(Saver { who, willing })
  }
}

fn unsave(edit photo: Photo, who: Int, person: Person) {
  expected = if photo.holder == some(who) {
    409
  } else if photo.is_saved_by(who) {
    204
  } else {
    404
  }

  expect person.client.delete("/saved/{photo.id}").status() == expected
  if expected == 204 { photo.savers.retain(saver => saver.who != who) }
}

fn place(edit model: Model, who: Int, actor: Actor, id: Int, edit rng: random.Rng) {
  var album = model.members[who].album.filter(other => other != id)
  at = rng.below(album.size + 1)
  is_saved = model.has_saved(who, id)
  expect actor.person.place(actor.album, id, at + 1).status() == if is_saved { 200 } else { 404 }
  if not is_saved { return }
  album.insert(at, id)
  model.members[who].album = album
  if rng.below(3) == 0 {
    expect actor.person.set_cover(actor.album, id).status() == 200
    model.members[who].cover = id
  }
}

// Someone new takes the leaver's place.
fn close(edit model: Model, who: Int, edit actor: Actor, others_keep: Bool) {
  expect actor.person.close(if others_keep { "keep" } else { "withdraw" }).status() == 200
  for id in model.photos.filter(photo => photo.holder == some(who)).map(photo => photo.id) {
    model.give_up(who, id, others_keep)
  }

  for edit photo in model.photos { photo.savers.retain(saver => saver.who != who) }
  actor = new_actor(model.members[who].allowance)
}

fn take_step(edit model: Model, edit actors: [Actor], edit rng: random.Rng) {
  (who, kind, others_keep) = (rng.below(actors.size), rng.below(32), rng.below(6) > 0)
  person = copy actors[who].person
  if kind < 5 or model.photos.is_empty() {
    return upload(edit model, who, person, 1 + rng.below(4))
  }

  at = rng.below(model.photos.size)
  id = model.photos[at].id
  match kind {
    5..=17 => save(edit model.photos[at], who, person, willing: rng.below(3) > 0)
    18 => unsave(edit model.photos[at], who, person)
    19..=23 => place(edit model, who, actors[who], id, edit rng)
    24..=26 => if model.photos[at].holder is some(holder) {
      reply = actors[holder].person.delete(id, if others_keep { "keep" } else { "withdraw" })
      expect reply.status() == 200
      model.give_up(holder, id, others_keep)
    }
    27..=29 => {
      allowance = rng.below(12)
      fits = allowance >= model.used(who)
      expect person.set_allowance(allowance).status() == if fits { 200 } else { 409 }
      if fits { model.members[who].allowance = allowance }
    }
    30 => close(edit model, who, edit actors[who], others_keep)
    else => {
      move_clock(day * 16)
      model.today += 16
    }
  }
}

fn compare(model: Model, who: Int, actor: Actor) {
  expect actor.person.used() == model.used(who)

  reply = actor.person.client.get("/saved")
  ids = column(reply, "items", "id")
  seen = List.filled_by(ids.size, at => (ids[at], reply.text_at("items.{at}.status")))
  expected = model.photos.filter(photo => photo.is_saved_by(who)).map(photo => {
    status: Text = match photo.holder {
      none => "at_risk"
      some(holder) => if holder == who { "charged_to_you" } else { "charged_to_another" }
    }

    (photo.id, status)
  })

  expect seen.sorted() == expected

  at_risk = model.photos.filter(photo => photo.holder is none and photo.is_saved_by(who))
  expect column(actor.person.client.get("/saved/at-risk"), "items", "id")
    == at_risk.sorted_by(photo => photo.deadline).map(photo => photo.id)

  member = model.members[who]
  expect actor.person.album(actor.album) == (member.album, member.cover else member.album.first())
}

test "the server agrees with a plain model" {
  set_time_limit(5m)
  var rng = random.new(each(0..8))
  with_server(() => {
    var model = Model { members: [3, 5, 7, 9].map(allowance => Member { allowance }) }
    var actors = model.members.map(member => new_actor(member.allowance))
    for step in 0..150 {
      model.step = step
      take_step(edit model, edit actors, edit rng)
      model.settle()
      for who, actor in actors { compare(model, who, actor) }
    }
  })
}
