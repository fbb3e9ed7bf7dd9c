// Runs random requests on the server and on a plain model, and compares all that each member sees.
// The model is written from SPEC.md and NOTES.md, and calls none of the server's code.
import json { Json }
import keys { KeyChecks, Keys }
import random
import server/scenarios { Reply, day, move_clock }
import ./scene { Person, join, set_size, test_keys, with_server }

with scenarios
with Keys, KeyChecks = test_keys()

data Saver { who: Int, willing: Bool, step: Int }

// `savers` is earliest first. `deadline` is a day, and then a step to order those of one day.
data Photo {
  id: Int,
  bytes: Int,
  uploader_id: Int,  // An account's id, since someone new takes over a leaver's index.
  holder: Int?,
  savers: List<Saver>,
  is_shared: Bool = true,
  deadline: (Int, Int) = (0, 0),
}

data Album { id: Int, owner: Int, photos: List<Int> = [], chosen_cover: Int? = none }

// A member goes by their index in `allowances`.
data Model {
  allowances: List<Int>,
  limits: List<Int?> = [none, none, none, none],
  photos: List<Photo> = [],
  albums: List<Album> = [],
  today: Int = 0,
  step: Int = 0,
}

fn Album.cover(self) -> Int? { @chosen_cover else @photos.first() }

fn Photo.is_saved_by(self, who: Int) -> Bool { @savers.any(saver => saver.who == who) }

fn Photo.is_inherited_by(self, who: Int, person: Person) -> Bool {
  @holder == some(who) and @uploader_id != person.id
}

fn Photo.saver(self, who: Int) -> Saver {
  @savers.first_where(saver => saver.who == who) else panic("they have saved it")
}

fn Model.used(self, who: Int) -> Int {
  @photos.filter(photo => photo.holder == some(who)).sum(photo => photo.bytes)
}

fn Model.inherited(self, who: Int) -> Int {
  @photos.filter(photo => photo.holder == some(who) and not photo.is_shared).sum(each => each.bytes)
}

fn Model.room(self, who: Int) -> Int { @allowances[who] - @used(who) }

// How far their limit would have to rise for them to inherit this many more bytes.
fn Model.over_limit(self, who: Int, bytes: Int) -> Int {
  limit = @limits[who] else return 0
  max(@inherited(who) + bytes - limit, 0)
}

fn Model.earliest_with_room(self, photo: Photo) -> Int? {
  photo.savers.first_where(saver => {
    saver.willing
      and photo.holder != some(saver.who)
      and @room(saver.who) >= photo.bytes
      and @over_limit(saver.who, photo.bytes) == 0
  })?.who
}

fn Model.has_saved(self, who: Int, id: Int) -> Bool {
  @photos.any(photo => photo.id == id and photo.is_saved_by(who))
}

fn Model.give_up(edit self, who: Int, id: Int, others_keep: Bool) {
  deadline = (@today + 30, @step)
  for edit photo in @photos {
    if photo.id != id { continue }
    photo.savers.retain(saver => others_keep and saver.who != who)
    photo.holder = none
    photo.is_shared = false
    photo.deadline = deadline
  }
}

// Applies every rule to everything, after each step.
fn Model.settle(edit self) {
  today = @today
  @photos.retain(photo => photo.holder is not none or photo.deadline.0 > today)
  @photos.retain(photo => not photo.savers.is_empty())

  for at in List.filled_by(@photos.size, at => at).sorted_by(at => @photos[at].deadline) {
    if @photos[at].holder is not none { continue }
    @photos[at].holder = @earliest_with_room(@photos[at])
  }

  for at in 0..@albums.size {
    kept = @albums[at].photos.filter(id => @has_saved(@albums[at].owner, id))
    if @albums[at].chosen_cover is some(id) and not kept.has(id) { @albums[at].chosen_cover = none }
    @albums[at].photos = kept
  }
}

fn upload(edit model: Model, who: Int, person: Person, bytes: Int) {
  reply = person.try_upload(bytes)
  expect reply.status() == if bytes <= model.room(who) { 201 } else { 409 }
  if reply.status() != 201 { return }
  savers: List<Saver> = [Saver { who, willing: true, step: model.step }]
  id = reply.int_at("id")
  model.photos.push(Photo { id, bytes, uploader_id: person.id, holder: who, savers })
}

fn save(edit photo: Photo, who: Int, person: Person, willing: Bool, step: Int) {
  may = photo.is_shared or photo.is_saved_by(who)
  expect person.try_save(photo.id, willing).status() == if may { 200 } else { 404 }
  if edit photo.savers.first_where(saver => saver.who == who) is some(saver) {
    saver.willing = willing
  } else if may {
    photo.savers.push(Saver { who, willing, step })
  }
}

fn unsave(edit photo: Photo, who: Int, person: Person) {
  expected = if photo.holder == some(who) {
    409
  } else if photo.is_saved_by(who) {
    204
  } else {
    404
  }

  expect person.unsave(photo.id).status() == expected
  if expected == 204 { photo.savers.retain(saver => saver.who != who) }
}

data Outcome is Json { handed_over: Int, in_grace: Int, removed: Int }

// The reply to giving up these photos has to count what became of them.
fn check_outcome(edit model: Model, given_up: [Int], reply: Reply) {
  model.settle()
  left = model.photos.filter(photo => given_up.has(photo.id))
  expect reply.status() == 200
  expect json.decode<Outcome>(reply.body) == Outcome {
    handed_over: left.count(photo => photo.holder is not none),
    in_grace: left.count(photo => photo.holder is none),
    removed: given_up.size - left.size,
  }
}

// Someone else tries first, and can't.
fn delete(edit model: Model, at: Int, who: Int, people: [Person], others_keep: Bool) {
  (id, others) = (model.photos[at].id, if others_keep { "keep" } else { "withdraw" })
  if model.photos[at].holder != some(who) { expect people[who].delete(id, others).status() == 404 }
  holder = model.photos[at].holder else return
  if not others_keep and model.photos[at].is_inherited_by(holder, people[holder]) {
    refusal = people[holder].delete(id, others)
    expect refusal.status() == 409 and refusal.text_at("code") == "not_the_uploader"
    return
  }

  model.give_up(holder, id, others_keep)
  check_outcome(edit model, [id], people[holder].delete(id, others))
}

// Returns how many photos it passed on.
fn Model.set_limit(edit self, who: Int, limit: Int?) -> Int {
  @limits[who] = limit
  var handed_over = 0
  for willing in [false, true] {
    for at in reverse 0..@photos.size {
      photo = copy @photos[at]
      if photo.holder != some(who) or photo.is_shared { continue }
      if photo.saver(who).willing != willing or @over_limit(who, 0) == 0 { continue }
      @photos[at].holder = @earliest_with_room(photo) else continue
      handed_over += 1
    }
  }

  handed_over
}

// Returns how many photos it passed on.
fn change_limit(edit model: Model, who: Int, person: Person, limit: Int?) -> Int {
  reply = if limit is some(bytes) { person.set_limit(bytes) } else { person.remove_limit() }
  handed_over = model.set_limit(who, limit)
  model.settle()
  expect reply.int_at("handed_over") == handed_over
  compare_account(model, who, reply)
  handed_over
}

fn add_album(edit model: Model, who: Int, person: Person) {
  if model.albums.count(album => album.owner == who) >= 3 { return }
  model.albums.push(Album { id: person.add_album([]), owner: who })
}

fn delete_album(edit model: Model, at: Int, who: Int, person: Person) {
  is_theirs = model.albums[at].owner == who
  reply = person.delete_album(model.albums[at].id)
  expect reply.status() == if is_theirs { 204 } else { 404 }
  if is_theirs { _ = model.albums.remove(at) }
}

// The position may be left out, or be past the end.
fn place(edit album: Album, may: Bool, person: Person, id: Int, edit rng: random.Rng) {
  var photos = album.photos.filter(other => other != id)
  position: Int? = match rng.below(10) {
    0 => none
    1 => photos.size + 2
    else => 1 + rng.below(photos.size + 1)
  }

  at = (position else photos.size + 1) - 1
  expected = if not may { 404 } else if at > photos.size { 409 } else { 200 }
  expect person.place(album.id, id, position).status() == expected
  if expected != 200 { return }
  photos.insert(at, id)
  album.photos = photos
}

fn set_cover(edit album: Album, who: Int, person: Person, id: Int) {
  may = album.owner == who and album.photos.has(id)
  expect person.set_cover(album.id, id).status() == if may { 200 } else { 404 }
  if may { album.chosen_cover = id }
}

fn take_out(edit album: Album, who: Int, person: Person, id: Int) {
  may = album.owner == who and album.photos.has(id)
  expect person.take_out(album.id, id).status() == if may { 204 } else { 404 }
  if may { album.photos.retain(other => other != id) }
}

// It's usually the album's owner who asks, and about a photo that fits the request.
fn change_album(edit model: Model, people: [Person], stray_id: Int, edit rng: random.Rng) {
  if model.albums.is_empty() { return }
  at = rng.below(model.albums.size)
  who = if rng.below(8) > 0 { model.albums[at].owner } else { rng.below(people.size) }
  kind = rng.below(20)
  fitting = if kind < 12 {
    model.photos.filter(photo => photo.is_saved_by(who)).map(photo => photo.id)
  } else {
    copy model.albums[at].photos
  }

  id = if rng.below(6) > 0 { rng.choice(fitting) else stray_id } else { stray_id }
  match kind {
    0..=11 => {
      may = model.albums[at].owner == who and model.has_saved(who, id)
      place(edit model.albums[at], may, people[who], id, edit rng)
    }
    12..=16 => set_cover(edit model.albums[at], who, people[who], id)
    17 | 18 => take_out(edit model.albums[at], who, people[who], id)
    else => delete_album(edit model, at, who, people[who])
  }
}

// Someone new takes the leaver's place.
fn close(edit model: Model, who: Int, edit person: Person, others_keep: Bool) {
  held = model.photos.filter(photo => photo.holder == some(who)).map(photo => photo.id)
  inherited =
    model.photos.filter(photo => photo.is_inherited_by(who, person)).map(photo => photo.id)
  for id in held { model.give_up(who, id, others_keep or inherited.has(id)) }
  for edit photo in model.photos { photo.savers.retain(saver => saver.who != who) }
  model.albums.retain(album => album.owner != who)
  check_outcome(edit model, held, person.close(if others_keep { "keep" } else { "withdraw" }))

  person = join("someone", model.allowances[who])
  model.limits[who] = none
  add_album(edit model, who, person)
}

fn take_step(edit model: Model, edit people: [Person], edit rng: random.Rng) {
  (who, kind, others_keep) = (rng.below(people.size), rng.below(42), rng.below(6) > 0)
  person = copy people[who]
  if kind < 5 or model.photos.is_empty() {
    return upload(edit model, who, person, 1 + rng.below(4))
  }

  at = rng.below(model.photos.size)
  id = model.photos[at].id
  match kind {
    5..=17 => save(edit model.photos[at], who, person, willing: rng.below(3) > 0, model.step)
    18 => unsave(edit model.photos[at], who, person)
    19..=32 => change_album(edit model, people, id, edit rng)
    33 => add_album(edit model, who, person)
    34..=36 => delete(edit model, at, who, people, others_keep)
    37..=39 => {
      allowance = rng.below(12)
      fits = allowance >= model.used(who)
      expect person.set_allowance(allowance).status() == if fits { 200 } else { 409 }
      if fits { model.allowances[who] = allowance }
    }
    40 => close(edit model, who, edit people[who], others_keep)
    else => {
      move_clock(day * 16)
      model.today += 16
    }
  }
}

data Page<T> { items: List<T>, next: Text? }

Page<T: Json> is Json

// All of a list's items, read `limit` at a time. `path` ends with ? or &.
fn read_list<T: Json + Owned + Copy>(person: Person, path: Str, limit: Int) -> List<T> {
  var items = List<T>(), after = ""
  loop {
    page = json.decode<Page<T>>(person.client.get("{path}limit={limit}&after={after}").body)
    expect page.items.size <= limit
    items.extend(page.items)
    after = page.next else return items
    expect page.items.size == limit
  }
}

data Saved is Json { id: Int, bytes: Int, willing: Bool, status: Text, inherited: Bool }
data AtRisk is Json { id: Int, bytes: Int, willing: Bool, bytes_short: Int, bytes_over_limit: Int }
data Shared is Json { id: Int, bytes: Int, uploader_id: Int }
data Summary is Json { id: Int, cover_photo_id: Int? }

fn compare_saves(model: Model, who: Int, person: Person, limit: Int) {
  saved = model.photos.filter(photo => photo.is_saved_by(who))
  expect read_list<Saved>(person, "/saved?", limit)
    == saved.sorted_by(photo => -photo.saver(who).step).map(photo => {
      status: Text = match photo.holder {
        none => "at_risk"
        some(holder) => if holder == who { "charged_to_you" } else { "charged_to_another" }
      }

      (willing, inherited) = (photo.saver(who).willing, photo.is_inherited_by(who, person))
      Saved { id: photo.id, bytes: photo.bytes, willing, status, inherited }
    })

  at_risk = saved.filter(photo => photo.holder is none).sorted_by(photo => photo.deadline)
  expect read_list<AtRisk>(person, "/saved/at-risk?", limit) == at_risk.map(photo => AtRisk {
    id: photo.id,
    bytes: photo.bytes,
    willing: photo.saver(who).willing,
    bytes_short: max(photo.bytes - model.room(who), model.over_limit(who, photo.bytes)),
    bytes_over_limit: model.over_limit(who, photo.bytes),
  })
}

fn compare_account(model: Model, who: Int, account: Reply) {
  expect account.int_at("used_bytes") == model.used(who)
  expect account.int_at("inherited_bytes") == model.inherited(who)
  expect account.json_at("inherit_limit_bytes").to_int() == model.limits[who]
}

fn compare_holdings(model: Model, who: Int, person: Person) {
  compare_account(model, who, person.client.get("/me"))
  compare_saves(model, who, person, limit: 100)
  for album in model.albums.filter(album => album.owner == who) {
    expect person.album(album.id) == (album.photos, album.cover())
  }
}

// Reads every list in short pages.
fn compare_pages(model: Model, who: Int, people: [Person], edit rng: random.Rng) {
  (person, limit) = (people[who], 1 + rng.below(3))
  compare_saves(model, who, person, limit)
  expect read_list<Summary>(person, "/albums?", limit)
    == model.albums
      .filter(album => album.owner == who)
      .map(album => Summary { id: album.id, cover_photo_id: album.cover() })

  catalog = model.photos.reversed().filter(photo => photo.is_shared).map(photo => {
    uploader = photo.holder else panic("its uploader holds a photo that's shared")
    Shared { id: photo.id, bytes: photo.bytes, uploader_id: people[uploader].id }
  })

  expect read_list<Shared>(person, "/photos?", limit) == catalog
  uploader_id = people[rng.below(people.size)].id
  expect read_list<Shared>(person, "/photos?uploader_id={uploader_id}&", limit)
    == catalog.filter(photo => photo.uploader_id == uploader_id)
}

test "the server agrees with a plain model" {
  set_time_limit(5m)
  var rng = random.new(each(0..8))
  with_server(() => {
    var model = Model { allowances: [3, 5, 7, 9] }
    var people = model.allowances.map(allowance => join("someone", allowance))
    for who, person in people { add_album(edit model, who, person) }
    for step in 0..200 {
      model.step = step
      take_step(edit model, edit people, edit rng)
      model.settle()
      for who, person in people { compare_holdings(model, who, person) }
      if step % 2 == 0 {
        compare_pages(model, rng.below(people.size), people, edit rng)
      }
    }
  })
}

// Someone uploads a photo, most of the others save it in some order, and it's given up.
fn bequeath(edit model: Model, people: [Person], edit rng: random.Rng) {
  var line = List.filled_by(people.size, who => who)
  rng.shuffle(edit line)
  at = model.photos.size
  upload(edit model, line[0], people[line[0]], 1 + rng.below(4))
  if model.photos.size == at { return }
  for who in line[1..] {
    if rng.below(5) > 0 {
      save(edit model.photos[at], who, people[who], willing: rng.below(5) > 0, model.step)
    }
  }

  delete(edit model, at, line[0], people, others_keep: true)
}

// What the members see that no change of a limit or a size may alter, and what it may only take
// from.
fn saves_and_risks(model: Model, people: [Person]) -> (List<List<Int>>, Set<Int>) {
  var saves = List<List<Int>>(), at_risk = Set<Int>()
  for person in people {
    saved = read_list<Saved>(person, "/saved?", 100)
    saves.push(saved.map(photo => photo.id))
    at_risk.extend(saved.filter(photo => photo.status == "at_risk").map(photo => photo.id))
  }

  for album in model.albums {
    (photos, cover) = people[album.owner].album(album.id)
    saves.push(photos)
    if cover is some(id) { saves.push([id]) }
  }

  (saves, at_risk)
}

// The steps above seldom leave anyone with much that's inherited, so this adds more of that.
test "the server agrees with the model when members limit what they inherit" {
  set_time_limit(5m)
  var rng = random.new(each(0..6))
  with_server(() => {
    var model = Model { allowances: [15, 25, 35, 45] }, passed_on = 0
    var people = model.allowances.map(allowance => join("someone", allowance))
    for who, person in people { add_album(edit model, who, person) }
    for step in 0..120 {
      model.step = step
      match rng.below(3) {
        0 => bequeath(edit model, people, edit rng)
        1 => {
          who = rng.below(people.size)
          limit: Int? = if rng.below(2) > 0 { rng.below(model.inherited(who) + 5) } else { none }
          (saves, at_risk) = saves_and_risks(model, people)
          passed_on += change_limit(edit model, who, people[who], limit)

          // The harms, which don't go by the model's answers.
          (saves_after, at_risk_after) = saves_and_risks(model, people)
          expect saves_after == saves and at_risk.has_all(at_risk_after)
        }
        else => take_step(edit model, edit people, edit rng)
      }

      model.settle()
      for who, person in people { compare_holdings(model, who, person) }
    }

    expect passed_on >= 5  // Or else these steps would test little.
  })
}

// Returns the reply's status. Half the time it picks a photo in grace, if there is one.
fn correct_size(edit model: Model, people: [Person], edit rng: random.Rng) -> Int {
  any_photo = rng.below(model.photos.size)
  in_grace =
    List.filled_by(model.photos.size, at => at).filter(at => model.photos[at].holder is none)
  at = if rng.below(2) > 0 { rng.choice(in_grace) else any_photo } else { any_photo }
  photo = copy model.photos[at]
  bytes = 1 + rng.below(if rng.below(2) > 0 { photo.bytes.ceil_div(2) } else { 14 })
  fits = if photo.holder is some(who) { bytes - photo.bytes <= model.room(who) } else { true }
  reply = set_size(photo.id, bytes)
  expect reply.status() == if fits { 200 } else { 409 }
  if fits {
    model.photos[at].bytes = bytes
  } else if photo.holder is some(who) {
    var resized = copy model
    resized.photos[at].bytes = bytes
    expect reply.text_at("error")
      == "account {people[who].id} would need an allowance of {resized.used(who)} bytes"
  }

  reply.status()
}

test "the server agrees with the model when the operator corrects sizes" {
  set_time_limit(5m)
  var rng = random.new(each(0..4))
  with_server(() => {
    var model = Model { allowances: [6, 8, 10, 12] }, refused = 0, rescued = 0
    var people = model.allowances.map(allowance => join("someone", allowance))
    for who, person in people {
      add_album(edit model, who, person)
      _ = change_limit(edit model, who, person, 2)  // So that photos often wait in grace.
    }

    for step in 0..120 {
      model.step = step
      match rng.below(10) {
        0..=2 => bequeath(edit model, people, edit rng)
        3 | 4 => {
          who = rng.below(people.size)
          _ = change_limit(edit model, who, people[who], model.inherited(who) + 1)
        }
        5..=8 if not model.photos.is_empty() => {
          (saves, at_risk) = saves_and_risks(model, people)
          if correct_size(edit model, people, edit rng) == 409 { refused += 1 }

          // The harms, which don't go by the model's answers.
          (saves_after, at_risk_after) = saves_and_risks(model, people)
          expect saves_after == saves and at_risk.has_all(at_risk_after)
          for person in people { expect_charges_add_up(person) }
          rescued += at_risk.size - at_risk_after.size
        }
        else => take_step(edit model, edit people, edit rng)
      }

      model.settle()
      for who, person in people { compare_holdings(model, who, person) }
      if step % 10 == 0 {
        compare_pages(model, rng.below(people.size), people, edit rng)
      }
    }

    expect refused >= 2 and rescued >= 2  // Or else these steps would test little.
  })
}

fn expect_charges_add_up(person: Person) {
  held = read_list<Saved>(person, "/saved?", 100).filter(photo => photo.status == "charged_to_you")
  account = person.client.get("/me")
  expect held.sum(photo => photo.bytes) == account.int_at("used_bytes")
  expect held.filter(photo => photo.inherited).sum(photo => photo.bytes)
    == account.int_at("inherited_bytes")
  expect account.int_at("used_bytes") <= account.int_at("allowance_bytes")
}
