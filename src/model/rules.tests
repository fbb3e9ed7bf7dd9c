// A plain model of the service. It's written from SPEC.md, README.md and NOTES.md, and calls none
// of the server's code. A request's method returns the status that the server should give.
//
// runs.tests has the tests. draws.tests draws their requests, requests.tests makes each of both the
// server and the model, and views.tests compares what members then see.

// Members, photos and albums go by their index in the model, unless a name says `id`. Someone new
// takes over a leaver's index.
pub data Member { id: Int, allowance: Int, limit: Int? = none }

pub data Saver { who: Int, willing: Bool, step: Int }

// `savers` is earliest first. `deadline` is a day, and then a step to order those of one day.
pub data Photo {
  id: Int,
  bytes: Int,
  uploader_id: Int,
  holder: Int?,
  savers: List<Saver>,
  is_in_catalog: Bool = true,
  deadline: (Int, Int) = (0, 0),
}

// `photos` and `chosen_cover` are ids.
pub data Album { id: Int, owner: Int, photos: List<Int> = [], chosen_cover: Int? = none }

pub data Model {
  members: List<Member>,
  photos: List<Photo> = [],
  albums: List<Album> = [],
  today: Int = 0,
  step: Int = 0,
}

// ## What holds now

pub fn Album.cover(self) -> Int? { @chosen_cover else @photos.first() }

pub fn Photo.is_saved_by(self, who: Int) -> Bool { @savers.any(saver => saver.who == who) }

pub fn Photo.saver(self, who: Int) -> Saver {
  @savers.first_where(saver => saver.who == who) else panic("they have saved it")
}

fn Model.has_saved(self, who: Int, id: Int) -> Bool {
  @photos.any(photo => photo.id == id and photo.is_saved_by(who))
}

// This goes by who uploaded the photo, as the rule does. The server goes by whether they've given
// it up, which is only the same if it never comes back to them.
pub fn Model.has_inherited(self, who: Int, photo: Photo) -> Bool {
  photo.holder == some(who) and photo.uploader_id != @members[who].id
}

pub fn Model.used(self, who: Int) -> Int {
  @photos.filter(photo => photo.holder == some(who)).sum(photo => photo.bytes)
}

pub fn Model.inherited(self, who: Int) -> Int {
  @photos.filter(photo => @has_inherited(who, photo)).sum(photo => photo.bytes)
}

pub fn Model.unused(self, who: Int) -> Int { @members[who].allowance - @used(who) }

// How far their limit would have to rise for them to inherit this many more bytes.
pub fn Model.over_limit(self, who: Int, bytes: Int) -> Int {
  limit = @members[who].limit else return 0
  max(@inherited(who) + bytes - limit, 0)
}

fn Model.earliest_with_room(self, photo: Photo) -> Int? {
  photo.savers.first_where(saver => {
    saver.willing
      and photo.holder != some(saver.who)
      and @unused(saver.who) >= photo.bytes
      and @over_limit(saver.who, photo.bytes) == 0
  })?.who
}

// Applies every rule to everything, after each step.
pub fn Model.settle(edit self) {
  today = @today
  @photos.retain(photo => photo.holder is not none or photo.deadline.0 > today)
  @photos.retain(photo => not photo.savers.is_empty())

  for at in List.filled_by(@photos.size, at => at).sorted_by(at => @photos[at].deadline) {
    if @photos[at].holder is not none { continue }
    @photos[at].holder = @earliest_with_room(@photos[at])
  }

  for at in 0..@albums.size {
    kept = @albums[at].photos.filter(id => @has_saved(@albums[at].owner, id))
    if @albums[at].chosen_cover is some(id) and not kept.has(id) { @albums[at].chosen_cover = none }
    @albums[at].photos = kept
  }
}

// ## Photos

// `new_id` is only asked if there's a new photo.
pub fn Model.upload(edit self, who: Int, bytes: Int, new_id: fn() -> Int) -> Int {
  if bytes > @unused(who) { return 409 }
  savers: List<Saver> = [Saver { who, willing: true, step: @step }]
  @photos.push(Photo { id: new_id(), bytes, uploader_id: @members[who].id, holder: who, savers })
  201
}

pub fn Model.save(edit self, who: Int, at: Int, willing: Bool) -> Int {
  if edit @photos[at].savers.first_where(saver => saver.who == who) is some(saver) {
    saver.willing = willing
    return 200
  }

  if not @photos[at].is_in_catalog { return 404 }
  @photos[at].savers.push(Saver { who, willing, step: @step })
  200
}

pub fn Model.unsave(edit self, who: Int, at: Int) -> Int {
  if @photos[at].holder == some(who) { return 409 }
  if not @photos[at].is_saved_by(who) { return 404 }
  @photos[at].savers.retain(saver => saver.who != who)
  204
}

pub fn Model.delete(edit self, who: Int, at: Int, others_keep: Bool) -> Int {
  if @photos[at].holder != some(who) { return 404 }
  if not others_keep and @has_inherited(who, @photos[at]) { return 409 }
  @give_up(who, at, others_keep)
  200
}

fn Model.give_up(edit self, who: Int, at: Int, others_keep: Bool) {
  deadline = (@today + 30, @step)
  edit photo = @photos[at]
  photo.savers.retain(saver => others_keep and saver.who != who)
  photo.holder = none
  photo.is_in_catalog = false
  photo.deadline = deadline
}

// What its holder would use if the photo had that size.
pub fn Model.used_if_resized(self, holder: Int, at: Int, bytes: Int) -> Int {
  @used(holder) - @photos[at].bytes + bytes
}

pub fn Model.correct_size(edit self, at: Int, bytes: Int) -> Int {
  if @photos[at].holder is some(who)
      and @used_if_resized(who, at, bytes) > @members[who].allowance {
    return 409
  }

  @photos[at].bytes = bytes
  200
}

// ## Accounts

pub fn Model.set_allowance(edit self, who: Int, allowance: Int) -> Int {
  if allowance < @used(who) { return 409 }
  @members[who].allowance = allowance
  200
}

// It's never refused. Returns how many photos it passed on.
pub fn Model.set_limit(edit self, who: Int, limit: Int?) -> Int {
  @members[who].limit = limit
  var handed_over = 0
  for willing in [false, true] {
    for at in reverse 0..@photos.size {
      photo = copy @photos[at]
      if not @has_inherited(who, photo) { continue }
      if photo.saver(who).willing != willing or @over_limit(who, 0) == 0 { continue }
      @photos[at].holder = @earliest_with_room(photo) else continue
      handed_over += 1
    }
  }

  handed_over
}

// It's never refused. Returns the ids of the photos that it gave up.
pub fn Model.close(edit self, who: Int, others_keep: Bool) -> List<Int> {
  var given_up = List<Int>()
  for at in 0..@photos.size {
    if @photos[at].holder != some(who) { continue }
    given_up.push(@photos[at].id)
    @give_up(who, at, others_keep or @has_inherited(who, @photos[at]))
  }

  for edit photo in @photos { photo.savers.retain(saver => saver.who != who) }
  @albums.retain(album => album.owner != who)
  given_up
}

// ## Albums

pub fn Model.delete_album(edit self, who: Int, at: Int) -> Int {
  if @albums[at].owner != who { return 404 }
  _ = @albums.remove(at)
  204
}

pub fn Model.place(edit self, who: Int, at: Int, photo_id: Int, position: Int?) -> Int {
  if @albums[at].owner != who or not @has_saved(who, photo_id) { return 404 }
  var photos = @albums[at].photos.filter(other => other != photo_id)
  index = (position else photos.size + 1) - 1
  if index > photos.size { return 409 }
  photos.insert(index, photo_id)
  @albums[at].photos = photos
  200
}

pub fn Model.set_cover(edit self, who: Int, at: Int, photo_id: Int) -> Int {
  edit album = @albums[at]
  if album.owner != who or not album.photos.has(photo_id) { return 404 }
  album.chosen_cover = photo_id
  200
}

pub fn Model.take_out(edit self, who: Int, at: Int, photo_id: Int) -> Int {
  edit album = @albums[at]
  if album.owner != who or not album.photos.has(photo_id) { return 404 }
  album.photos.retain(other => other != photo_id)
  204
}
