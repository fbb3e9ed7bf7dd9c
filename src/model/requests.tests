// Makes each request of the server and of the model, and compares their answers.
import json { Json }
import server/scenarios { Reply, day, move_clock }
import /src/scene { Person, join, set_size }
import ./rules { Album, Member, Model }
import ./views

// The model, and a client of the server for each of its members.
pub data Trial { model: Model, people: List<Person> }

pub fn Trial.new(allowances: [Int]) -> Trial {
  people = allowances.map(allowance => join("someone", allowance))
  members =
    List.filled_by(people.size, who => Member { id: people[who].id, allowance: allowances[who] })
  Trial { model: Model { members }, people }
}

pub fn Trial.pass_days(edit self, days: Int) {
  move_clock(day * days)
  @model.today += days
}

// ## Photos

pub fn Trial.upload(edit self, who: Int, bytes: Int) {
  reply = @people[who].try_upload(bytes)
  expect reply.status() == @model.upload(who, bytes, () => reply.int_at("id"))
}

pub fn Trial.save(edit self, who: Int, at: Int, willing: Bool) {
  reply = @people[who].try_save(@model.photos[at].id, willing)
  expect reply.status() == @model.save(who, at, willing)
}

pub fn Trial.unsave(edit self, who: Int, at: Int) {
  reply = @people[who].unsave(@model.photos[at].id)
  expect reply.status() == @model.unsave(who, at)
}

pub fn Trial.delete(edit self, who: Int, at: Int, others_keep: Bool) {
  id = @model.photos[at].id
  reply = @people[who].delete(id, choice(others_keep))
  expect reply.status() == @model.delete(who, at, others_keep)
  if reply.status() == 409 { expect reply.text_at("code") == "not_the_uploader" }
  if reply.status() == 200 { @compare_outcome([id], reply) }
}

fn choice(others_keep: Bool) -> Str {
  if others_keep { "keep" } else { "withdraw" }
}

data Outcome is Json { handed_over: Int, in_grace: Int, removed: Int }

// The reply to giving up these photos has to count what became of them.
fn Trial.compare_outcome(edit self, given_up: [Int], reply: Reply) {
  @model.settle()
  left = @model.photos.filter(photo => given_up.has(photo.id))
  expect reply.status() == 200
  expect json.decode<Outcome>(reply.body) == Outcome {
    handed_over: left.count(photo => photo.holder is not none),
    in_grace: left.count(photo => photo.holder is none),
    removed: given_up.size - left.size,
  }
}

// Returns whether the size was accepted.
pub fn Trial.correct_size(edit self, at: Int, bytes: Int) -> Bool {
  reply = set_size(@model.photos[at].id, bytes)
  expect reply.status() == @model.correct_size(at, bytes)
  if reply.status() == 200 { return true }

  who = @model.photos[at].holder else panic("a photo in grace may have any size")
  needed = @model.used_if_resized(who, at, bytes)
  expect reply.text_at("error")
    == "account {@people[who].id} would need an allowance of {needed} bytes"
  false
}

// ## Accounts

pub fn Trial.set_allowance(edit self, who: Int, allowance: Int) {
  reply = @people[who].set_allowance(allowance)
  expect reply.status() == @model.set_allowance(who, allowance)
}

// Returns how many photos it passed on.
pub fn Trial.set_limit(edit self, who: Int, limit: Int?) -> Int {
  person = @people[who]
  reply = if limit is some(bytes) { person.set_limit(bytes) } else { person.remove_limit() }
  handed_over = @model.set_limit(who, limit)
  @model.settle()
  expect reply.int_at("handed_over") == handed_over
  views.compare_account(@model, who, reply)
  handed_over
}

// Someone new takes the leaver's place, with the same allowance and an empty album.
pub fn Trial.close(edit self, who: Int, others_keep: Bool) {
  reply = @people[who].close(choice(others_keep))
  @compare_outcome(@model.close(who, others_keep), reply)

  allowance = @model.members[who].allowance
  @people[who] = join("someone", allowance)
  @model.members[who] = Member { id: @people[who].id, allowance }
  @add_album(who)
}

// ## Albums

pub fn Trial.add_album(edit self, who: Int) {
  @model.albums.push(Album { id: @people[who].add_album([]), owner: who })
}

pub fn Trial.delete_album(edit self, who: Int, at: Int) {
  reply = @people[who].delete_album(@model.albums[at].id)
  expect reply.status() == @model.delete_album(who, at)
}

pub fn Trial.place(edit self, who: Int, at: Int, photo_id: Int, position: Int?) {
  reply = @people[who].place(@model.albums[at].id, photo_id, position)
  expect reply.status() == @model.place(who, at, photo_id, position)
}

pub fn Trial.set_cover(edit self, who: Int, at: Int, photo_id: Int) {
  reply = @people[who].set_cover(@model.albums[at].id, photo_id)
  expect reply.status() == @model.set_cover(who, at, photo_id)
}

pub fn Trial.take_out(edit self, who: Int, at: Int, photo_id: Int) {
  reply = @people[who].take_out(@model.albums[at].id, photo_id)
  expect reply.status() == @model.take_out(who, at, photo_id)
}
