// Reads what members see from the server, and compares it with the model.
import json { Json }
import server/scenarios { Reply }
import /src/scene { Person }
import ./rules { Model }

data Page<T> { items: List<T>, next: Text? }

Page<T: Json> is Json

// All of a list's items, read `limit` at a time. `path` ends with ? or &.
fn read_list<T: Json + Owned + Copy>(person: Person, path: Str, limit: Int) -> List<T> {
  var items = List<T>(), after = ""
  loop {
    page = json.decode<Page<T>>(person.client.get("{path}limit={limit}&after={after}").body)
    expect page.items.size <= limit
    items.extend(page.items)
    after = page.next else return items
    expect page.items.size == limit
  }
}

data Saved is Json { id: Int, bytes: Int, willing: Bool, status: Text, inherited: Bool }
data AtRisk is Json { id: Int, bytes: Int, willing: Bool, bytes_short: Int, bytes_over_limit: Int }
data Shared is Json { id: Int, bytes: Int, uploader_id: Int }
data Summary is Json { id: Int, cover_photo_id: Int? }

fn compare_saves(model: Model, who: Int, person: Person, limit: Int) {
  saved = model.photos.filter(photo => photo.is_saved_by(who))
  expect read_list<Saved>(person, "/saved?", limit)
    == saved.sorted_by(photo => -photo.saver(who).step).map(photo => {
      status: Text = match photo.holder {
        none => "at_risk"
        some(holder) => if holder == who { "charged_to_you" } else { "charged_to_another" }
      }

      (willing, inherited) = (photo.saver(who).willing, model.has_inherited(who, photo))
      Saved { id: photo.id, bytes: photo.bytes, willing, status, inherited }
    })

  at_risk = saved.filter(photo => photo.holder is none).sorted_by(photo => photo.deadline)
  expect read_list<AtRisk>(person, "/saved/at-risk?", limit) == at_risk.map(photo => AtRisk {
    id: photo.id,
    bytes: photo.bytes,
    willing: photo.saver(who).willing,
    bytes_short: max(photo.bytes - model.unused(who), model.over_limit(who, photo.bytes)),
    bytes_over_limit: model.over_limit(who, photo.bytes),
  })
}

pub fn compare_account(model: Model, who: Int, account: Reply) {
  expect account.int_at("used_bytes") == model.used(who)
  expect account.int_at("inherited_bytes") == model.inherited(who)
  expect account.json_at("inherit_limit_bytes").to_int() == model.members[who].limit
}

pub fn compare_holdings(model: Model, who: Int, person: Person) {
  compare_account(model, who, person.client.get("/me"))
  compare_saves(model, who, person, limit: 100)
  for album in model.albums.filter(album => album.owner == who) {
    expect person.album(album.id) == (album.photos, album.cover())
  }
}

// Reads every list in pages of `limit`, and the catalog for `uploader` too.
pub fn compare_pages(model: Model, who: Int, person: Person, limit: Int, uploader: Int) {
  compare_saves(model, who, person, limit)
  expect read_list<Summary>(person, "/albums?", limit)
    == model.albums
      .filter(album => album.owner == who)
      .map(album => Summary { id: album.id, cover_photo_id: album.cover() })

  catalog = model.photos.reversed().filter(photo => photo.is_in_catalog).map(photo => {
    holder = photo.holder else panic("its uploader holds a photo that's in the catalog")
    Shared { id: photo.id, bytes: photo.bytes, uploader_id: model.members[holder].id }
  })

  expect read_list<Shared>(person, "/photos?", limit) == catalog
  uploader_id = model.members[uploader].id
  expect read_list<Shared>(person, "/photos?uploader_id={uploader_id}&", limit)
    == catalog.filter(photo => photo.uploader_id == uploader_id)
}

// ## Harms
// These don't go by the model's answers.

// `saves` has the ids in each member's saves, and in each album and its cover.
pub data SavesAndRisks { saves: List<List<Int>>, at_risk: Set<Int> }

pub fn saves_and_risks(model: Model, people: [Person]) -> SavesAndRisks {
  var saves = List<List<Int>>(), at_risk = Set<Int>()
  for person in people {
    saved = read_list<Saved>(person, "/saved?", 100)
    saves.push(saved.map(photo => photo.id))
    at_risk.extend(saved.filter(photo => photo.status == "at_risk").map(photo => photo.id))
  }

  for album in model.albums {
    (photos, cover) = people[album.owner].album(album.id)
    saves.push(photos)
    if cover is some(id) { saves.push([id]) }
  }

  SavesAndRisks { saves, at_risk }
}

// A change of a limit or a size mustn't alter anyone's saves or albums, put a photo at risk or
// leave a charge wrong. Returns how many photos it rescued.
pub fn expect_no_harm_since(before: SavesAndRisks, model: Model, people: [Person]) -> Int {
  after = saves_and_risks(model, people)
  expect after.saves == before.saves and before.at_risk.has_all(after.at_risk)
  for person in people { expect_charges_add_up(person) }
  before.at_risk.size - after.at_risk.size
}

fn expect_charges_add_up(person: Person) {
  held = read_list<Saved>(person, "/saved?", 100).filter(photo => photo.status == "charged_to_you")
  account = person.client.get("/me")
  expect held.sum(photo => photo.bytes) == account.int_at("used_bytes")
  expect held.filter(photo => photo.inherited).sum(photo => photo.bytes)
    == account.int_at("inherited_bytes")
  expect account.int_at("used_bytes") <= account.int_at("allowance_bytes")
}
