// Draws requests at random, and makes them.
import random { Rng }
import ./requests { Trial }
import ./rules { Album }

// Each choice is as likely as its weight.
pub fn draw<T: Copy + Owned>(edit rng: Rng, weighted: [(T, Int)]) -> T {
  tickets = weighted.flat_map(((choice, weight)) => List.filled(weight, choice))
  if tickets.size == 1 { return tickets[0] }
  tickets[rng.below(tickets.size)]
}

type Request =
  | upload
  | save
  | unsave
  | change_album
  | add_album
  | delete
  | set_allowance
  | close
  | wait

const request_weights: List<(Request, Int)> = [
  (:upload, 5),
  (:save, 13),
  (:unsave, 1),
  (:change_album, 14),
  (:add_album, 1),
  (:delete, 3),
  (:set_allowance, 3),
  (:close, 1),
  (:wait, 1),
]

// Any request but a change of a limit or a size.
pub fn everyday_request(edit trial: Trial, edit rng: Rng) {
  who = rng.below(trial.people.size)
  (request, others_keep) = (draw(edit rng, request_weights), rng.below(6) > 0)
  if request is :upload or trial.model.photos.is_empty() {
    return upload(edit trial, who, edit rng)
  }

  at = rng.below(trial.model.photos.size)
  photo = copy trial.model.photos[at]
  match request {
    :upload => panic("it's made above, since it needs no photo")
    :save => trial.save(who, at, willing: rng.below(3) > 0)
    :unsave => trial.unsave(who, at)
    :change_album => change_album(edit trial, photo.id, edit rng)
    :add_album => if trial.model.albums.count(album => album.owner == who) < 3 {
      trial.add_album(who)
    }
    :delete => {
      // Someone else usually tries first, and can't.
      if photo.holder != some(who) { trial.delete(who, at, others_keep) }
      if photo.holder is some(holder) { trial.delete(holder, at, others_keep) }
    }
    :set_allowance => trial.set_allowance(who, rng.below(12))
    :close => trial.close(who, others_keep)
    :wait => trial.pass_days(16)  // Two of these outlast a grace period.
  }
}

fn upload(edit trial: Trial, who: Int, edit rng: Rng) { trial.upload(who, 1 + rng.below(4)) }

type AlbumChange = place | set_cover | take_out | delete

const album_change_weights: List<(AlbumChange, Int)> = [
  (:place, 12),
  (:set_cover, 5),
  (:take_out, 2),
  (:delete, 1),
]

// It's usually the album's owner who asks, and about a photo that fits the request.
fn change_album(edit trial: Trial, stray_id: Int, edit rng: Rng) {
  if trial.model.albums.is_empty() { return }
  at = rng.below(trial.model.albums.size)
  album = copy trial.model.albums[at]
  who = if rng.below(8) > 0 { album.owner } else { rng.below(trial.people.size) }
  change = draw(edit rng, album_change_weights)
  fitting = if change is :place {
    trial.model.photos.filter(photo => photo.is_saved_by(who)).map(photo => photo.id)
  } else {
    copy album.photos
  }

  id = if rng.below(6) > 0 { rng.choice(fitting) else stray_id } else { stray_id }
  match change {
    :place => trial.place(who, at, id, position_in(album, id, edit rng))
    :set_cover => trial.set_cover(who, at, id)
    :take_out => trial.take_out(who, at, id)
    :delete => trial.delete_album(who, at)
  }
}

type Position = left_out | past_the_end | valid

const position_weights: List<(Position, Int)> = [(:left_out, 1), (:past_the_end, 1), (:valid, 8)]

fn position_in(album: Album, photo_id: Int, edit rng: Rng) -> Int? {
  others = album.photos.count(other => other != photo_id)
  match draw(edit rng, position_weights) {
    :left_out => none
    :past_the_end => others + 2
    :valid => 1 + rng.below(others + 1)
  }
}

// Someone uploads a photo, most of the others save it in some order, and it's given up.
pub fn bequeath(edit trial: Trial, edit rng: Rng) {
  var line = List.filled_by(trial.people.size, who => who)
  rng.shuffle(edit line)
  at = trial.model.photos.size
  upload(edit trial, line[0], edit rng)
  if trial.model.photos.size == at { return }
  for who in line[1..] {
    if rng.below(5) > 0 { trial.save(who, at, willing: rng.below(5) > 0) }
  }

  trial.delete(line[0], at, others_keep: true)
}

// Half the time it removes the limit. Returns how many photos it passed on.
pub fn change_limit(edit trial: Trial, edit rng: Rng) -> Int {
  who = rng.below(trial.people.size)
  limit: Int? = if rng.below(2) > 0 { rng.below(trial.model.inherited(who) + 5) } else { none }
  trial.set_limit(who, limit)
}

// Leaves someone room to inherit one byte, so that a photo which shrinks may come to fit.
pub fn tighten_limit(edit trial: Trial, edit rng: Rng) {
  who = rng.below(trial.people.size)
  _ = trial.set_limit(who, trial.model.inherited(who) + 1)
}

// Half the time it picks a photo in grace, if there is one. Returns whether the size was accepted.
pub fn correct_size(edit trial: Trial, edit rng: Rng) -> Bool {
  photos = copy trial.model.photos
  any_photo = rng.below(photos.size)
  in_grace = List.filled_by(photos.size, at => at).filter(at => photos[at].holder is none)
  at = if rng.below(2) > 0 { rng.choice(in_grace) else any_photo } else { any_photo }
  largest = if rng.below(2) > 0 { photos[at].bytes.ceil_div(2) } else { 14 }
  trial.correct_size(at, 1 + rng.below(largest))
}
