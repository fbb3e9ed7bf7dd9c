// Runs random requests on the server and on the model, and compares all that each member sees.
import keys { KeyChecks, Keys }
import random
import server/scenarios
import /src/scene { test_keys, with_server }
import ./requests { Trial }
import ./rules { Album }
import ./views

with scenarios
with Keys, KeyChecks = test_keys()

// The position may be left out, or be past the end.
fn draw_position(album: Album, photo_id: Int, edit rng: random.Rng) -> Int? {
  others = album.photos.count(other => other != photo_id)
  match rng.below(10) {
    0 => none
    1 => others + 2
    else => 1 + rng.below(others + 1)
  }
}

// It's usually the album's owner who asks, and about a photo that fits the request.
fn change_album(edit trial: Trial, stray_id: Int, edit rng: random.Rng) {
  if trial.model.albums.is_empty() { return }
  at = rng.below(trial.model.albums.size)
  album = copy trial.model.albums[at]
  who = if rng.below(8) > 0 { album.owner } else { rng.below(trial.people.size) }
  kind = rng.below(20)
  fitting = if kind < 12 {
    trial.model.photos.filter(photo => photo.is_saved_by(who)).map(photo => photo.id)
  } else {
    copy album.photos
  }

  id = if rng.below(6) > 0 { rng.choice(fitting) else stray_id } else { stray_id }
  match kind {
    0..=11 => trial.place(who, at, id, draw_position(album, id, edit rng))
    12..=16 => trial.set_cover(who, at, id)
    17 | 18 => trial.take_out(who, at, id)
    else => trial.delete_album(who, at)
  }
}

fn take_step(edit trial: Trial, edit rng: random.Rng) {
  (who, kind, others_keep) = (rng.below(trial.people.size), rng.below(42), rng.below(6) > 0)
  if kind < 5 or trial.model.photos.is_empty() { return trial.upload(who, 1 + rng.below(4)) }

  at = rng.below(trial.model.photos.size)
  photo = copy trial.model.photos[at]
  match kind {
    5..=17 => trial.save(who, at, willing: rng.below(3) > 0)
    18 => trial.unsave(who, at)
    19..=32 => change_album(edit trial, photo.id, edit rng)
    33 => if trial.model.albums.count(album => album.owner == who) < 3 { trial.add_album(who) }
    34..=36 => {
      // Someone else usually tries first, and can't.
      if photo.holder != some(who) { trial.delete(who, at, others_keep) }
      if photo.holder is some(holder) { trial.delete(holder, at, others_keep) }
    }
    37..=39 => trial.set_allowance(who, rng.below(12))
    40 => trial.close(who, others_keep)
    else => trial.pass_days(16)
  }
}

fn compare_some_pages(trial: Trial, edit rng: random.Rng) {
  members = trial.people.size
  (who, limit, uploader) = (rng.below(members), 1 + rng.below(3), rng.below(members))
  views.compare_pages(trial.model, who, trial.people[who], limit, uploader)
}

test "the server agrees with a plain model" {
  set_time_limit(5m)
  var rng = random.new(each(0..8))
  with_server(() => {
    var trial = Trial([3, 5, 7, 9])
    for who in 0..trial.people.size { trial.add_album(who) }
    for step in 0..200 {
      trial.model.step = step
      take_step(edit trial, edit rng)
      trial.model.settle()
      for who, person in trial.people { views.compare_holdings(trial.model, who, person) }
      if step % 2 == 0 { compare_some_pages(trial, edit rng) }
    }
  })
}

// Someone uploads a photo, most of the others save it in some order, and it's given up.
fn bequeath(edit trial: Trial, edit rng: random.Rng) {
  var line = List.filled_by(trial.people.size, who => who)
  rng.shuffle(edit line)
  at = trial.model.photos.size
  trial.upload(line[0], 1 + rng.below(4))
  if trial.model.photos.size == at { return }
  for who in line[1..] {
    if rng.below(5) > 0 { trial.save(who, at, willing: rng.below(5) > 0) }
  }

  trial.delete(line[0], at, others_keep: true)
}

// The steps above seldom leave anyone with much that's inherited, so this adds more of that.
test "the server agrees with the model when members limit what they inherit" {
  set_time_limit(5m)
  var rng = random.new(each(0..6))
  with_server(() => {
    var trial = Trial([15, 25, 35, 45]), passed_on = 0
    for who in 0..trial.people.size { trial.add_album(who) }
    for step in 0..120 {
      trial.model.step = step
      match rng.below(3) {
        0 => bequeath(edit trial, edit rng)
        1 => {
          who = rng.below(trial.people.size)
          limit: Int? = if rng.below(2) > 0 {
            rng.below(trial.model.inherited(who) + 5)
          } else {
            none
          }

          (saves, at_risk) = views.saves_and_risks(trial.model, trial.people)
          passed_on += trial.set_limit(who, limit)

          // The harms, which don't go by the model's answers.
          (saves_after, at_risk_after) = views.saves_and_risks(trial.model, trial.people)
          expect saves_after == saves and at_risk.has_all(at_risk_after)
        }
        else => take_step(edit trial, edit rng)
      }

      trial.model.settle()
      for who, person in trial.people { views.compare_holdings(trial.model, who, person) }
    }

    expect passed_on >= 5  // Or else these steps would test little.
  })
}

// Returns whether it was accepted. Half the time it picks a photo in grace, if there is one.
fn correct_size(edit trial: Trial, edit rng: random.Rng) -> Bool {
  photos = copy trial.model.photos
  any_photo = rng.below(photos.size)
  in_grace = List.filled_by(photos.size, at => at).filter(at => photos[at].holder is none)
  at = if rng.below(2) > 0 { rng.choice(in_grace) else any_photo } else { any_photo }
  largest = if rng.below(2) > 0 { photos[at].bytes.ceil_div(2) } else { 14 }
  trial.correct_size(at, 1 + rng.below(largest))
}

test "the server agrees with the model when the operator corrects sizes" {
  set_time_limit(5m)
  var rng = random.new(each(0..4))
  with_server(() => {
    var trial = Trial([6, 8, 10, 12]), refused = 0, rescued = 0
    for who in 0..trial.people.size {
      trial.add_album(who)
      _ = trial.set_limit(who, 2)  // So that photos often wait in grace.
    }

    for step in 0..120 {
      trial.model.step = step
      match rng.below(10) {
        0..=2 => bequeath(edit trial, edit rng)
        3 | 4 => {
          who = rng.below(trial.people.size)
          _ = trial.set_limit(who, trial.model.inherited(who) + 1)
        }
        5..=8 if not trial.model.photos.is_empty() => {
          (saves, at_risk) = views.saves_and_risks(trial.model, trial.people)
          if not correct_size(edit trial, edit rng) { refused += 1 }

          // The harms, which don't go by the model's answers.
          (saves_after, at_risk_after) = views.saves_and_risks(trial.model, trial.people)
          expect saves_after == saves and at_risk.has_all(at_risk_after)
          for person in trial.people { views.expect_charges_add_up(person) }
          rescued += at_risk.size - at_risk_after.size
        }
        else => take_step(edit trial, edit rng)
      }

      trial.model.settle()
      for who, person in trial.people { views.compare_holdings(trial.model, who, person) }
      if step % 10 == 0 { compare_some_pages(trial, edit rng) }
    }

    expect refused >= 2 and rescued >= 2  // Or else these steps would test little.
  })
}
