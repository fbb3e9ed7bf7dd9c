// Requests that touch the same rows at the same time. The simulator only has time for 14 to 20
// orders of each race, so each is also run with one request starting at every point in the other.
import keys { KeyChecks, Keys }
import tasks
import time
import server/scenarios { Reply, checkpoint, move_clock, set_peer, wait, wait_for }
import server/test_db
import ./scene { Person, join, set_size, test_keys, with_server }

with scenarios
with Keys, KeyChecks = test_keys()

// With `staggered`, the second request starts that long after the first, or if it's negative
// before.
type Start = simulated | staggered(Duration)

// While a race is staggered, each exchange with the database takes this long. A request has a dozen
// or so.
const exchange = 10ms

fn race<A, B>(start: Start, first: concurrent fn() -> A, second: concurrent fn() -> B) -> (A, B) {
  :staggered(lag) = start else return simulate(only: [], () => tasks.all(first, second))

  set_peer("sql", :slow(exchange))
  replies = tasks.all(
    () => {
      wait(max(-lag, 0s))
      first()
    },
    () => {
      wait(max(lag, 0s))
      second()
    },
  )
  set_peer("sql", :ok)
  replies
}

// `round` sets a race up, runs it and checks the result. It returns whether the first request won,
// and the staggered starts have to reach far enough each way for both to win.
fn try_each_start(round: fn(Start) -> Bool) {
  is_simulated = each(true, false)
  with_server(() => {
    if is_simulated {
      _ = round(:simulated)
      return
    }

    var winners = Set<Bool>()
    for step in -30..=30 { winners.add(round(:staggered(exchange * step / 2))) }
    expect winners.size == 2
  })
}

test "two holders who leave at once, and an upload, can't all have the same room" {
  set_time_limit(5m)
  try_each_start(start => {
    (ann, bo, heir) = (join("ann"), join("bo"), join("heir", 5))
    for holder in [ann, bo] { heir.save(holder.upload(5), willing: true) }

    ((hers, his), upload) = race(
      start,
      () => tasks.all(() => ann.close("keep"), () => bo.close("keep")),
      () => heir.try_upload(5),
    )

    handed_over = hers.int_at("handed_over") + his.int_at("handed_over")
    expect (handed_over, upload.status()) is (1, 409) | (0, 201)
    expect heir.used() == 5
    expect heir.count_at_risk() == 2 - handed_over
    handed_over == 1
  })
}

test "a photo isn't left at risk if its saver gains room just as its holder leaves" {
  set_time_limit(5m)
  try_each_start(start => {
    (ann, bo) = (join("ann"), join("bo", 0))
    photo = ann.upload(5)
    bo.save(photo, willing: true)

    (deleted, raised) = race(start, () => ann.delete(photo, "keep"), () => bo.set_allowance(5))
    expect (deleted.status(), raised.status()) == (200, 200)
    expect bo.status_of(photo) == "charged_to_you"
    deleted.int_at("in_grace") == 1
  })
}

test "a photo reaches the saver who stays if its holder and first saver leave at once" {
  set_time_limit(5m)
  his_choice = each("keep", "withdraw")
  try_each_start(start => {
    (ann, bo, cy) = (join("ann"), join("bo"), join("cy"))
    photo = ann.upload(5)
    for saver in [bo, cy] { saver.save(photo, willing: true) }

    (hers, his) = race(start, () => ann.close("keep"), () => bo.close(his_choice))
    expect (hers.status(), his.status()) == (200, 200) and cy.used() == 5
    his.int_at("handed_over") == 1
  })
}

test "a saver can't withdraw a photo just as it passes to them" {
  set_time_limit(5m)
  try_each_start(start => {
    (ann, bo, cy) = (join("ann"), join("bo"), join("cy"))
    photo = ann.upload(5)
    for saver in [bo, cy] { saver.save(photo, willing: true) }

    (hers, his) = race(start, () => ann.delete(photo, "keep"), () => bo.delete(photo, "withdraw"))
    expect (hers.int_at("handed_over"), his.status()) is (1, 404 | 409)
    expect bo.used() == 5 and cy.status_of(photo) == "charged_to_another"
    his.status() == 409
  })
}

test "a saver who gains room just as an heir leaves with withdraw gets only what was inherited" {
  set_time_limit(5m)
  try_each_start(start => {
    (ann, bo, cy) = (join("ann"), join("bo"), join("cy", 0))
    (own, inherited) = (bo.upload(5), ann.upload(5))
    bo.save(inherited, willing: true)
    for photo in [own, inherited] { cy.save(photo, willing: true) }
    _ = ann.delete(inherited, "keep")

    (closed, raised) = race(start, () => bo.close("withdraw"), () => cy.set_allowance(5))
    expect (closed.int_at("removed"), raised.status()) == (1, 200)
    expect cy.status_of(inherited) == "charged_to_you" and cy.status_of(own) == "gone"
    closed.int_at("in_grace") == 1
  })
}

test "a saver who sets a limit just as a photo comes to them doesn't end up over it" {
  set_time_limit(5m)
  try_each_start(start => {
    (ann, bo, cy) = (join("ann"), join("bo"), join("cy"))
    photo = ann.upload(5)
    for saver in [bo, cy] { saver.save(photo, willing: true) }

    (deleted, limited) = race(start, () => ann.delete(photo, "keep"), () => bo.set_limit(4))
    expect (deleted.int_at("handed_over"), limited.int_at("inherited_bytes")) == (1, 0)
    expect bo.used() == 0 and cy.inherited() == 5
    limited.int_at("handed_over") == 1
  })
}

test "a photo isn't left at risk if its saver removes their limit just as its holder leaves" {
  set_time_limit(5m)
  try_each_start(start => {
    (ann, bo) = (join("ann"), join("bo"))
    photo = ann.upload(5)
    bo.save(photo, willing: true)
    _ = bo.set_limit(0)

    (deleted, removed) = race(start, () => ann.delete(photo, "keep"), () => bo.remove_limit())
    expect (deleted.status(), removed.status()) == (200, 200) and bo.inherited() == 5
    deleted.int_at("in_grace") == 1
  })
}

test "two members who lower their limits at once can't both have the same saver's room" {
  set_time_limit(5m)
  try_each_start(start => {
    (ann, bo, cy, dee) = (join("ann"), join("bo"), join("cy"), join("dee"))
    _ = dee.set_limit(5)
    for heir in [bo, cy] {
      photo = ann.upload(5)
      for saver in [heir, dee] { saver.save(photo, willing: true) }
    }

    _ = ann.close("keep")
    (his, hers) = race(start, () => bo.set_limit(0), () => cy.set_limit(0))
    expect (his.int_at("handed_over"), hers.int_at("handed_over"), bo.used(), cy.used()) is (
      1,
      0,
      0,
      5,
    ) | (0, 1, 5, 0)
    expect dee.inherited() == 5
    his.int_at("handed_over") == 1
  })
}

test "a photo stays, or passes in time, if a limit is lowered just as the next saver leaves" {
  set_time_limit(5m)
  try_each_start(start => {
    (ann, bo, cy) = (join("ann"), join("bo"), join("cy"))
    photo = ann.upload(5)
    for saver in [bo, cy] { saver.save(photo, willing: true) }
    _ = ann.close("keep")

    // If Cy is given it first, it's her leaving that puts it at risk.
    (limited, closed) = race(start, () => bo.set_limit(0), () => cy.close("keep"))
    is_passed_on = limited.int_at("handed_over") == 1
    expect (closed.int_at("in_grace"), bo.status_of(photo))
      == if is_passed_on { (1, "at_risk") } else { (0, "charged_to_you") }
    is_passed_on
  })
}

test "a larger size and an upload can't both have the same room" {
  set_time_limit(5m)
  try_each_start(start => {
    ann = join("ann", 10)
    photo = ann.upload(5)

    (corrected, upload) = race(start, () => set_size(photo, 10), () => ann.try_upload(4))
    expect (corrected.status(), upload.status(), ann.used()) is (200, 409, 10) | (409, 201, 9)
    corrected.status() == 200
  })
}

test "a photo isn't left at risk if it comes to fit its saver just as its holder leaves" {
  set_time_limit(5m)
  try_each_start(start => {
    (ann, bo) = (join("ann"), join("bo", 4))
    photo = ann.upload(5)
    bo.save(photo, willing: true)

    (deleted, corrected) = race(start, () => ann.delete(photo, "keep"), () => set_size(photo, 4))
    expect (deleted.status(), corrected.status()) == (200, 200)
    expect ann.used() == 0 and bo.used() == 4 and bo.inherited() == 4
    deleted.int_at("in_grace") == 1
  })
}

test "a photo that grows just as it's handed over doesn't take its saver past their allowance" {
  set_time_limit(5m)
  try_each_start(start => {
    (ann, bo) = (join("ann"), join("bo", 5))
    photo = ann.upload(5)
    bo.save(photo, willing: true)

    (deleted, corrected) = race(start, () => ann.delete(photo, "keep"), () => set_size(photo, 6))
    expect (deleted.int_at("handed_over"), corrected.status(), bo.used()) is (1, 409, 5)
      | (0, 200, 0)
    expect ann.used() == 0
    corrected.status() == 409
  })
}

test "a photo that's given two sizes at once is charged at the one that it ends up with" {
  set_time_limit(5m)
  try_each_start(start => {
    (ann, bo) = (join("ann"), join("bo"))
    photo = ann.upload(5)
    bo.save(photo, willing: true)
    _ = ann.delete(photo, "keep")

    (smaller, larger) = race(start, () => set_size(photo, 2), () => set_size(photo, 9))
    expect (smaller.int_at("bytes"), larger.int_at("bytes")) == (2, 9)
    bytes = bo.client.get("/saved/{photo}").int_at("bytes")
    expect (bytes, bo.used(), bo.inherited()) is (2, 2, 2) | (9, 9, 9)
    bytes == 9
  })
}

test "a photo that's withdrawn while it's being put in an album isn't left there" {
  set_time_limit(5m)
  try_each_start(start => {
    (ann, bo) = (join("ann"), join("bo"))
    (photo, album) = (ann.upload(5), bo.add_album([]))
    bo.save(photo, willing: true)

    (deleted, placed) =
      race(start, () => ann.delete(photo, "withdraw"), () => bo.place(album, photo))
    expect (deleted.status(), placed.status()) is (200, 200 | 404)
    expect bo.album(album) == ([], none)
    placed.status() == 404
  })
}

fn is_stored(photo: Int) -> Bool { test_db.rows("select id from photo").has([some("{photo}")]) }

test "a photo's last saver either drops it or inherits it, if its holder leaves just then" {
  set_time_limit(5m)
  try_each_start(start => {
    (ann, bo) = (join("ann"), join("bo"))
    photo = ann.upload(5)
    bo.save(photo, willing: true)

    (deleted, dropped) = race(start, () => ann.delete(photo, "keep"), () => bo.unsave(photo))
    is_inherited = dropped.status() == 409
    if is_inherited {
      expect deleted.int_at("handed_over") == 1 and bo.status_of(photo) == "charged_to_you"
    } else {
      expect dropped.status() == 204 and deleted.int_at("removed") == 1
    }

    expect is_stored(photo) == is_inherited and ann.used() == 0
    expect bo.used() == if is_inherited { 5 } else { 0 }
    is_inherited
  })
}

test "a photo doesn't linger in grace if its last saver drops it just as its holder leaves" {
  set_time_limit(5m)
  try_each_start(start => {
    (ann, bo) = (join("ann"), join("bo"))
    photo = ann.upload(5)
    bo.save(photo, willing: false)

    (deleted, dropped) = race(start, () => ann.delete(photo, "keep"), () => bo.unsave(photo))
    expect (deleted.status(), dropped.status()) == (200, 204) and not is_stored(photo)
    deleted.int_at("in_grace") == 1
  })
}

test "a photo doesn't linger in grace if its last two savers drop it at once" {
  set_time_limit(5m)
  try_each_start(start => {
    (ann, bo, cy) = (join("ann"), join("bo"), join("cy"))
    photo = ann.upload(5)
    for saver in [bo, cy] { saver.save(photo, willing: false) }
    _ = ann.delete(photo, "keep")

    ((his, his_end), (hers, her_end)) =
      race(start, () => (bo.unsave(photo), date()), () => (cy.unsave(photo), date()))
    expect (his.status(), hers.status()) == (204, 204) and not is_stored(photo)
    his_end < her_end
  })
}

test "two savers who become willing at once aren't both charged for a photo in grace" {
  set_time_limit(5m)
  try_each_start(start => {
    (ann, bo, cy) = (join("ann"), join("bo"), join("cy"))
    photo = ann.upload(5)
    for saver in [bo, cy] { saver.save(photo, willing: false) }
    _ = ann.delete(photo, "keep")

    (his, hers) =
      race(start, () => bo.try_save(photo, willing: true), () => cy.try_save(photo, willing: true))
    expect (his.text_at("status"), hers.text_at("status"), bo.used(), cy.used()) is (
      "charged_to_you",
      "charged_to_another",
      5,
      0,
    ) | ("charged_to_another", "charged_to_you", 0, 5)
    bo.used() == 5
  })
}

test "a save that's accepted just as the holder leaves keeps the photo" {
  set_time_limit(5m)
  try_each_start(start => {
    (ann, bo) = (join("ann"), join("bo"))
    photo = ann.upload(5)

    (deleted, saved) =
      race(start, () => ann.delete(photo, "keep"), () => bo.try_save(photo, willing: true))
    expect (deleted.int_at("handed_over"), saved.status()) is (1, 200) | (0, 404)
    expect bo.status_of(photo) == if saved.status() == 200 { "charged_to_you" } else { "gone" }
    saved.status() == 404
  })
}

test "a photo that's withdrawn while it's being saved isn't left among the saved" {
  set_time_limit(5m)
  try_each_start(start => {
    (ann, bo) = (join("ann"), join("bo"))
    photo = ann.upload(5)

    (deleted, saved) =
      race(start, () => ann.delete(photo, "withdraw"), () => bo.try_save(photo, willing: true))
    expect_not_left_saved(bo, photo, deleted, saved)
    saved.status() == 404
  })
}

// A save's reply is read after its commit. No start above fits a withdrawal between the two, so
// here the database is slow until that commit, and then fast.
test "a save gets already_done if its photo is withdrawn before its reply is read" {
  with_server(() => {
    (ann, bo) = (join("ann"), join("bo"))
    photo = ann.upload(5)

    set_peer("sql", :slow(2s))
    (deleted, saved) = tasks.all(
      () => {
        wait_for(1m, () => test_db.rows("select id from save").size == 2)
        set_peer("sql", :ok)
        ann.delete(photo, "withdraw")
      },
      () => bo.try_save(photo, willing: true),
    )

    expect saved.status() == 409
    expect_not_left_saved(bo, photo, deleted, saved)
  })
}

fn expect_not_left_saved(saver: Person, photo: Int, deleted: Reply, saved: Reply) {
  expect (deleted.int_at("removed"), saved.status()) is (1, 200 | 404 | 409)
  if saved.status() == 409 { expect saved.text_at("code") == "already_done" }
  expect saver.status_of(photo) == "gone" and saver.used() == 0
}

// The job that removes photos looks twice a second, so here the database is slow enough that a
// rescue which begins in time can still be under way when the job comes.
test "a rescue that meets the end of the grace period keeps the photo or loses it, and says which" {
  set_time_limit(5m)
  with_server(() => {
    var outcomes = Set<Bool>()
    for step in -4..=40 {
      (ann, bo) = (join("ann"), join("bo", 0))
      photo = ann.upload(5)
      bo.save(photo, willing: true)
      album = bo.add_album([photo])
      _ = ann.delete(photo, "keep")

      deadline = slow_down_near_deadline(bo, photo, 30ms * step)
      (began, raised, ended) = (date(), bo.set_allowance(5), date())
      set_peer("sql", :ok)
      wait(3s)

      is_rescued = raised.int_at("used_bytes") == 5
      if ended < deadline { expect is_rescued }
      if began >= deadline { expect not is_rescued }
      expect is_stored(photo) == is_rescued and bo.used() == raised.int_at("used_bytes")
      expect bo.status_of(photo) == if is_rescued { "charged_to_you" } else { "gone" }
      expect bo.album(album).0.has(photo) == is_rescued
      if began < deadline <= ended { outcomes.add(is_rescued) }
    }

    expect outcomes.size == 2
  })
}

test "a photo that's put in an album as its grace period ends is added or not found" {
  set_time_limit(5m)
  with_server(() => {
    var statuses = Set<Int>()
    for step in -4..=40 {
      (ann, bo) = (join("ann"), join("bo"))
      (photo, album) = (ann.upload(5), bo.add_album([]))
      bo.save(photo, willing: false)
      _ = ann.delete(photo, "keep")

      _ = slow_down_near_deadline(bo, photo, 30ms * step)
      statuses.add(bo.place(album, photo).status())
      set_peer("sql", :ok)
      wait(3s)
      expect bo.album(album) == ([], none) and not is_stored(photo)
    }

    expect statuses == Set.of([200, 404])
  })
}

// Moves the clock to `ahead` of the end of the photo's grace period, and returns when that ends.
fn slow_down_near_deadline(saver: Person, photo: Int, ahead: Duration) -> Moment {
  deadline = time.parse(saver.client.get("/saved/{photo}").text_at("grace_ends_at"))
    else panic("it is in grace")
  move_clock(deadline - date() - ahead)
  set_peer("sql", :slow(150ms))
  deadline
}

fn date() -> Moment { Moment.from_ms(checkpoint().at) }
