// Requests that touch the same rows at the same time. The simulator only has time for about a dozen
// orders of each race, so each is also run with one request starting at every point in the other.
import keys { KeyChecks, Keys }
import tasks
import server/scenarios { set_peer, wait }
import ./scene { join, test_keys, with_server }

with scenarios
with Keys, KeyChecks = test_keys()

// With `staggered`, the second request starts that long after the first, or if it's negative
// before.
type Start = simulated | staggered(Duration)

// While a race is staggered, each exchange with the database takes this long. A request has a dozen
// or so.
const exchange = 10ms

fn race<A, B>(start: Start, first: concurrent fn() -> A, second: concurrent fn() -> B) -> (A, B) {
  :staggered(lag) = start else return simulate(only: [], () => tasks.all(first, second))

  set_peer("sql", :slow(exchange))
  replies = tasks.all(
    () => {
      wait(max(-lag, 0s))
      first()
    },
    () => {
      wait(max(lag, 0s))
      second()
    },
  )
  set_peer("sql", :ok)
  replies
}

// `round` sets a race up, runs it and checks the result. It returns whether the first request won,
// and the staggered starts have to reach far enough each way for both to win.
fn try_each_start(round: fn(Start) -> Bool) {
  is_simulated = each(true, false)
  with_server(() => {
    if is_simulated {
      _ = round(:simulated)
      return
    }

    var winners = Set<Bool>()
    for step in -30..=30 { winners.add(round(:staggered(exchange * step / 2))) }
    expect winners.size == 2
  })
}

test "two holders who leave at once, and an upload, can't all have the same room" {
  set_time_limit(5m)
  try_each_start(start => {
    (ann, bo, heir) = (join("ann"), join("bo"), join("heir", 5))
    for holder in [ann, bo] { heir.save(holder.upload(5), willing: true) }

    ((hers, his), upload) = race(
      start,
      () => tasks.all(() => ann.close("keep"), () => bo.close("keep")),
      () => heir.try_upload(5),
    )

    handed_over = hers.int_at("handed_over") + his.int_at("handed_over")
    expect (handed_over, upload.status()) is (1, 409) | (0, 201)
    expect heir.used() == 5
    expect heir.client.get("/saved/at-risk").int_at("items.size") == 2 - handed_over
    handed_over == 1
  })
}

test "a photo isn't left at risk if its saver gains room just as its holder leaves" {
  set_time_limit(5m)
  try_each_start(start => {
    (ann, bo) = (join("ann"), join("bo", 0))
    photo = ann.upload(5)
    bo.save(photo, willing: true)

    (deleted, raised) = race(start, () => ann.delete(photo, "keep"), () => bo.set_allowance(5))
    expect (deleted.status(), raised.status()) == (200, 200)
    expect bo.status_of(photo) == "charged_to_you"
    deleted.int_at("in_grace") == 1
  })
}

test "a photo reaches the saver who stays if its holder and first saver leave at once" {
  set_time_limit(5m)
  try_each_start(start => {
    (ann, bo, cy) = (join("ann"), join("bo"), join("cy"))
    photo = ann.upload(5)
    for saver in [bo, cy] { saver.save(photo, willing: true) }

    (hers, his) = race(start, () => ann.close("keep"), () => bo.close("keep"))
    expect (hers.status(), his.status()) == (200, 200) and cy.used() == 5
    his.int_at("handed_over") == 1
  })
}

test "a photo that's withdrawn while it's being put in an album isn't left there" {
  set_time_limit(5m)
  try_each_start(start => {
    (ann, bo) = (join("ann"), join("bo"))
    (photo, album) = (ann.upload(5), bo.add_album([]))
    bo.save(photo, willing: true)

    (deleted, placed) =
      race(start, () => ann.delete(photo, "withdraw"), () => bo.place(album, photo))
    expect (deleted.status(), placed.status()) is (200, 200 | 404)
    expect bo.album(album) == ([], none)
    placed.status() == 404
  })
}
