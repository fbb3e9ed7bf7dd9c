// A handover may take minutes. Whichever route began it, it has to succeed while others keep
// writing. Their writes may wait but mustn't fail, and their reads mustn't wait.
import keys { KeyChecks, Keys }
import tasks
import server/scenarios { Reply, checkpoint, set_peer, wait }
import ./scene { Person, join, operator, set_size, test_keys, with_server }

with scenarios
with Keys, KeyChecks = test_keys()

// Each exchange with the database takes this long, and a handover has one for each hundred
// photos. That makes it take about a minute, where another request takes seconds.
const exchange = 500ms
const photo_count = 10_000

// More than a copy of the server has connections.
const writer_count = 20

type Handover = close | close_as_heir | lower_limit

fn hand_over(holder: Person, how: Handover) -> Reply {
  match how {
    :close => holder.close("keep")
    :close_as_heir => holder.close("withdraw")
    :lower_limit => holder.set_limit(0)
  }
}

// Each route that writes.
type Write =
  | upload
  | save
  | unsave
  | delete_photo
  | correct_size
  | set_limit
  | remove_limit
  | set_allowance
  | add_album
  | place
  | set_cover
  | take_out
  | delete_album
  | add_account
  | replace_token
  | close

data Writer { person: Person, own: Int, saved: Int, album: Int }

fn new_writer(saved: Int) -> Writer {
  person = join("writer")
  own = person.upload(1)
  person.save(saved, willing: true)
  Writer { own, saved, album: person.add_album([own]), person }
}

fn Writer.send(self, write: Write) -> Reply {
  match write {
    :upload => @person.try_upload(1)
    :save => @person.try_save(@saved, willing: false)
    :unsave => @person.unsave(@saved)
    :delete_photo => @person.delete(@own, "keep")
    :correct_size => set_size(@own, 2)
    :set_limit => @person.set_limit(1)
    :remove_limit => @person.remove_limit()
    :set_allowance => @person.set_allowance(50)
    :add_album => @person.client.post("/albums", `{"title":"x"}`)
    :place => @person.place(@album, @saved, 1)
    :set_cover => @person.set_cover(@album, @own)
    :take_out => @person.take_out(@album, @own)
    :delete_album => @person.delete_album(@album)
    :add_account => operator().post("/accounts", `{"name":"x","allowance_bytes":1}`)
    :replace_token => operator().post("/accounts/{@person.id}/token", "")
    :close => @person.close("keep")
  }
}

fn timed<R>(f: fn() -> R) -> (R, Duration) {
  began = checkpoint().at
  (f(), Duration.from_ms(checkpoint().at - began))
}

test "a long handover succeeds while others write, fails none of them and holds up no read" {
  set_time_limit(5m)
  how = each(Handover.all)
  with_server(() => {
    (holder, heir) = (join("holder", photo_count), join("heir", 2 * photo_count))
    popular = join("bystander").upload(1)
    writers = List.filled_by(writer_count, _ => new_writer(popular))
    photos = holder.add_photos(photo_count, if how is :close { :uploaded } else { :inherited })
    heir.add_saves(photos, willing: true)

    set_peer("sql", :slow(exchange))
    _ = tasks.all(
      () => {
        (reply, took) = timed(() => hand_over(holder, how))
        expect reply.status() == 200 and reply.int_at("handed_over") == photo_count and took > 45s
      },
      () => while heir.inherited() == 0 { expect heir.try_upload(1).status() == 201 },
      () => loop {
        (inherited, took) = timed(() => heir.inherited())
        expect (inherited == 0 or inherited == photo_count) and took < 10s
        if inherited > 0 { break }
      },
      () => tasks.map_index(writer_count, at => {
        wait(10s)
        expect writers[at].send(Write.all[at % Write.all.size]).status() < 300
      }),
    )
  })
}

test "a close that runs out of time changes nothing, and a write that waited for it succeeds" {
  set_time_limit(5m)
  with_server(() => {
    (holder, heir) = (join("holder", photo_count), join("heir", 2 * photo_count))
    heir.add_saves(holder.add_photos(photo_count, :uploaded), willing: true)

    set_peer("sql", :slow(3s))
    ((closed, took), upload) = tasks.all(
      () => timed(() => holder.close("keep")),
      () => {
        wait(10s)
        heir.try_upload(1)
      },
    )

    set_peer("sql", :ok)
    expect (closed.status(), upload.status()) == (503, 201) and 5m <= took < 6m
    expect holder.used() == photo_count and heir.used() == 1
  })
}

test "clients that are slow to send their writes hold up nobody else's" {
  with_server(() => {
    (dawdlers, ann) = (List.filled_by(writer_count, _ => join("dawdler")), join("ann"))
    _ = tasks.all(
      () => tasks.map(dawdlers, dawdler => {
        expect dawdler.client.with_slow_body(20s).post("/albums", `{"title":"x"}`).status() == 201
      }),
      () => {
        wait(5s)
        (reply, took) = timed(() => ann.try_upload(1))
        expect reply.status() == 201 and took < 1s
      },
    )
  })
}
