// Writes take turns, across all copies of the server, so what a handler has checked is still true
// when it commits. They wait for each other, and none has to be undone and tried again.
//
// - A member's writes come one at a time. Different members' may overlap, so each may only write
//   its member's own rows, and photos that it has locked with custody.lock_unheld.
// - Any other write runs alone, such as one that takes a photo from its holder or offers it around.
// - Adding an account and replacing a token check nothing first, so they take no turn. Nor does the
//   job that removes photos, which has each one locked.
//
// The callers in access.stet take a turn before anything is read, and it lasts until the commit.
// Transactions are read committed, since a serializable one wouldn't see what it had waited for.
import error
import sql
import tasks
import server/auth { Owner }
import server/db { Tx }
import server/http
import server/slots

const everyone: Sql = "hashtext(current_schema() || ' turns')"

// A read has the same callers as a write, but it needs no turn.
const is_writing: Sql = "current_setting('transaction_read_only') = 'off'"

// The member's own lock comes first, so that only one of their writes is in the way of the others.
pub fn go_beside_others(edit tx: Tx, member: Owner) {
  tx.lock(member)
  _ = tx.one<Bool>("select true from pg_advisory_xact_lock_shared({everyone}) where {is_writing}")
}

// Shows that no other write has a turn.
pub check Alone {}

// `member` is none for the operator.
pub fn go_alone(edit tx: Tx, member: Owner?) -> Alone {
  if member is some(owner) { tx.lock(owner) }
  _ = tx.one<Bool>("select true from pg_advisory_xact_lock({everyone}) where {is_writing}")
  Alone {}
}

// ## Waiting

// The server's time limit. It's twice a handover's, so that a write outlasts those ahead of it.
pub const write_time_limit = 10m

// A read waits for no write, so it has the library's usual limit.
const read_time_limit = 30s

// A write holds a connection while it waits for its turn. So only some are let in at once, and the
// rest wait here, which leaves connections for reads. Refusals come in the usual order.
pub data WriteQueue { connections: Int, max_body: Size }

pub WriteQueue is http.Order<Text> {
  fn answer(self, edit arrived: http.Arrived<Text>, steps: http.OrderSteps<Text>) -> http.Response {
    arrived.require_path()
    route = arrived.require_route()
    if not route.writes or arrived.caller() is none {
      return tasks.limit_waits(read_time_limit, () => arrived.run(steps, route))
    }

    // A client that's slow to send its body mustn't take up a place. `run` refuses a bad one.
    arrived.read_body(steps, @max_body) catch _ { return arrived.run(steps, route) }

    // Two of the connections are never used for transactions. A member's second place lets their
    // next write begin while the last one's reply is being read.
    places = max((@connections - 2) / 2, 1)
    slots.run_when_free(
      "writes",
      () => places,
      write_time_limit,
      max_per_tenant: 2,
      () => arrived.run(steps, route),
    ) else fail error.unavailable("a write ran out of time before its turn")
  }
}
