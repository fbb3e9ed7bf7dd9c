// How long a request may take, and the queue that keeps waiting writes from holding up reads.
import error
import tasks
import server/http
import server/slots

// A write that runs alone may hand over thousands of photos, and all the others wait for it.
const alone_time_limit = 5m

// Any other write has to outlast one of those, with time to spare for those that are ahead of it.
pub const write_time_limit = alone_time_limit * 2

// A read waits for no write, so it has the library's usual limit.
const read_time_limit = 30s

// For each route whose caller runs alone.
pub const alone_options = http.Options { time_limit: alone_time_limit }

// A write holds a connection while it waits for its turn. So only some are let in at once, and the
// rest wait here, which leaves connections for reads. Refusals come in the usual order.
pub data WriteQueue { connections: Int, max_body: Size }

// How many writes are let in. Reads and writes are all transactions, and the pool keeps two
// connections back from those. Behind a handover, writes hold all that they may of the rest, so
// their share is lost to reads. Neither kind is known to need more, so each gets half.
fn WriteQueue.places(self) -> Int { max((@connections - 2) / 2, 1) }

pub WriteQueue is http.Order<Text> {
  fn answer(self, edit arrived: http.Arrived<Text>, steps: http.OrderSteps<Text>) -> http.Response {
    arrived.require_path()
    route = arrived.require_route()
    if not route.writes or arrived.caller() is none {
      return tasks.limit_waits(read_time_limit, () => arrived.run(steps, route))
    }

    // A client that's slow to send its body mustn't take up a place. `run` refuses a bad one.
    arrived.read_body(steps, @max_body) catch _ { return arrived.run(steps, route) }

    // A member's second place lets their next write begin while the last one's reply is being read.
    slots.run_when_free(
      "writes",
      () => @places(),
      write_time_limit,
      max_per_tenant: 2,
      () => arrived.run(steps, route),
    ) else fail error.unavailable("a write ran out of time before its turn")
  }
}
