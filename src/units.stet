// The kinds of value that a request may hold, each with its range.
import server/owned

// A petabyte. Any JSON reader holds a number of this size exactly.
const max_bytes = 1_000_000_000_000_000

pub type ByteCount = Int where 0 <= it <= max_bytes
pub type PhotoSize = Int where 1 <= it <= max_bytes
pub type Name = Text where 1 <= it.char_count() <= 200

// A list's `after` and `limit`, from the query string.
pub type Paging = owned.Wanted<100>
