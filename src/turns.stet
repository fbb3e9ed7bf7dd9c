// Writes take turns, across all copies of the server, so what a handler has checked is still true
// when it commits. They wait for each other, and none has to be undone and tried again.
//
// - A member's writes come one at a time. Different members' may overlap, so each may only write
//   its member's own rows, and photos that it has locked with `lock_unheld`.
// - Any other write runs alone, such as one that takes a photo from its holder or offers it around.
// - Adding an account and replacing a token check nothing first, so they take no turn. Nor does the
//   job that removes photos, which has each one locked.
//
// The callers in access.stet take a turn before anything is read, and it lasts until the commit.
// Transactions are read committed, since a serializable one wouldn't see what it had waited for.
// waits.stet says how long a write may wait for its turn, and where.
import sql
import server/auth { Owner }
import server/db { Tx }
import ./access

const everyone: Sql = "hashtext(current_schema() || ' turns')"

// A read has the same callers as a write, but it needs no turn.
const is_writing: Sql = "current_setting('transaction_read_only') = 'off'"

// The member's own lock comes first, so that only one of their writes is in the way of the others.
pub fn go_beside_others(edit tx: Tx, member: Owner) {
  tx.lock(member)
  _ = tx.one<Bool>("select true from pg_advisory_xact_lock_shared({everyone}) where {is_writing}")
}

// Shows that no other write has a turn.
pub check Alone {}

// `member` is none for the operator.
pub fn go_alone(edit tx: Tx, member: Owner?) -> Alone {
  if member is some(owner) { tx.lock(owner) }
  _ = tx.one<Bool>("select true from pg_advisory_xact_lock({everyone}) where {is_writing}")
  Alone {}
}

// A photo that has a holder stays as it is during anyone's turn. One that has none may be rescued
// or dropped by another saver, or removed by the job, which takes no turn. So lock it before
// writing it, or a save of it, or adding it to an album.
pub fn lock_unheld(edit tx: Tx, photo_ids: [Int]) { _ = lock_and_list_unheld(edit tx, photo_ids) }

// For a caller that read the photos before it could lock them. Returns those that are still there
// with no holder.
pub fn lock_and_list_unheld(edit tx: Tx, photo_ids: [Int]) -> List<Int> {
  tx.all<Int>("select id from {access.unheld_photos()} where id = any({photo_ids}) for update")
}
