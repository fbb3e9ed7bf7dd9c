// What an account has room for, and charging it for more. Its SQL reads an account's row.
import sql { Row }
import server/db { Tx }
import server/row
import ./access { Accounts, Member }

// It's null if the account has no inherit limit, and negative if it's over that.
const left_in_limit: Sql = "inherit_limit_bytes - inherited_bytes"

// Room is how much more an account can inherit, within both its allowance and its limit. `least`
// skips a null.
pub const room: Sql = "least(allowance_bytes - used_bytes, {left_in_limit})"

pub data Space is Row { room: Int, left_in_limit: Int? }

pub fn space_of(edit tx: Tx, member: Member) -> Space {
  row.required(
    tx.one<Space>("select {room} as room, {left_in_limit} as left_in_limit from {member.account()}")
  )
}

// `needed` is the allowance that the charge would have taken.
pub data OverAllowance { needed: Int }

data Usage is Row { id: Int, allowance_bytes: Int, used_bytes: Int }

// Charges for an upload or a change of size, which only has to fit the allowance. `bytes` is
// negative for a photo that has shrunk.
pub fn charge<W: sql.Ownership>(
  edit tx: Tx,
  accounts: sql.Writable<Accounts, W>,
  id: Int,
  bytes: Int,
) {
  usage = row.required(tx.find<Usage>(accounts, id))
  needed = usage.used_bytes + bytes
  if needed > usage.allowance_bytes { fail OverAllowance { needed } }

  tx.must_change("update {accounts} set used_bytes = used_bytes + {bytes} where id = {id}")
}
