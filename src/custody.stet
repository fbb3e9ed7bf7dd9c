// What becomes of a photo when its holder gives it up.
import json { Json }
import server/db { Tx }
import server/http
import ./access { Member }

pub type Others = withdraw

// The holder has to choose, since a withdrawal can't be undone.
pub data Choice is http.Query { others: Others }

// How many of the photos that were given up met each end.
pub data Outcome is Json { removed: Int }

// The member has to hold each of the photos.
pub fn give_up(edit tx: Tx, member: Member, photo_ids: [Int], others: Others) -> Outcome {
  held = member.held_photos()
  tx.must_change("""
    update {member.account()} set used_bytes = used_bytes - (
      select coalesce(sum(photo.bytes), 0) from {held} where photo.id = any({photo_ids}))
    """)

  match others {
    :withdraw => Outcome {
      removed: tx.execute_and_count("delete from {held} where id = any({photo_ids})"),
    }
  }
}
