// Decides who takes over the photos that have no holder. It reads and saves nothing.
import ./units { ByteCount, PhotoSize }

// A willing saver. The lower their place, the earlier they saved the photo.
pub data Offer { account: Int, place: Int }
pub data Orphan { id: Int, bytes: PhotoSize, offers: List<Offer> }
pub data Decision { photo_id: Int, bytes: PhotoSize, holder: Int? }

// How much of its allowance each account has left.
pub type Rooms = Map<Int, ByteCount>

spec fn charged(decisions: [Decision], account: Int) -> Int {
  decisions.sum(decision => if decision.holder == some(account) { decision.bytes } else { 0 })
}

spec fn fits_after(earlier: [Decision], rooms: Rooms, account: Int, bytes: Int) -> Bool {
  rooms.get(account) is some(room) and charged(earlier, account) + bytes <= room
}

// The holder is the earliest willing saver with room, and there's none only if nobody has room.
spec fn is_right(holder: Int?, photo: Orphan, earlier: [Decision], rooms: Rooms) -> Bool {
  match holder {
    none => every offer in photo.offers {
      not fits_after(earlier, rooms, offer.account, photo.bytes)
    }
    some(account) => fits_after(earlier, rooms, account, photo.bytes)
      and any chosen in photo.offers {
        chosen.account == account and every other in photo.offers {
          if other.place < chosen.place {
            not fits_after(earlier, rooms, other.account, photo.bytes)
          }
        }
      }
  }
}

// Takes the photos in turn, so one that's handed over leaves less room for those after it.
pub fn choose_holders(photos: [Orphan], rooms: Rooms) -> List<Decision> {
  claim never panics
  claim result.size == photos.size
  claim every at, photo in photos {
    result[at].photo_id == photo.id and result[at].bytes == photo.bytes
  }

  claim every at, photo in photos { is_right(result[at].holder, photo, result[..at], rooms) }

  // The harms: being charged beyond one's allowance, or for a photo that one never offered to hold.
  claim every account: Int { charged(result, account) <= (rooms.get(account) else 0) }
  claim every at, photo in photos {
    if result[at].holder is some(account) { photo.offers.any(offer => offer.account == account) }
  }

  var left = copy rooms, decisions = List<Decision>()
  for done, photo in photos {
    invariant decisions.size == done
    invariant every account: Int {
      left.has(account) == rooms.has(account)
        and (left.get(account) else 0) + charged(decisions, account) == (rooms.get(account) else 0)
    }

    invariant every at in 0..done {
      is_right(decisions[at].holder, photos[at], decisions[..at], rooms)
    }

    holder = charge_earliest(photo, edit left)
    decisions.push(Decision { photo_id: photo.id, bytes: photo.bytes, holder })
  }

  decisions
}

fn charge_earliest(photo: Orphan, edit rooms: Rooms) -> Int? {
  with_room =
    photo.offers.filter(offer => rooms.get(offer.account) is some(room) and room >= photo.bytes)
  earliest = try with_room.min_by(offer => offer.place)
  edit room = rooms.get(earliest.account) else panic("an account with room is in the map")
  room -= photo.bytes
  earliest.account
}
