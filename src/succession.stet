// Decides who takes over the photos that need a new holder. It reads and saves nothing.
import ./units { ByteCount, PhotoSize }

// A willing saver. The lower their place, the earlier they saved the photo.
pub data Offer { account: Int, place: Int }
pub data Orphan { id: Int, bytes: PhotoSize, offers: List<Offer> }
pub data Decision { photo_id: Int, bytes: PhotoSize, holder: Int? }

// How much more each account can take, within both its allowance and its inherit limit.
pub type Rooms = Map<Int, ByteCount>

spec fn charged(decisions: [Decision], account: Int) -> Int {
  decisions.sum(decision => if decision.holder == some(account) { decision.bytes } else { 0 })
}

spec fn fits_after(earlier: [Decision], rooms: Rooms, account: Int, bytes: Int) -> Bool {
  rooms.get(account) is some(room) and charged(earlier, account) + bytes <= room
}

// The holder is the earliest willing saver with room, and there's none only if nobody has room.
spec fn is_right(holder: Int?, photo: Orphan, earlier: [Decision], rooms: Rooms) -> Bool {
  match holder {
    none => every offer in photo.offers {
      not fits_after(earlier, rooms, offer.account, photo.bytes)
    }
    some(account) => fits_after(earlier, rooms, account, photo.bytes)
      and any chosen in photo.offers {
        chosen.account == account and every other in photo.offers {
          if other.place < chosen.place {
            not fits_after(earlier, rooms, other.account, photo.bytes)
          }
        }
      }
  }
}

// Takes the photos in turn, so one that's handed over leaves less room for those after it.
pub fn choose_holders(photos: [Orphan], rooms: Rooms) -> List<Decision> {
  claim never panics
  claim result.size == photos.size
  claim every at, photo in photos {
    result[at].photo_id == photo.id and result[at].bytes == photo.bytes
  }

  claim every at, photo in photos { is_right(result[at].holder, photo, result[..at], rooms) }

  // The harms: being charged beyond one's allowance, or for a photo that one never offered to hold.
  claim every account: Int { charged(result, account) <= (rooms.get(account) else 0) }
  claim every at, photo in photos {
    if result[at].holder is some(account) { photo.offers.any(offer => offer.account == account) }
  }

  var left = copy rooms, decisions = List<Decision>()
  for done, photo in photos {
    invariant decisions.size == done
    invariant every account: Int {
      left.has(account) == rooms.has(account)
        and (left.get(account) else 0) + charged(decisions, account) == (rooms.get(account) else 0)
    }

    invariant every at in 0..done {
      is_right(decisions[at].holder, photos[at], decisions[..at], rooms)
    }

    holder = charge_earliest(photo, edit left)
    decisions.push(Decision { photo_id: photo.id, bytes: photo.bytes, holder })
  }

  decisions
}

fn charge_earliest(photo: Orphan, edit rooms: Rooms) -> Int? {
  with_room =
    photo.offers.filter(offer => rooms.get(offer.account) is some(room) and room >= photo.bytes)
  earliest = try with_room.min_by(offer => offer.place)
  edit room = rooms.get(earliest.account) else panic("an account with room is in the map")
  room -= photo.bytes
  earliest.account
}

// ## Getting within a limit

spec fn passed_on(decisions: [Decision]) -> Int {
  decisions.sum(decision => if decision.holder is not none { decision.bytes } else { 0 })
}

// For a holder who is `excess` bytes over their limit. Returns how many of the decisions to carry
// out, from the first, and how many bytes that frees. No decision depends on a later one, so those
// are still right without the rest.
pub fn just_enough(decisions: [Decision], excess: Int) -> (Size, Int) {
  claim result.0 <= decisions.size and result.1 == passed_on(decisions[..result.0])

  // The harms: staying over the limit with a photo untried, or losing one while already within it.
  claim result.1 >= excess or result.0 == decisions.size
  claim every at in 0..result.0 { passed_on(decisions[..at]) < excess }

  var freed = 0
  for done, decision in decisions {
    if freed >= excess { return (done, freed) }
    if decision.holder is not none { freed += decision.bytes }
  }

  (decisions.size, freed)
}

// ## Batches
// custody.stet hands photos over in batches, and reads just a shortlist of each photo's offers.

// How long each shortlist has to be. The other photos of a batch can use up the room of one fewer.
pub fn shortlist_size(batch_size: Int) -> Int { batch_size }

// The shortlist has the photo's earliest offers with room, up to `limit` of them.
spec fn is_shortlist(short: Orphan, photo: Orphan, rooms: Rooms, limit: Int) -> Bool {
  short.bytes == photo.bytes
    and short.offers.all_distinct(offer => offer.account)
    and every offer in short.offers {
      photo.offers.has(offer) and fits_after([], rooms, offer.account, photo.bytes)
    }
    and every offer in photo.offers {
      if fits_after([], rooms, offer.account, photo.bytes) and not short.offers.has(offer) {
        short.offers.size >= limit and every listed in short.offers { listed.place < offer.place }
      }
    }
}

// Choosing from the shortlists, and from the room of just those on them, gives the holders that are
// right among all of each photo's savers.
pub proof fn shortlists_are_enough(
  photos: [Orphan],
  rooms: Rooms,
  batch_size: Int,
  shortlists: [Orphan],
  rooms_read: Rooms,
) {
  require shortlists.size == photos.size and photos.size <= batch_size
  require every at, short in shortlists {
    is_shortlist(short, photos[at], rooms, shortlist_size(batch_size))
      and every offer in short.offers { rooms_read.get(offer.account) == rooms.get(offer.account) }
  }

  claim every at, photo in photos {
    decisions = choose_holders(shortlists, rooms_read)
    is_right(decisions[at].holder, photo, decisions[..at], rooms)
  }

  decisions = choose_holders(shortlists, rooms_read)
  prove every at, photo in photos {
    is_right(decisions[at].holder, photo, decisions[..at], rooms)
  } by {
    shortlist_is_enough(
      photo,
      shortlists[at],
      rooms,
      rooms_read,
      decisions[..at],
      decisions[at].holder,
    )
  }
}

proof fn shortlist_is_enough(
  photo: Orphan,
  short: Orphan,
  rooms: Rooms,
  rooms_read: Rooms,
  earlier: [Decision],
  holder: Int?,
) {
  require is_shortlist(short, photo, rooms, earlier.size + 1)
  require every offer in short.offers { rooms_read.get(offer.account) == rooms.get(offer.account) }
  require is_right(holder, short, earlier, rooms_read)

  claim is_right(holder, photo, earlier, rooms)

  if short.offers.size > earlier.size { someone_is_uncharged(short.offers, earlier) }
}

// Each decision charges one account at most.
proof fn someone_is_uncharged(offers: [Offer], earlier: [Decision]) {
  require offers.all_distinct(offer => offer.account) and offers.size > earlier.size

  claim any offer in offers { charged(earlier, offer.account) == 0 }

  holders = earlier.map(decision => decision.holder else 0)
  if every offer in offers { holders.has(offer.account) } {
    pigeonhole(offers, offer => offer.account, holders)
  }
}

// A choice that's right for the room that the earlier batches left is right for all the photos as
// one list, so it doesn't matter where a batch ends.
pub proof fn batches_follow_on(
  holder: Int?,
  photo: Orphan,
  earlier_batches: [Decision],
  this_batch: [Decision],
  rooms_at_first: Rooms,
  rooms_left: Rooms,
) {
  require every account: Int {
    rooms_left.has(account) == rooms_at_first.has(account)
      and (rooms_left.get(account) else 0) + charged(earlier_batches, account)
        == (rooms_at_first.get(account) else 0)
  }

  require is_right(holder, photo, this_batch, rooms_left)

  claim is_right(holder, photo, earlier_batches + this_batch, rooms_at_first)
}
