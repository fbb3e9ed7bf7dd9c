# Notes

## Rules that must always hold
1. Every photo that's kept is charged to exactly one account, or is in its grace period. An
   account's `used_bytes` and `inherited_bytes` add up from the present sizes of the photos that it
   holds.
2. Nobody is charged for more than their allowance, by an upload, a handover or a corrected size. No
   handover or rescue leaves its recipient with more inherited bytes than their limit.
3. A photo passes to the earliest saver who is willing and has room, and never to anyone unwilling.
   That goes for each photo of an account that closes, and a close happens wholly or not at all.
4. Once its uploader has let others keep a photo, its savers don't lose it while one of them is
   willing and has room, or before its grace period ends, whatever a later holder does.
5. Nobody but its holder deletes a photo, and only its uploader can withdraw it from everyone.
6. A photo that's withdrawn from everyone, or whose grace period is over, is in nobody's albums.
7. An album's cover is one of its own photos, and when a photo goes the others keep their order.
8. Nobody else sees or changes a member's albums or saved photos.
9. Changing a limit or correcting a size never puts a photo at risk, and never changes anyone's
   albums or which photos they have saved.
10. Changes to an album that overlap leave it as if they had come one at a time, in some order.
11. A member who is arranging their own albums never makes another member's request fail.

## Other rules
These are the ones that neither SPEC.md nor README.md gives.

### Saving and giving up
- Every member can browse and save a photo until its uploader deletes it or leaves. After that only
  those who had already saved it can see it, and a saver who drops it can't get it back.
- A saver's place in line is when they saved the photo. They keep it if they change `willing` or are
  passed over, and lose it if they drop the photo. An exact fit counts as room.
- Becoming unwilling doesn't move a photo.
- A holder who deletes a photo and lets others keep it loses it from their own saves and albums.
- A photo that nobody else has saved goes at once, as does one in grace whose last saver drops it.
- A withdrawn photo's record leaves the database within a second or so, or longer if thousands go
  together.
- An heir's refused withdrawal changes nothing, and doesn't tell whether anyone else has saved it.
- When an account closes, its oldest photos find holders first. One that doesn't fit anywhere
  doesn't hold up a smaller one, and one that's withdrawn takes none of a saver's room. The reply
  counts each photo once.

### Grace
- A photo in grace is nobody's. It's rescued as soon as a saver is willing and has room, however
  they came by it, and those closest to their deadline go first. So a member who frees room for an
  upload should first set a limit, or stop being willing to hold the photos at risk.
- A rescue that's under way as the grace period ends may succeed or not. One that begins later
  can't.
- A rescued photo has no deadline for any of its savers. If it's given up again, it gets a new 30
  days.
- A photo in grace can be corrected to any size, and keeps its deadline unless it's then rescued.

### Inherit limits
- An account starts with no limit. Every inherited photo counts toward one, even if it came before
  the limit did. The member's own uploads never count, and the limit never refuses one.
- A lowered limit first passes on the photos that the member is unwilling to hold, and in each group
  the newest upload first.
- The member keeps such a photo saved, with its `willing`, its place in line, its album positions
  and covers. A later handover or rescue can bring it back, but raising the limit can't.
- Nothing more is passed on for a member who is left over their limit, until they set one again.
  `bytes_over_limit` includes what they're already over by.

### Albums, quotas and privacy
- An album with no chosen cover, or whose cover has gone, shows its first photo. An empty one has
  none.
- A save or a change to an album gets 409 `already_done` even on its first try, if what it would
  show has gone by the time of the reply.
- An allowance can't be cut below what the account uses.
- A member may have 20,000 saved photos, counting those they hold, and 500 albums of 1,000 photos.
  A name or a title has 1 to 200 characters, and a size, an allowance or an inherit limit is at most
  10^15 bytes. A limit may exceed the allowance.
- A new album's id tells how many have been made in all. A holder who gives up a photo, or lowers
  their limit, learns whether anyone took it.
- The operator has no account, and can't browse photos or albums.
