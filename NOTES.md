# Notes

## Rules that must always hold
1. Every photo that's kept is charged to exactly one account, or is in its grace period.
2. Nobody is charged for more than their allowance, by an upload, a handover or a corrected size.
3. A photo passes to the earliest saver who is willing and has room, and never to anyone unwilling.
4. A photo that its savers may keep isn't lost while one of them is willing and has room, or before
   its grace period ends.
5. A photo that's withdrawn from everyone, or whose grace period is over, is in nobody's albums.
6. An album's cover is one of its own photos, and when a photo goes the others keep their order.
7. Nobody sees or changes my albums or my saved photos, and nobody but its holder deletes a photo.
8. Only its uploader can withdraw a photo from everyone.
9. Once its uploader has let others keep a photo, no later holder can make its savers lose it while
   one of them is willing and has room, or before its grace period ends.
10. No handover or rescue leaves its recipient holding more inherited bytes than their limit.
11. Changing a limit never puts a photo at risk, and never changes anyone's albums or which photos
    they have saved.
12. An account's `used_bytes` and `inherited_bytes` add up from the present sizes of the photos that
    it holds.
13. Correcting a size never changes anyone's albums or which photos they have saved.
14. Changes to an album that overlap leave it as if they had come one at a time, in some order.
15. A member who is arranging their own albums never makes another member's request fail.
16. Closing an account happens wholly or not at all, and each photo that's passed on goes to the
    earliest willing saver with room.

## Other rules
- A saver has room for a photo if it fits both their allowance and any inherit limit, after what
  they've already been given. An exact fit is room. One who's passed over keeps their place in line.
- An account starts with no inherit limit. Every inherited photo counts toward one, even if it came
  before the limit did. The member's own uploads never count, and the limit never refuses one.
- A limit below what the member has inherited is set anyway, and that request passes photos on until
  they're within it: first those that they're unwilling to hold, and in each group the newest upload
  first. Each goes to the earliest other saver who is willing and has room, or else stays.
- The member keeps such a photo saved, with its `willing`, its place in line, its album positions
  and covers. A later handover or rescue can bring it back, but raising the limit can't.
- A member who is left over their limit inherits nothing, and nothing more is passed on until they
  set a limit again, even the same one. `bytes_over_limit` includes what they're already over by.
- Every member can browse and save a photo until its uploader deletes it or leaves. After that only
  those who had already saved it can see it, and a saver who drops it can't get it back.
- A saver's place in line is when they saved the photo. Changing `willing` keeps that place, and
  dropping the photo loses it.
- Becoming unwilling doesn't move a photo. To stop holding one, its holder deletes it, or if it's
  inherited sets a lower limit.
- A photo is inherited when it's charged to someone other than its uploader, by a handover or a
  rescue, however long ago and however many holders it has had. One in grace is nobody's.
- An heir's request to withdraw a photo is refused and changes nothing. The reply is the same
  whether or not anyone else has saved the photo.
- Closing an account with `withdraw` withdraws its own uploads, which take none of a saver's room,
  and passes on what it inherited just as `keep` does. The reply counts each photo once.
- A holder who deletes a photo and lets others keep it loses it from their own saves and albums.
- A photo that nobody else has saved goes at once, as does one in grace whose last saver drops it.
- A withdrawn photo is out of everyone's sight at once. Its record leaves the database afterward,
  within a second or so, or longer if thousands go together.
- When an account closes, its oldest photos find holders first. One that doesn't fit anywhere
  doesn't hold up a smaller one.
- The grace period is 30 days, and is for photos that found no holder. Once a photo has a new one,
  its other savers keep it with no deadline. "At risk" means in that period.
- A photo in grace is handed over as soon as a saver is willing and has room, as after they delete a
  photo, their allowance is raised, their limit is raised, removed or has passed photos on, or a
  photo that they hold is made smaller. Those closest to their deadline go first. So a member who
  frees room for an upload should first set a limit, or stop being willing to hold the photos at risk.
- Correcting a size never takes a photo from its holder. A photo in grace can be given any size, and
  keeps its deadline, unless it now fits a willing saver. The earliest of those then gets it at once.
- A retried upload or correction changes nothing. It gets its first reply, with the size as it was
  then, except that an upload gets 409 `already_done` once its photo's record has been removed.
- A close that's retried after it succeeded gets 401, or 409 `already_done` if it was sent while
  the first was still running. Either way, its counts can't be had again.
- A rescue that's under way as the grace period ends may succeed or not. One that begins later can't.
- A photo that's rescued and later given up again gets a new 30 days.
- An album with no chosen cover, or whose cover has gone, shows its first photo. An empty one has none.
- A retried save or change to an album isn't made again, and shows the photo or album as it is now.
  If that has gone by the time of the reply, even the first one, the reply is 409 `already_done`.
- An allowance can't be cut below what the account uses.
- A member may have 20,000 saved photos, counting those they hold, and 500 albums of 1,000 photos.
  A name or a title has 1 to 200 characters, and a size, an allowance or an inherit limit is at most
  10^15 bytes. A limit may exceed the allowance.
- The number of albums in the service isn't a secret, and a new album's id tells it.
- The operator manages accounts and corrects sizes, but has no account, and can't browse photos or
  albums. A refused correction tells them who holds the photo, and what that account would then use.
