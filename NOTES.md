# Notes

## Open questions
- **May someone who inherited a photo withdraw it from everyone?** SPEC.md gives that choice to the
  person whose allowance the photo counts against, so today they may, even though the uploader let
  others keep it. The uploader has no say once they have deleted it. So a stranger who saves a photo
  early can inherit it and take it out of every album, as can an heir who leaves with `withdraw`.
  The alternative is that an heir can only pass a photo on.
- **Must closing an account be all or nothing?** Today it is, so while a very popular member's photos
  are passed on, everyone's writes can wait up to 15 s, and the close can fail (README.md). The
  alternative is to close at once and pass the photos on in the background, with no counts in the
  reply.
- **Should there be a limit on what's in grace?** There's none. A member can fill their allowance,
  have a friend save it all, give it up and start again, and nobody is charged for 30 days.
- **Should a member's requests have a rate limit?** There's none. Each write with an idempotency key
  stores about a kilobyte for a day, outside any quota.
- **Who are "the rest" that get a grace period?** Taken to be the photos for which no holder was
  found. Once a photo has a new holder, its other savers keep it with no deadline.
- **How long is the grace period?** SPEC.md doesn't say. It's 30 days.
- **Which pictures are "at risk"?** Taken to be those in their grace period. A photo that has a
  holder isn't listed, though that holder could leave at any time.
- **Is the number of albums in the whole service a secret?** Taken not to be. Albums are numbered in
  one sequence, so a new album's id tells its owner how many have been made, though not by whom.

## Rules that must always hold
1. Every photo that's kept is charged to exactly one account, or is in its grace period.
2. Nobody is charged for more than their allowance, by an upload or by a handover.
3. A photo passes to the earliest saver who is willing and has room, and never to anyone unwilling.
4. A photo that its savers may keep isn't lost while one of them is willing and has room, or before
   its grace period ends.
5. A photo that's withdrawn from everyone, or whose grace period is over, is in nobody's albums.
6. An album's cover is one of its own photos, and when a photo goes the others keep their order.
7. Nobody sees or changes my albums or my saved photos, and nobody but its holder deletes a photo.

## Other rules
- Every member can browse and save a photo until its uploader deletes it or leaves. After that only
  those who had already saved it can see it, and a saver who drops it can't get it back.
- A saver's place in line is when they saved the photo. Changing `willing` keeps that place, and
  dropping the photo loses it.
- `willing` only matters for future handovers. To stop holding a photo, its holder deletes it.
- A holder who lets others keep a photo loses it from their own saves and albums.
- A photo that nobody else has saved goes at once, as does one in grace whose last saver drops it.
- A withdrawn photo is out of everyone's sight at once. Its record leaves the database afterward,
  within a second or so, or longer if thousands go together.
- When an account closes, its oldest photos find holders first. One that doesn't fit anywhere
  doesn't hold up a smaller one.
- A photo in grace is handed over as soon as a saver is willing and has room, as after they delete a
  photo or their allowance is raised. Those closest to their deadline go first. So a member who
  frees room for an upload should first stop being willing to hold the photos at risk.
- A rescue that's under way as the grace period ends may succeed or not. One that begins later can't.
- A photo that's rescued and later given up again gets a new 30 days.
- An album with no chosen cover, or whose cover has gone, shows its first photo. An empty one has none.
- A retried save or change to an album isn't made again, and shows the photo or album as it is now.
  If that has gone by the time of the reply, even the first one, the reply is 409 `already_done`.
- An allowance can't be cut below what the account uses.
- A member may have 20,000 saved photos, counting those they hold, and 500 albums of 1,000 photos.
  A name or a title has 1 to 200 characters, and a size or an allowance is at most 10^15 bytes.
- The operator manages accounts, but has none, and can't browse photos or albums.
