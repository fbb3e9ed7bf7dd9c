# Notes

## Open questions
- **May someone who inherited a photo withdraw it from everyone?** SPEC.md gives that choice to the
  person whose allowance the photo counts against, so today they may, even though the uploader let
  others keep it. The uploader has no say once they have deleted it.
- **Who are "the rest" that get a grace period?** Taken to be the photos for which no holder was
  found. Once a photo has a new holder, its other savers keep it with no deadline.
- **How long is the grace period?** SPEC.md doesn't say. It's 30 days.
- **Which pictures are "at risk"?** Taken to be those in their grace period. A photo that has a
  holder isn't listed, though that holder could leave at any time.

## Rules that must always hold
1. Every photo that's kept is charged to exactly one account, or is in its grace period.
2. Nobody is charged for more than their allowance, by an upload or by a handover.
3. A photo passes to the earliest saver who is willing and has room, and never to anyone unwilling.
4. A photo that its savers may keep isn't lost while one of them is willing and has room, or before
   its grace period ends.
5. A photo that's withdrawn from everyone, or whose grace period is over, is in nobody's albums.
6. An album's cover is one of its own photos, and when a photo goes the others keep their order.
7. Nobody sees or changes my albums or my saved photos, and nobody but its holder deletes a photo.
