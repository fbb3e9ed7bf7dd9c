# Reviews

## 2027-01-09, second review, of 7ca602a
**Two bugs,** both when a member's app sends several changes to one album at once. Neither lost any
data. Both were seen on one copy of the server, with an empty database on Postgres 15 at its default
settings. The first review's six gaps, below, are still for the owner to decide.

### Bugs, worst first
1. **Moving photos in an album over a few connections takes minutes, and some moves fail.**
   - *Input:* Ann uploads 1,000 photos and adds each to one album. She sends 300 requests
     `PUT /albums/:id/photos/:photo_id`, each for a different photo and with a random `position` from
     1 to 1,000. Six are in flight at a time, as a browser would have. Another member uploads and
     reads ten times a second.
   - *Right answer:* 200 for each, in about the 3 s that the same requests take one at a time. Each is
     valid in any order, and README.md warns of waits and 503 only around handovers and rescues.
   - *What it did:* four runs took 14, 142, 161 and 173 s, and one move got 503 after 30 s. With two
     in flight it took 25 s. With 32 it took 152 s, 97 moves got 503, and the other member's uploads
     and `GET /me` waited up to 4 s. A run with 32 on a large database also gave three 500s. The log
     has hundreds of deadlocks. Smaller albums show it too: 200 moves in an album of 200 took 39 s
     with six in flight, against 0.7 s. Moving photos only to position 1 wasn't slow.
2. **Filling an album over a few connections can make another member's uploads fail.**
   - *Input:* Ann adds her 1,000 photos to a new album, each by `PUT /albums/:id/photos/:photo_id`
     with `{}`, six in flight at a time. Cy, who has saved none of them, uploads a photo every 0.1 s.
     Repeat it with a new album, since it showed in 2 of 10 runs, and in 1 of 10 with 16 in flight.
   - *Right answer:* 200 for each of Ann's and 201 for each of Cy's, as in the other runs, which took
     about 3 s. Both are within every limit, and nothing is being handed over.
   - *What it did:* in the worse run, 390 of Ann's 1,000 requests and 5 of Cy's 20 got 503, with
     `Retry-After: 1`. The album lacked just the photos that were refused. This isn't the server
     holding off callers: the log has Postgres's error 53200, out of memory, in `CreatePredicateLock`.

### For the owner to decide
- **A retry doesn't always get its first reply.** A close that's retried with its key gets 409
  `already_done` if the first is still running, and afterward the 401 that any bad token gets. So a
  member whose reply was lost never learns how many photos were handed over or left at risk. A retried
  upload gets 409 `already_done` once its photo has been removed, though NOTES.md says that it gets its
  first reply. Nothing is done twice.

### What else was tried, with nothing wrong found
All of it over HTTP against Postgres. The rows for the large cases were made by SQL.
- **A large service,** of 50,000 members, a million photos and 2.5 million saves. A close, a rescue and
  a lowered limit with 20,000 photos each took under 3 s, and reads under 0.1 s. Handing 20,000 photos
  to many different heirs took 3 to 9 s, there and among 5 to 200 members, and 6 s with 30 others writing.
- **A failing database.** Four callers for 90 s, while 1,980 database connections were cut, often at
  the reply to a commit, and Postgres was crashed four times. Each 5xx was retried by its key. The
  totals added up, no upload was doubled, and no photo was stranded in grace.
- **Upgrades** from 989f503 and 18e4ef4, with data, and then the old and new copies side by side. The
  saves and totals were right. The first of those still tries to let an heir withdraw a photo, which the
  database refused, so it answered 500.
- **One member's requests in parallel,** 6 and 32 at a time: uploads, saves, covers, deletes, and the
  operator's corrections. The limits on albums and their size held.
- Eight closes of 5,000 photos at once, which all worked, in 34 s against 9 s in turn. A caller who
  hangs up during a close. Deadlines that pass while the server is down. Altered and swapped page
  cursors, a repeated or misspelled `others`, and a full album of titles that all need escaping.
- The lack of a rate limit, which README.md names. Sending an inherit limit 32 at a time, with 20,000
  inherited photos, held another member up by 0.2 s at most. A keyed save stored about 440 bytes.

## 2027-01-09, of 1c137f7
**No bug found.** The gaps below are ones that README.md or NOTES.md names, and each was seen.

### For the owner to decide, worst first
1. **A popular member may be unable to leave, even on a quiet server.** Ann holds 20,000 photos,
   each with about 100 willing savers who have room, out of 2,000 members. One other member saves one
   of her photos every 2 s, and nobody else writes. Her `DELETE /me?others=keep` got 503 after 117 s,
   and again after 116 s. The third try worked. Nothing was lost, but the other member's saves waited
   up to 15 s. With four members saving and uploading, it got 503 after 62 s. With nobody else
   writing it took 21 s, where README.md gave 7 to 10 s for 100 savers, and warned of 503 only "on a
   busy server". slow/popular.py doesn't meet this, since its savers have no room and its other
   members only upload. Is all or nothing worth that?
2. **A mistyped size can't always be put back.** A photo of 80 bytes is in grace, and its willing
   saver Bo has an allowance of 50. The operator sends 8 by mistake, and Bo gets the photo at once.
   Sending 80 then gets 409 `over_allowance`, which doesn't say whose allowance to raise. The size
   stays wrong until Bo has more room or gives the photo up. This is NOTES.md's first open question.
3. **A larger size can take the room that a member kept for uploads.** Bo has an allowance of 100
   and an inherit limit of 60, and has inherited a photo of 60. The operator corrects it to 100. Bo's
   upload of 1 byte then gets 409. This is NOTES.md's second open question.
4. **Deleting a photo to make room may make none.** Bo has 100, holds his own photo of 60, and is
   willing to hold another of 60 that's in grace. He withdraws his own for good, to upload a new one.
   He's given the other at once, and the upload gets 409. The reply to his delete says
   `handed_over` 0, and nothing about the rescue.
5. **Nobody can take down a photo once its uploader has chosen `keep`.** Her later `withdraw` gets
   404, and the operator's gets 403. So a private photo that was left by mistake stays with its savers.
6. **Grace is free storage with no limit.** Ann has 100 bytes and Bo has 0. Ten rounds of upload,
   save and delete with `keep` left Bo with 1,000 bytes for 30 days, charged to nobody.

### What was tried
All of it over HTTP against Postgres, much of it with two copies of the server.
- About 30,000 random requests, compared with a new model written from the documents: holders, usage,
  limits, corrected sizes, rescues, expiry (by moving a deadline), album order, covers and paging.
- Sixteen callers at once on ten accounts for 100 s, with one copy killed every 8 s and each cut
  request retried by its key. The totals added up, no upload was doubled, no photo was stranded in
  grace, and nothing got a 5xx. The slowest request took 8 s, and the log showed retried deadlocks.
- The edges of sizes, ids, positions and page limits, odd titles and JSON, reused idempotency keys,
  replaced tokens, and the wrong caller on other members' albums and photos and the operator's routes.
- 20,000 photos uploaded and saved through the API, then handed over, rescued and passed on, each in
  under 4 s. The closes in 1 above, and a withdrawal of 20,000 photos from 500 full albums, had
  their rows made by SQL. The albums were empty at once, and the rows had gone 10 s later.
- Eleven direct writes that break rules which README.md says the database checks. Each was refused.
