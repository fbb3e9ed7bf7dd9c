# Reviews

## 2027-01-09, of 1c137f7
**No bug found.** The gaps below are ones that README.md or NOTES.md names, and each was seen.

### For the owner to decide, worst first
1. **A popular member may be unable to leave, even on a quiet server.** Ann holds 20,000 photos,
   each with about 100 willing savers who have room, out of 2,000 members. One other member saves one
   of her photos every 2 s, and nobody else writes. Her `DELETE /me?others=keep` got 503 after 117 s,
   and again after 116 s. The third try worked. Nothing was lost, but the other member's saves waited
   up to 15 s. With four members saving and uploading, it got 503 after 62 s. With nobody else
   writing it took 21 s, where README.md gave 7 to 10 s for 100 savers, and warned of 503 only "on a
   busy server". slow/popular.py doesn't meet this, since its savers have no room and its other
   members only upload. Is all or nothing worth that?
2. **A mistyped size can't always be put back.** A photo of 80 bytes is in grace, and its willing
   saver Bo has an allowance of 50. The operator sends 8 by mistake, and Bo gets the photo at once.
   Sending 80 then gets 409 `over_allowance`, which doesn't say whose allowance to raise. The size
   stays wrong until Bo has more room or gives the photo up. This is NOTES.md's first open question.
3. **A larger size can take the room that a member kept for uploads.** Bo has an allowance of 100
   and an inherit limit of 60, and has inherited a photo of 60. The operator corrects it to 100. Bo's
   upload of 1 byte then gets 409. This is NOTES.md's second open question.
4. **Deleting a photo to make room may make none.** Bo has 100, holds his own photo of 60, and is
   willing to hold another of 60 that's in grace. He withdraws his own for good, to upload a new one.
   He's given the other at once, and the upload gets 409. The reply to his delete says
   `handed_over` 0, and nothing about the rescue.
5. **Nobody can take down a photo once its uploader has chosen `keep`.** Her later `withdraw` gets
   404, and the operator's gets 403. So a private photo that was left by mistake stays with its savers.
6. **Grace is free storage with no limit.** Ann has 100 bytes and Bo has 0. Ten rounds of upload,
   save and delete with `keep` left Bo with 1,000 bytes for 30 days, charged to nobody.

### What was tried
All of it over HTTP against Postgres, much of it with two copies of the server.
- About 30,000 random requests, compared with a new model written from the documents: holders, usage,
  limits, corrected sizes, rescues, expiry (by moving a deadline), album order, covers and paging.
- Sixteen callers at once on ten accounts for 100 s, with one copy killed every 8 s and each cut
  request retried by its key. The totals added up, no upload was doubled, no photo was stranded in
  grace, and nothing got a 5xx. The slowest request took 8 s, and the log showed retried deadlocks.
- The edges of sizes, ids, positions and page limits, odd titles and JSON, reused idempotency keys,
  replaced tokens, and the wrong caller on other members' albums and photos and the operator's routes.
- 20,000 photos uploaded and saved through the API, then handed over, rescued and passed on, each in
  under 4 s. The closes in 1 above, and a withdrawal of 20,000 photos from 500 full albums, had
  their rows made by SQL. The albums were empty at once, and the rows had gone 10 s later.
- Eleven direct writes that break rules which README.md says the database checks. Each was refused.
