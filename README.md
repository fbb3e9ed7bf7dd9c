# Who Keeps the Photo

A photo catalog, served over HTTP and kept in Postgres. A photo can be in many people's albums, but
counts against one person's allowance. When that holder deletes it or closes their account, they can
let its savers keep it. It then passes to the earliest willing saver with room. If there's none,
it's at risk for 30 days, and then goes. A saver has room if the photo fits both their allowance and
any limit that they've set on what they inherit. Only records are kept, and no image data. NOTES.md
has the finer rules.

Its uploader, and nobody else, can instead withdraw it from everyone. Someone who has inherited a
photo can only pass it on, even if they close their account with `withdraw`. **An uploader who has
let others keep a photo can't take that back, so from then on nobody can withdraw it.**

## Running it
Set `DATABASE_URL` to an empty database on Postgres 14 or later. `HOST` and `PORT` default to
127.0.0.1 and 8080. Several copies may share the database. **Stop any copy from before writes took
turns (see Waits) before you start this one,** since neither would be safe from the other's writes.

    stet build
    export ADMIN_TOKEN=$(openssl rand -hex 16)
    tmp/main &

Once it's listening, this has Ann leave, and her photo pass to Bo:

    api() { who=$1 method=$2 route=$3; shift 3
      curl -s -w '\n' -X $method "127.0.0.1:8080$route" -H "Authorization: Bearer $who" "$@"; }
    api $ADMIN_TOKEN POST /accounts --json '{"name": "Ann", "allowance_bytes": 5000}'
    api $ADMIN_TOKEN POST /accounts --json '{"name": "Bo", "allowance_bytes": 5000}'
    ann=$(api $ADMIN_TOKEN POST /accounts/1/token | cut -d'"' -f4)
    bo=$(api $ADMIN_TOKEN POST /accounts/2/token | cut -d'"' -f4)

    api $ann POST /photos --json '{"title": "Harbor", "bytes": 3000}'
    api $bo PUT /saved/1 --json '{"willing": false}'
    api $ann DELETE '/me?others=keep'                  # "in_grace":1
    api $bo GET /saved/at-risk                         # Harbor, and when it will go
    api $bo PUT /saved/1 --json '{"willing": true}'    # "status":"charged_to_you"

**To keep room for your own uploads,** set an inherit limit of your allowance less that room. Bo has
5,000 bytes, and this keeps 4,000 of them for his own photos:

    api $bo PUT /me/inherit-limit --json '{"inherit_limit_bytes": 1000}'

If he has already inherited more, that passes photos on to other savers until he's within the limit,
and they stay in his albums. One that nobody can take stays with him, as Harbor does here, so the
reply has `"inherited_bytes":3000` and `"handed_over":0`. He then inherits nothing while he's over
the limit, and can send it again later to have another try.

**To correct a photo's size,** the operator sends the right one:

    api $ADMIN_TOKEN PUT /photos/1/size --json '{"bytes": 2500}'

Its holder is then charged for that, and keeps the photo. A smaller size at once rescues whatever
then fits, which may be the photo itself if it's at risk. A larger one has to fit its holder's
allowance. If it doesn't, the reply is 409 `over_allowance`, and its `error` says whose to raise and
how far, as in `account 2 would need an allowance of 6000 bytes`. Raise that, and send the size
again. A size that's only past their inherit limit is accepted, and leaves them over it.

**Two things have no limit,** so admit only members whom you trust with them:
- What's in grace. A member can fill their allowance, have a friend save it all, give it up and
  start again, and nobody is charged for those photos for 30 days.
- How often a member calls. Each write with an idempotency key stores about a kilobyte for a day,
  outside any quota, and each try at getting within an inherit limit may offer all their photos
  again, while everyone's writes wait. If you need a rate limit, put one in front of the service.

## Routes
| The operator sends | With | To |
|-|-|-|
| `POST /accounts` | `name`, `allowance_bytes` | Add an account |
| `POST /accounts/:id/token` | | Get its token, which ends the last one |
| `PUT /accounts/:id/allowance` | `allowance_bytes` | Change its allowance |
| `GET /accounts` | | List the accounts and their usage |
| `PUT /photos/:id/size` | `bytes` | Correct the size of any photo that's still kept. The reply has just its `id` and `bytes`. A size that its holder's allowance has no room for gets 409 `over_allowance` |

| A member sends | With | To |
|-|-|-|
| `GET /me` | | See their allowance and usage |
| `PUT /me/inherit-limit` | `inherit_limit_bytes` | Limit how much they hold for others, and pass on what's over that |
| `DELETE /me/inherit-limit` | | Remove the limit |
| `DELETE /me` | `?others=keep` or `withdraw` | Close their account. What they inherited is passed on either way |
| `POST /photos` | `title`, `bytes` | Share a photo, which is charged to them |
| `GET /photos`, `GET /photos/:id` | Optional `?uploader_id=` on the list | Browse the catalog |
| `DELETE /photos/:id` | `?others=keep` or `withdraw` | Give up a photo that they hold. Withdrawing one that they inherited gets 409 `not_the_uploader` |
| `PUT /saved/:id` | `willing` | Save a photo, and say whether they'd hold it |
| `DELETE /saved/:id` | | Drop a photo that they don't hold |
| `GET /saved`, `GET /saved/:id` | | See each one's `status`: `charged_to_you`, `charged_to_another` or `at_risk`, and whether it's `inherited`: held by them, but uploaded by another |
| `GET /saved/at-risk` | | See those in grace, soonest first, with `grace_ends_at`, the room that they lack, `bytes_short`, and how far their limit would have to rise, `bytes_over_limit` |
| `POST /albums` | `title` | Add an album |
| `GET /albums`, `GET /albums/:id`, `DELETE /albums/:id` | | List, see or delete their albums |
| `PUT /albums/:id/photos/:photo_id` | `position` from 1, or `{}` for last | Add or move a saved photo |
| `DELETE /albums/:id/photos/:photo_id` | | Take it out of the album |
| `PUT /albums/:id/cover` | `photo_id` | Choose the cover |

An account shows its `allowance_bytes`, its `used_bytes`, the `inherited_bytes` among those, and its
`inherit_limit_bytes`, which is null for no limit. Changing the limit replies with the account, and
how many photos that `handed_over`. Giving up photos replies with how many were `handed_over`, left
`in_grace` and `removed`. A list has up to 100 `items`, and takes `limit`, and the last page's `next`
as `after`. A failure has an `error` and often a `code`.

### Retries
A write may carry an `Idempotency-Key`, so that it's safe to retry for a day. If the first try
succeeded, a retry changes nothing. It usually gets the first reply, or for a save or a change to an
album, that photo or album as it is now. An app also has to expect these:
- **409 `already_done`** means that the first try succeeded, but what it would show has gone. An
  upload gets it once its photo has been removed. Don't send it again under a new key, which would
  upload the photo again. A close gets it if it's retried while the first is still running.
- **401 for a retried close** means that the first try succeeded, since the token ended with the
  account. The one other cause is that the operator has replaced the token, and they can see whether
  the account is still there. **A close's counts can't be had again,** so if that reply is lost, the
  member can't learn how many photos were handed over, left in grace or removed.

## How sure it is
**Proved,** of three functions that make choices, for whatever they're given:
- **Who gets a photo** (src/succession.stet). Each photo in turn goes to the earliest of its willing
  savers who still has room, and gets no holder only if none has. Nobody is given more in all than
  they had room for, or a photo that they didn't offer to hold. Taking the photos in batches, and
  looking at only the first n willing savers with room for a batch of n, picks the same holders.
- **When a lowered limit stops passing photos on** (src/succession.stet). Within one batch, it stops
  as soon as enough bytes have found new holders, and no sooner unless the batch has run out.
- **Where a photo goes in an album** (src/albums.stet). Given the other photos in order, it accepts
  just the positions from 1 to one past the end, and puts the photo after those before that position
  and ahead of the rest.

The code and SQL around those functions are only tested. They find the savers, their places in line
and their room under both allowance and limit, put the photos in order, carry the room and the bytes
still to free from one batch to the next, and save each choice. A rescue looks at just the saver who
has gained room or become willing, and relies on the database's check below that no other could take
the photo. A photo in grace that's made smaller is offered to all its savers, as in a handover.

**Checked by the database on every commit,** whichever route or job made it (src/database.stet):
- A photo has one holder or a grace deadline, and never both.
- An account's usage is the sum of the photos that it holds, and is within its allowance.
- Nobody is given a photo that leaves their inherited bytes over their limit. The database keeps
  that total itself, and that it's the right total is only tested.
- A photo only passes to a saver who is willing.
- No photo is left in its grace period while a saver is willing and has room. If two writes overlap,
  this relies on both taking their turns, as the server's do.
- While a photo in grace has savers, it isn't removed before its deadline, its deadline isn't
  brought forward, and it isn't rescued afterward.
- While an inherited photo has savers, it isn't withdrawn or removed. It can only pass to another
  holder or go into grace, and nobody is made a photo's uploader after its upload.
- An album has only photos that its owner has saved, and any chosen cover is one of them.

**Only tested:** that a photo which its uploader lets others keep is offered to them and not just
removed, that it never comes back to its uploader, that the grace period lasts 30 days, that a photo
which is withdrawn or out of time is hidden at once and then removed, which photo is rescued first,
that changing a limit or a size puts no photo at risk and changes nobody's saves or albums, album
order, the stand-in cover, what replies and lists say, who may see or change what, and that writes
which overlap end as if they had come in turn. The tests:
- compare the server with a plain model, page by page, and its batches with a plain loop;
- race its callers against each other and against the end of a grace period. Each race gets dozens
  of staggered starts, and most get 14 to 20 simulated orders too. That isn't every order;
- draw overlapping changes to an album, rearrange and fill full albums beside other members, and send
  every kind of write during a handover that lasts a minute;
- send every route generated requests, and other members' ids, and check that no reply depends on
  another member's saves or albums. A new album's id does tell how many have been made in all, and
  a holder who gives up a photo, or lowers their limit, learns whether anyone took it;
- check that no route shows or counts a photo that's waiting to be removed, and that none does work
  for each of a photo's savers, except to offer it to them;
- crash it as an account closes, a limit is lowered or a size is corrected, do each of those with a
  full quota of photos while others write, and run a crowd of clients against two copies of it.

## Waits
Writes take turns, across all copies of the server. A member's own writes come one at a time, so
overlapping changes to an album take about as long as sending them in turn. Different members' writes
run side by side, apart from those that can hand photos over: closing an account, deleting a photo,
and changing a limit, an allowance or a size. Each of those is all or nothing, and runs alone. Other
writes wait for it, and then go ahead. Reads don't wait.

Most of those take milliseconds. With a full quota of 20,000 photos, on four cores and with Postgres
at its default settings, they took this long, and held other writes up for as long:

| Request | Each photo's other savers | Took |
|-|-|-|
| A close that withdraws them | 5 | 1 s |
| A close that passes them on | 5 with room | 6 s |
| | 100 with room, out of 2,000 members | 13 to 16 s |
| | 450 with room | 17 s |
| | 100 with no room | 4 to 7 s |
| | 450 with no room | 26 s |
| | 1,000 with no room | 86 s |
| A lowered limit | 100 with room | 13 s |
| | 100 with no room | 2 to 4 s |
| A smaller size that rescues them all | None | 1 s |

Inherited photos are passed on even with `withdraw`, and then take as long as with `keep`.

**The longest wait for one such request is 5 minutes,** since it's then stopped. It gets 503 and
changes nothing, and the writes behind it go ahead. If several are queued, a write waits for them
all. It only gets 503 after 10 minutes, or if it runs alone itself, once its own 5 have gone in
waiting and running. Give clients and any proxy timeouts to suit.

**So a close can still fail if it needs over 5 minutes.** What makes one that long is savers who have
no room or aren't willing, since each has to be passed over. Going by the table, that's 20,000 photos
with about 2,000 such savers each, or 40 million saves in all. That size is an estimate, and hasn't
been run. Deleting some of the photos first makes a close shorter. The same goes for a lowered limit.

slow/leaving.py and slow/popular.py, which the gate doesn't run, try 100 savers with room and without.
