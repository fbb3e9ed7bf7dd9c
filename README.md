# Who Keeps the Photo

This is a photo catalog that decides who pays for a shared photo's storage once its uploader leaves.
It's an HTTP service, and it keeps its records in Postgres. It stores no images.

Members upload photos, save each other's, and arrange them in albums. However many have saved a
photo, it counts against the allowance of just one of them, its holder. When the uploader deletes it
or closes their account, they either withdraw it from everyone or let its savers keep it. It then
passes to the earliest saver who is willing and has room, and that heir has inherited it. If there's
no such saver, the photo is at risk for a grace period of 30 days, and goes unless one turns up.

## Running it
You need Stet, Postgres 14 or later, and curl. These commands build the server and start it on port
8080, with a new development database. `ADMIN_TOKEN` is the token of the operator, who adds accounts.

    stet build
    export ADMIN_TOKEN=$(openssl rand -hex 16)
    DATA=$(mktemp -d) kit/bin/with-database tmp/main 2> tmp/server.log &
    until curl -so /dev/null 127.0.0.1:8080/healthz; do sleep 1; done

The operator adds Ann and Bo, and gets a token for each.

    api() { who=$1 method=$2 route=$3; shift 3
      curl -s -w '\n' -X $method "127.0.0.1:8080$route" -H "Authorization: Bearer $who" "$@"; }
    api $ADMIN_TOKEN POST /accounts --json '{"name": "Ann", "allowance_bytes": 5000}'
    api $ADMIN_TOKEN POST /accounts --json '{"name": "Bo", "allowance_bytes": 5000}'
    ann=$(api $ADMIN_TOKEN POST /accounts/1/token | cut -d'"' -f4)
    bo=$(api $ADMIN_TOKEN POST /accounts/2/token | cut -d'"' -f4)

Ann uploads a photo, Bo saves it, and Ann leaves. The photo is at risk until Bo agrees to hold it.

    api $ann POST /photos --json '{"title": "Harbor", "bytes": 3000}'
    api $bo PUT /saved/1 --json '{"willing": false}'
    api $ann DELETE '/me?others=keep'                  # "in_grace":1
    api $bo GET /saved/at-risk                         # Harbor, and when it will go
    api $bo PUT /saved/1 --json '{"willing": true}'    # "status":"charged_to_you"

To stop the server, run `kill $!`.

## What is proved, and what is only tested
**Three choices are proved,** for whatever the functions that make them are given.
- **Who gets a photo** (src/succession.stet). Each photo in turn goes to the earliest of its willing
  savers who still has room, and gets no holder only if none has. Nobody is given more in all than
  they had room for, or a photo that they didn't offer to hold. Taking the photos in batches, and
  looking at only the first n willing savers with room for a batch of n, picks the same holders.
- **When a lowered limit stops passing photos on** (src/succession.stet). Within one batch, it stops
  as soon as enough bytes have found new holders, and no sooner unless the batch has run out.
- **Where a photo goes in an album** (src/albums.stet). Given the other photos in order, it accepts
  just the positions from 1 to one past the end, and puts the photo after those before that position
  and ahead of the rest.

**The database checks these rules on every commit,** whichever route or job made it. The top of
src/database.stet has the full list.
- A photo has either one holder or a grace deadline.
- An account's usage is the sum of the photos that it holds, and is within its allowance.
- A photo only passes to a saver who is willing, and within any limit on what they inherit.
- No photo is left in grace while a saver is willing and has room.
- While a photo has savers, its grace period isn't cut short, and an heir can't withdraw it.
- An album has only photos that its owner has saved, and any chosen cover is one of them.

**Everything else is only tested.** That includes:
- The code and SQL around the proved choices. They find the savers and their room, put the photos in
  order, carry totals from one batch to the next, and save each choice.
- Rescues from grace, and which photo is rescued first.
- The total of each account's inherited bytes, which the database's check of the limit goes by.
- That writes which overlap end as if they had come in turn. The check on photos left in grace
  relies on that.
- That a photo which others may keep is offered to them, and never comes back to its uploader.
- That grace lasts 30 days, and that a photo which has gone is hidden at once.
- That changing a limit or a size puts no photo at risk, and changes nobody's saves or albums.
- Album order and covers, what replies say, and who may see or change what.

The tests compare the server with a plain model, and send every route generated requests and other
members' ids. They crash it during handovers, and run it with full quotas and as two copies. They
also race requests against each other, in dozens of orders for each race but not in every order.
`stet prove` checks the proofs, and `stet test --scripts` runs the tests.

## For the author of an app
### Routes
| The operator sends | With | To |
|-|-|-|
| `POST /accounts` | `name`, `allowance_bytes` | Add an account |
| `POST /accounts/:id/token` | | Get its token, which ends the last one |
| `PUT /accounts/:id/allowance` | `allowance_bytes` | Change its allowance |
| `GET /accounts` | | List the accounts and their usage |
| `PUT /photos/:id/size` | `bytes` | Correct the size of any photo that's still kept. The reply has just its `id` and `bytes`. A size that its holder's allowance has no room for gets 409 `over_allowance` |

| A member sends | With | To |
|-|-|-|
| `GET /me` | | See their allowance and usage |
| `PUT /me/inherit-limit` | `inherit_limit_bytes` | Limit how much they hold for others, and pass on what's over that |
| `DELETE /me/inherit-limit` | | Remove the limit |
| `DELETE /me` | `?others=keep` or `withdraw` | Close their account. What they inherited is passed on either way |
| `POST /photos` | `title`, `bytes` | Share a photo, which is charged to them |
| `GET /photos`, `GET /photos/:id` | Optional `?uploader_id=` on the list | Browse the catalog |
| `DELETE /photos/:id` | `?others=keep` or `withdraw` | Give up a photo that they hold. Withdrawing one that they inherited gets 409 `not_the_uploader` |
| `PUT /saved/:id` | `willing` | Save a photo, and say whether they'd hold it |
| `DELETE /saved/:id` | | Drop a photo that they don't hold |
| `GET /saved`, `GET /saved/:id` | | See each one's `status`: `charged_to_you`, `charged_to_another` or `at_risk`, and whether it's `inherited`: held by them, but uploaded by another |
| `GET /saved/at-risk` | | See those in grace, soonest first, with `grace_ends_at`, the room that they lack, `bytes_short`, and how far their limit would have to rise, `bytes_over_limit` |
| `POST /albums` | `title` | Add an album |
| `GET /albums`, `GET /albums/:id`, `DELETE /albums/:id` | | List, see or delete their albums |
| `PUT /albums/:id/photos/:photo_id` | `position` from 1, or `{}` for last | Add or move a saved photo |
| `DELETE /albums/:id/photos/:photo_id` | | Take it out of the album |
| `PUT /albums/:id/cover` | `photo_id` | Choose the cover |

An account shows its `allowance_bytes`, its `used_bytes`, the `inherited_bytes` among those, and its
`inherit_limit_bytes`, which is null for no limit. Changing the limit replies with the account, and
how many photos that `handed_over`. Giving up photos replies with how many were `handed_over`, left
`in_grace` and `removed`. A list has up to 100 `items`, and takes `limit`, and the last page's
`next` as `after`. A failure has an `error` and often a `code`.

**An uploader who has let others keep a photo can't take that back.** An heir can only pass it on,
so from then on nobody can withdraw it.

**A member keeps room for their own uploads by setting an inherit limit.** A saver has room for a
photo only if it fits both their allowance and that limit. With an allowance of 5,000 bytes, a limit
of 1,000 keeps 4,000 for uploads. If they have already inherited more, setting it passes photos on
until they're within it, and those stay in their albums. A photo that nobody can take stays with
them. They then inherit nothing while they're over the limit, and can send it again for another try.

### Retries
A write may carry an `Idempotency-Key`, so that it's safe to retry for a day. If the first try
succeeded, a retry changes nothing. It usually gets the first reply, or for a save or a change to an
album, that photo or album as it is now. An app also has to expect these:
- **409 `already_done`** means that the first try succeeded, but what it would show has gone. An
  upload gets it once its photo has been removed. Don't send it again under a new key, which would
  upload the photo again. A close gets it if it's retried while the first is still running.
- **401 for a retried close** means that the first try succeeded, since the token ended with the
  account. The one other cause is that the operator has replaced the token, and they can see whether
  the account is still there. **A close's counts can't be had again,** so if that reply is lost, the
  member can't learn how many photos were handed over, left in grace or removed.

### Waits
Writes take turns, across all copies of the server. A member's own writes come one at a time, so
overlapping changes to an album take about as long as sending them in turn. Different members'
writes run side by side, apart from those that can hand photos over: closing an account, deleting a
photo, and changing a limit, an allowance or a size. Each of those is all or nothing, and runs
alone. Other writes wait for it, and then go ahead. Reads don't wait.

Most of those take milliseconds. With a full quota of 20,000 photos, on four cores and with Postgres
at its default settings, they took this long, and held other writes up for as long:

| Request | Each photo's other savers | Took |
|-|-|-|
| A close that withdraws them | 5 | 1 s |
| A close that passes them on | 5 with room | 6 s |
| | 100 with room, out of 2,000 members | 13 to 16 s |
| | 450 with room | 17 s |
| | 100 with no room | 4 to 7 s |
| | 450 with no room | 26 s |
| | 1,000 with no room | 86 s |
| A lowered limit | 100 with room | 13 s |
| | 100 with no room | 2 to 4 s |
| A smaller size that rescues them all | None | 1 s |

Inherited photos are passed on even with `withdraw`, and then take as long as with `keep`.

**The longest wait for one such request is 5 minutes,** since it's then stopped. It gets 503 and
changes nothing, and the writes behind it go ahead. If several are queued, a write waits for them
all. It only gets 503 after 10 minutes, or if it runs alone itself, once its own 5 have gone in
waiting and running. Give clients and any proxy timeouts to suit.

**So a close can still fail if it needs over 5 minutes.** What makes one that long is savers who
have no room or aren't willing, since each has to be passed over. Going by the table, that's 20,000
photos with about 2,000 such savers each, or 40 million saves in all. That size is an estimate, and
hasn't been run. Deleting some of the photos first makes a close shorter. The same goes for a
lowered limit. slow/leaving.py and slow/popular.py try 100 savers with room and without.

## For the operator
Set `DATABASE_URL` to use a database of your own, which has to be empty the first time.
`ADMIN_TOKEN` needs at least 16 bytes. `HOST` and `PORT` default to 127.0.0.1 and 8080. Several
copies of the server may share the database, and each has up to 16 connections unless you set
`SQL_POOL`.

**Stop any copy from before writes took turns (see Waits) before you start this one,** since neither
would be safe from the other's writes.

**Correcting a photo's size** changes what its holder is charged, and they keep the photo. A smaller
size at once rescues whatever then fits, which may be the photo itself. A larger one has to fit its
holder's allowance, or the error says how far to raise that, as in `account 2 would need an
allowance of 6000 bytes`. A size that's only past their inherit limit is accepted, and leaves them
over it.

**Two things have no limit,** so admit only members whom you trust with them.
- Grace is free. A member can fill their allowance, have a friend save it all, give it up and start
  again, and nobody is charged for those photos for 30 days.
- A member can call as often as they like. Each write with an idempotency key stores about a
  kilobyte for a day, outside any quota, and each try at getting within an inherit limit may offer
  all their photos again, while everyone's writes wait. If you need a rate limit, put one in front
  of the service.

NOTES.md has the finer rules and the quotas, and AGENTS.md is for whoever changes the code.
