#!/usr/bin/env python3
"""Has members change their albums in every way at once, through two copies of the built server.
Meanwhile strangers use other routes, one of them slowly, and withdraw photos from those albums."""
import random, time

from support import add_photos, call, check_album, fill_album, join, meanwhile, running_server, sql

ARRANGERS, IN_FLIGHT, ALBUM_SIZE, SECONDS = 3, 12, 500, 10

# It stands for any write that takes a while, and so overlaps with hundreds of others.
SLOW_UPLOADS = """
    create function dawdle() returns trigger language plpgsql as $$
      begin perform pg_sleep(3); return null; end $$;
    create trigger dawdle after insert on photo for each row when (new.title = 'slow')
      execute function dawdle()"""


class Arranger:
    def __init__(self, borrowed):
        self.member = join("arranger", 10**6)
        self.photos = add_photos(self.member, ALBUM_SIZE)
        for photo in borrowed:
            call(self.member, "PUT", f"/saved/{photo}", {"willing": False})
        self.album = fill_album(self.member, borrowed + self.photos, 1)

    def move(self):
        path = f"/albums/{self.album}/photos/{random.choice(self.photos)}"
        call(self.member, "PUT", path, {"position": random.randint(1, ALBUM_SIZE)})

    def choose_cover(self):
        call(self.member, "PUT", f"/albums/{self.album}/cover", {"photo_id": random.choice(self.photos)})

    def pass_through(self):
        """A new photo goes into the album and a new one, and leaves each in its own way."""
        photo = call(self.member, "POST", "/photos", {"title": "x", "bytes": 1}, [201])["id"]
        other = call(self.member, "POST", "/albums", {"title": "x"}, [201])["id"]
        for album in [self.album, other]:
            call(self.member, "PUT", f"/albums/{album}/photos/{photo}", {"position": 1})
        call(self.member, "DELETE", f"/albums/{self.album}/photos/{photo}", allowed=[204])
        call(self.member, "DELETE", f"/albums/{other}", allowed=[204])

    def step(self):
        random.choice([self.move] * 4 + [self.choose_cover, self.pass_through])()


with running_server(), running_server():
    sql(SLOW_UPLOADS)
    lender, slow, cy = (join(name, 10**6) for name in ["lender", "slow", "cy"])
    lent = add_photos(lender, 20)
    arrangers = [Arranger(lent) for _ in range(ARRANGERS)]

    def browse():
        call(cy, "POST", "/photos", {"title": "x", "bytes": 1}, [201])
        call(cy, "PUT", f"/saved/{random.choice(arrangers[0].photos)}", {"willing": True})
        call(cy, "GET", "/saved")

    with meanwhile([each.step for each in arrangers] * IN_FLIGHT, 0) as steps, meanwhile([browse], 0.1):
        call(slow, "POST", "/photos", {"title": "slow", "bytes": 1}, [201])
        for photo in lent:
            time.sleep(SECONDS / len(lent))
            call(lender, "DELETE", f"/photos/{photo}?others=withdraw")

    print(f"{len(steps)} steps, the longest in {max(steps):.2f} s")
    for each in arrangers:
        check_album(each.member, each.album, each.photos)

# The servers' sessions have ended, so they have reported their counts.
assert sql("select deadlocks from pg_stat_database where datname = current_database()") == "0"
