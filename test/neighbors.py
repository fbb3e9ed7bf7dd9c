#!/usr/bin/env python3
"""Has members change their albums in every way at once, through two copies of the built server.
Meanwhile strangers use other routes, one of them slowly, and withdraw photos from those albums."""
import random, time

from support import PORT, add_photos, call, check_album, fill_album, join, meanwhile, running_server, send, sql

ARRANGERS, IN_FLIGHT, ALBUM_SIZE, SECONDS = 3, 12, 500, 10
PORTS = (PORT, PORT + 1)

# It stands for any write that takes a while, and so overlaps with hundreds of others.
SLOW_UPLOADS = """
    create function dawdle() returns trigger language plpgsql as $$
      begin perform pg_sleep(3); return null; end $$;
    create trigger dawdle after insert on photo for each row when (new.title = 'slow')
      execute function dawdle()"""


def expect(statuses, token, method, path, body=None):
    status, reply = send(token, method, path, body, random.choice(PORTS))
    assert status in statuses, (method, path, body, status, reply)
    return reply


class Arranger:
    def __init__(self, borrowed):
        self.token = join("arranger", 10**6)
        self.photos = add_photos(self.token, ALBUM_SIZE)
        for photo in borrowed:
            expect([200], self.token, "PUT", f"/saved/{photo}", {"willing": False})
        self.album = fill_album(self.token, borrowed + self.photos, 1)

    def move(self):
        path = f"/albums/{self.album}/photos/{random.choice(self.photos)}"
        expect([200], self.token, "PUT", path, {"position": random.randint(1, ALBUM_SIZE)})

    def choose_cover(self):
        expect([200], self.token, "PUT", f"/albums/{self.album}/cover", {"photo_id": random.choice(self.photos)})

    def pass_through(self):
        """A new photo goes into the album and a new one, and leaves each in its own way."""
        photo = expect([201], self.token, "POST", "/photos", {"title": "x", "bytes": 1})["id"]
        other = expect([201], self.token, "POST", "/albums", {"title": "x"})["id"]
        for album in [self.album, other]:
            expect([200], self.token, "PUT", f"/albums/{album}/photos/{photo}", {"position": 1})
        expect([204], self.token, "DELETE", f"/albums/{self.album}/photos/{photo}")
        expect([204], self.token, "DELETE", f"/albums/{other}")

    def step(self):
        random.choice([self.move] * 4 + [self.choose_cover, self.pass_through])()


with running_server(), running_server(PORT + 1):
    sql(SLOW_UPLOADS)
    lender, slow, cy = (join(name, 10**6) for name in ["lender", "slow", "cy"])
    lent = add_photos(lender, 20)
    arrangers = [Arranger(lent) for _ in range(ARRANGERS)]

    def browse():
        expect([201], cy, "POST", "/photos", {"title": "x", "bytes": 1})
        expect([200], cy, "PUT", f"/saved/{random.choice(arrangers[0].photos)}", {"willing": True})
        expect([200], cy, "GET", "/saved")

    with meanwhile([each.step for each in arrangers] * IN_FLIGHT, 0) as steps, meanwhile([browse], 0.1):
        expect([201], slow, "POST", "/photos", {"title": "slow", "bytes": 1})
        for photo in lent:
            time.sleep(SECONDS / len(lent))
            expect([200], lender, "DELETE", f"/photos/{photo}?others=withdraw")

    print(f"{len(steps)} steps, the longest in {max(steps):.2f} s")
    for each in arrangers:
        check_album(each.token, each.album, each.photos)

# The servers' sessions have ended, so they have reported their counts.
assert sql("select deadlocks from pg_stat_database where datname = current_database()") == "0"
