#!/usr/bin/env python3
"""Has a crowd trade a few photos through two copies of the built server, all at the same time."""
import collections, math, random, time
from concurrent.futures import ThreadPoolExecutor

from support import OPERATOR, call, join, running_server, send, sql

MEMBERS, STEPS = 8, 250

# Each finds the rows that break a rule. They're written apart from the database's own checks.
BROKEN = {
    "a photo is in grace though a saver could hold it": """
        select photo.id from photo, save, account
        where grace_ends_at > now() and photo_id = photo.id and member_id = account.id and willing
          and bytes + (select coalesce(sum(bytes), 0) from photo where holder_id = account.id)
            <= allowance_bytes
          and (inherit_limit_bytes is null or bytes + inherited_bytes <= inherit_limit_bytes)""",
    "an account's used bytes aren't the sum of its photos": """
        select id from account
        where used_bytes <> (select coalesce(sum(bytes), 0) from photo where holder_id = account.id)""",
    "an account's inherited bytes aren't the sum of its inherited photos": """
        select id from account where inherited_bytes <> (
          select coalesce(sum(bytes), 0) from photo
          where holder_id = account.id and uploader_id is distinct from account.id)""",
    "a photo has no savers": "select id from photo except select photo_id from save",
    "an account holds more than its allowance": """
        select id from account
        where allowance_bytes < (select sum(bytes) from photo where holder_id = account.id)""",
}


class Member:
    def __init__(self, seed, uploads):
        self.random, self.uploads, self.tally = random.Random(seed), uploads, collections.Counter()
        self.join()

    def join(self):
        self.account, self.own_uploads, self.most_inherited = join("member", 8), set(), math.inf
        self.album = call(self.account, "POST", "/albums", {"title": "x"}, [201])["id"]

    def save(self, photo, willing):
        path = f"/saved/{photo}"
        status, reply = send(self.account, "PUT", path, {"willing": willing})
        if status == 409 and reply["code"] == "already_done":
            # It was saved, and then withdrawn before the reply was read.
            call(self.account, "GET", path, allowed=[404])
        else:
            assert status in [200, 404], (path, status, reply)

    def delete(self, photo, others):
        """Nobody else can take a photo from its holder, so the answer is certain."""
        path = f"/photos/{photo}?others={others}"
        if others == "withdraw" and photo not in self.own_uploads:
            call(self.account, "DELETE", path, allowed=[409])
        else:
            self.tally.update(call(self.account, "DELETE", path))

    def change_limit(self, limit):
        if limit is None:
            call(self.account, "DELETE", "/me/inherit-limit")
            self.most_inherited = math.inf
        else:
            reply = call(self.account, "PUT", "/me/inherit-limit", {"inherit_limit_bytes": limit})
            self.most_inherited = max(limit, reply["inherited_bytes"])
            return reply["handed_over"]

    def check_limit(self):
        assert call(self.account, "GET", "/me")["inherited_bytes"] <= self.most_inherited

    def push_away(self, photos):
        """Lowers and removes the limit by turns. Returns how many photos that passed on."""
        handed_over = 0
        for _ in range(10):
            handed_over += self.change_limit(self.random.randrange(3))
            self.check_limit()
            saved = call(self.account, "GET", "/saved")["items"]
            assert {photo["id"] for photo in saved if photo["status"] != "at_risk"} == photos, saved
            self.change_limit(None)
        return handed_over

    def step(self):
        pick = self.random
        if pick.randrange(8) == 0:
            self.change_limit(pick.choice([None, None, None, 0, 0, 2, 5]))
        self.check_limit()

        saved = call(self.account, "GET", "/saved")["items"]
        held = [photo["id"] for photo in saved if photo["status"] == "charged_to_you"]
        photo = pick.choice(self.uploads[-4:] + [photo["id"] for photo in saved[:4]])
        others = "keep" if pick.randrange(6) else "withdraw"
        kind = pick.randrange(40)
        if kind < 6:
            body = {"title": "x", "bytes": pick.randint(1, 5)}
            reply = call(self.account, "POST", "/photos", body, [201, 409])
            if "error" not in reply:
                self.uploads.append(reply["id"])
                self.own_uploads.add(reply["id"])
        elif kind < 22:
            self.save(photo, pick.random() < 0.5)
        elif kind < 25:
            call(self.account, "DELETE", f"/saved/{photo}", allowed=[204, 404, 409])
        elif kind < 28:
            call(self.account, "PUT", f"/albums/{self.album}/photos/{photo}", {"position": 1}, [200, 404])
        elif kind < 32:
            body = {"allowance_bytes": pick.randrange(14)}
            call(OPERATOR, "PUT", f"/accounts/{self.account.id}/allowance", body, [200, 409])
        elif kind == 32:
            self.tally.update(call(self.account, "DELETE", f"/me?others={others}"))
            self.join()
        elif held:
            self.delete(pick.choice(held), others)

    def play(self):
        for _ in range(STEPS):
            self.step()
        return self.tally


def check_rules():
    for rule, query in BROKEN.items():
        assert (ids := sql(query)) == "", (rule, ids)


def check_rules_during(plays):
    while not all(play.done() for play in plays):
        check_rules()
        time.sleep(0.1)
    check_rules()


def push_photos_around(pool):
    """Four new members have saved the same photos, and all keep passing them to each other."""
    members, leaver = [Member(seed, []) for seed in range(4)], join("leaver", 12)
    body = {"title": "x", "bytes": 1}
    photos = {call(leaver, "POST", "/photos", body, [201])["id"] for _ in range(12)}
    for member in members:
        for photo in photos:
            member.save(photo, True)
    assert call(leaver, "DELETE", "/me?others=keep")["handed_over"] == 12

    handed_over = sum(pool.map(lambda member: member.push_away(photos), members))
    print({"passed on by limits": handed_over})
    assert handed_over > 0
    check_rules()


def correct_sizes(pool):
    """Four new members inherit and pass on the same photos while the operator changes their sizes.
    That may take a member over their limit, so it's kept apart from the steps that check limits."""
    members, leaver = [Member(seed, []) for seed in range(4)], join("leaver", 24)
    body = {"title": "x", "bytes": 2}
    photos = [call(leaver, "POST", "/photos", body, [201])["id"] for _ in range(12)]
    for member in members:
        for photo in photos:
            member.save(photo, True)

    def play(member):
        accepted = 0
        for step in range(60):
            photo, size = member.random.choice(photos), {"bytes": member.random.randint(1, 6)}
            accepted += "error" not in call(OPERATOR, "PUT", f"/photos/{photo}/size", size, [200, 409])
            if step % 4 == 0:
                member.change_limit(member.random.choice([None, 2, 5]))
            saved = call(member.account, "GET", "/saved")["items"]
            assert [photo["id"] for photo in saved] == photos[::-1], saved
        return accepted

    plays = [pool.submit(play, member) for member in members]
    call(leaver, "DELETE", "/me?others=keep")
    check_rules_during(plays)
    accepted = sum(each.result() for each in plays)
    print({"sizes corrected": accepted})
    assert 0 < accepted < 4 * 60


with running_server(), running_server(), ThreadPoolExecutor(MEMBERS) as pool:
    uploads = [0]
    plays = [pool.submit(Member(seed, uploads).play) for seed in range(MEMBERS)]
    check_rules_during(plays)
    tally = sum((play.result() for play in plays), collections.Counter())
    print(dict(tally))
    assert all(tally[end] > 0 for end in ["handed_over", "in_grace", "removed"]), tally
    push_photos_around(pool)
    correct_sizes(pool)
