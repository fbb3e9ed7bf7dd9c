#!/usr/bin/env python3
"""Gives up a full account whose photos each have 100 savers, while a few other members upload.

It takes a few minutes, so the gate doesn't run it. After `stet build`:

    DATA=$(mktemp -d) PORT=8090 PROGRAM=tmp/main kit/bin/with-database slow/popular.py
"""
import pathlib, sys, time

sys.path.append(str(pathlib.Path(__file__).parent.parent / "test"))
from support import OPERATOR, add_photos, add_saves, analyze, call, join, meanwhile, running_server, sql, timed_call

PHOTOS, FANS, BYSTANDERS = 20_000, 100, 4


def add_popular_member(fans):
    """Each fan has saved all the new member's photos, but has no room."""
    member = join("popular", PHOTOS)
    add_saves([fan.id for fan in fans], add_photos(member, PHOTOS, title="popular"))
    analyze()
    return member


def uploads_by_others():
    def upload_as(member):
        return lambda: call(member, "POST", "/photos", {"title": "x", "bytes": 1}, [201])

    return [upload_as(join("bystander", 10**6)) for _ in range(BYSTANDERS)]


def withdraw_everything(fan, leaver):
    with meanwhile(uploads_by_others(), 0.5):
        assert timed_call(leaver, "DELETE", "/me?others=withdraw")["removed"] == PHOTOS
        assert timed_call(fan, "GET", "/saved")["items"] == []

        deadline = time.time() + 300
        while sql("select count(*) from photo where title = 'popular'") != "0":
            assert time.time() < deadline, "the withdrawn photos' rows are still there"
            time.sleep(1)


def rescue_one_at_a_time(fan, leaver):
    """The fan has room for one of the photos in grace, and deleting that makes room for the next."""
    allowance = f"/accounts/{fan.id}/allowance"
    with meanwhile(uploads_by_others(), 0.5):
        assert timed_call(leaver, "DELETE", "/me?others=keep")["in_grace"] == PHOTOS
        first = timed_call(fan, "GET", "/saved/at-risk")["items"][0]["id"]
        assert timed_call(OPERATOR, "PUT", allowance, {"allowance_bytes": 1})["used_bytes"] == 1

        began = time.time()
        for photo in range(first, first + 5):
            timed_call(fan, "DELETE", f"/photos/{photo}?others=keep")
        assert time.time() - began < 5, "deleting a photo is slow"

        raised = timed_call(OPERATOR, "PUT", allowance, {"allowance_bytes": PHOTOS})
        assert raised["used_bytes"] == PHOTOS - 5


def lower_limit(fan):
    """Each of the fan's photos is offered to the other fans, but none of them has room."""
    with meanwhile(uploads_by_others(), 0.5):
        reply = timed_call(fan, "PUT", "/me/inherit-limit", {"inherit_limit_bytes": 0})
        assert (reply["handed_over"], reply["inherited_bytes"]) == (0, PHOTOS - 5), reply


def leave_as_heir(fan):
    """The fan has inherited all that they hold, so each photo is offered to the other fans."""
    with meanwhile(uploads_by_others(), 0.5):
        outcome = timed_call(fan, "DELETE", "/me?others=withdraw")
        assert outcome == {"handed_over": 0, "in_grace": PHOTOS - 5, "removed": 0}, outcome


with running_server():
    fans = [join("fan", 0) for _ in range(FANS)]
    withdraw_everything(fans[0], add_popular_member(fans))
    rescue_one_at_a_time(fans[0], add_popular_member(fans))
    lower_limit(fans[0])
    leave_as_heir(fans[0])
