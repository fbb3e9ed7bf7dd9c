#!/usr/bin/env python3
"""Closes a full account whose photos each have 100 savers with room, while another member saves them.

It takes a few minutes, so the gate doesn't run it. After `stet build`:

    DATA=$(mktemp -d) PORT=8090 PROGRAM=tmp/main kit/bin/with-database slow/leaving.py
"""
import pathlib, sys

sys.path.append(str(pathlib.Path(__file__).parent.parent / "test"))
from support import add_accounts, add_photos, analyze, call, join, meanwhile, running_server, sql, timed_call

PHOTOS, SAVERS, MEMBERS = 20_000, 100, 2000


def add_savers():
    """Each photo gets its savers from among the members, who each come first for a few."""
    first = add_accounts(MEMBERS, 10**6)[0]
    sql(f"""
        insert into save (member_id, photo_id, willing)
          select {first} + (photo.id * 7 + place * 19) % {MEMBERS}, photo.id, true
          from generate_series(1, {SAVERS}) place, photo order by place, photo.id""")
    analyze()


def leave(ann, cy, photos):
    def save():
        call(cy, "PUT", f"/saved/{photos.pop()}", {"willing": True}, [200, 404])

    with meanwhile([save], 2) as times:
        outcome = timed_call(ann, "DELETE", "/me?others=keep")
    print(f"{max(times):6.2f} s  the longest save")
    assert outcome == {"handed_over": PHOTOS, "in_grace": 0, "removed": 0}, outcome


with running_server():
    ann, cy = join("ann", PHOTOS), join("cy", PHOTOS)
    photos = add_photos(ann, PHOTOS)
    add_savers()
    leave(ann, cy, photos)
