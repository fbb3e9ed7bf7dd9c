#!/usr/bin/env python3
"""Runs the built server with an account that's at every quota, and closes it under load. Then
an heir with a full quota of inherited photos lowers their limit, and a corrected size rescues as
many."""
from support import (
    OPERATOR, add_accounts, add_photos, add_saves, analyze, call, join, meanwhile, running_server, sql, timed_call)

PHOTOS, ALBUMS, ALBUM_SIZE, HEIRS, FANS = 20_000, 500, 1000, 5, 20_000
LONGEST_TITLE = "📷" * 200


def fill(ann, heirs, fans):
    """Ann holds every photo, each heir has saved them all, and the fans have saved photo 1."""
    photos = add_photos(ann, PHOTOS, title=LONGEST_TITLE)
    add_saves([heir.id for heir in heirs], photos)
    add_saves(fans, photos[:1])
    analyze()
    sql(f"""
        insert into album (member_id, title) select {ann.id}, '{LONGEST_TITLE}' from generate_series(1, {ALBUMS});
        insert into entry (member_id, album_id, photo_id, sort_key)
          select {ann.id}, id, n, n from album, generate_series(1, {ALBUM_SIZE}) n""")
    analyze()


def check_quotas(ann):
    def refusal(method, path, body):
        return timed_call(ann, method, path, body, [409])["code"]

    assert refusal("POST", "/photos", {"title": "x", "bytes": 1}) == "too_many_saved"
    assert refusal("POST", "/albums", {"title": "x"}) == "too_many_albums"
    assert refusal("PUT", f"/albums/1/photos/{PHOTOS}", {}) == "album_full"
    assert timed_call(ann, "GET", "/me")["used_bytes"] == PHOTOS


def use_each_route(ann):
    for path in ["/photos", "/saved", "/albums"]:
        assert len(timed_call(ann, "GET", path)["items"]) == 100
    moved = timed_call(ann, "PUT", f"/albums/1/photos/{ALBUM_SIZE}", {"position": 1})
    assert [photo["id"] for photo in moved["photos"]] == [ALBUM_SIZE, *range(1, ALBUM_SIZE)]
    timed_call(ann, "PUT", "/albums/1/cover", {"photo_id": 1})
    assert timed_call(ann, "DELETE", "/photos/1?others=withdraw")["removed"] == 1
    assert timed_call(ann, "GET", "/albums/1")["cover_photo_id"] == ALBUM_SIZE
    timed_call(ann, "DELETE", "/albums/2", allowed=[204])


def writes_to(members, allowance):
    """Actions that write the members' accounts, as a handover to them does too."""
    def write_to(member):
        return lambda: call(OPERATOR, "PUT", f"/accounts/{member.id}/allowance", {"allowance_bytes": allowance})

    return [write_to(member) for member in members]


def count_shared_out(savers, turn):
    """How many photos are with the right saver, if each took 3,000. `turn` counts photos from 0."""
    ids = [saver.id for saver in savers]
    return int(sql(f"select count(*) from photo where holder_id = (array{ids})[1 + ({turn}) / 3000]"))


def close_under_load(ann, heirs):
    with meanwhile(writes_to(heirs, 3000), 0.05):
        outcome = timed_call(ann, "DELETE", "/me?others=keep")

    assert outcome == {"handed_over": 15_000, "in_grace": 4999, "removed": 0}, outcome
    assert count_shared_out(heirs, "id - 2") == 15_000
    assert timed_call(heirs[0], "GET", "/saved/at-risk")["items"][0]["id"] == 15_002
    raised = timed_call(OPERATOR, "PUT", f"/accounts/{heirs[0].id}/allowance", {"allowance_bytes": 10**15})
    assert raised["used_bytes"] == 7999


def close_as_heir(heir):
    """The heir fills their quota with an upload, and the other heirs have no room for the rest."""
    timed_call(heir, "POST", "/photos", {"title": "x", "bytes": 1}, [201])
    assert timed_call(heir, "DELETE", "/photos/2?others=withdraw", allowed=[409])["code"] == "not_the_uploader"
    outcome = timed_call(heir, "DELETE", "/me?others=withdraw")
    assert outcome == {"handed_over": 0, "in_grace": 7999, "removed": 1}, outcome


def set_limit(member, limit):
    reply = timed_call(member, "PUT", "/me/inherit-limit", {"inherit_limit_bytes": limit})
    return reply["handed_over"], reply["inherited_bytes"]


def lower_limit_under_load():
    """The other savers' limits have room for three quarters of what the heir holds."""
    heir, savers = join("saver", 10**15), [join("saver", 10**15) for _ in range(HEIRS)]
    photos = add_photos(heir, PHOTOS, "inherited", LONGEST_TITLE)
    for saver in savers:
        call(saver, "PUT", "/me/inherit-limit", {"inherit_limit_bytes": 3000})
    add_saves([saver.id for saver in savers], photos)
    analyze()

    with meanwhile(writes_to(savers, 10**15), 0.05):
        assert set_limit(heir, 0) == (15_000, 5000)

    # The newest went first, to the earliest saver.
    assert count_shared_out(savers, f"{photos[-1]} - id") == 15_000
    assert timed_call(heir, "GET", "/saved/at-risk")["items"] == []

    # The first saver takes the rest, and then the heir's limit keeps what they give up in grace.
    assert timed_call(savers[0], "DELETE", "/me/inherit-limit")["inherited_bytes"] == 3000
    assert set_limit(heir, 0) == (5000, 0)
    assert timed_call(savers[0], "DELETE", "/me?others=keep")["in_grace"] == 8000
    assert timed_call(heir, "GET", "/saved/at-risk")["items"][0]["bytes_over_limit"] == 1
    assert timed_call(heir, "DELETE", "/me/inherit-limit")["inherited_bytes"] == 8000


def set_size(photo, size):
    assert timed_call(OPERATOR, "PUT", f"/photos/{photo}/size", {"bytes": size}) == {"id": photo, "bytes": size}


def correct_sizes_under_load():
    """One photo fills a member's allowance, and the rest of their quota of saves waits in grace."""
    member = join("member", 10**15)
    own = timed_call(member, "POST", "/photos", {"title": "x", "bytes": 1}, [201])["id"]
    set_size(own, 10**15)
    add_photos(member, PHOTOS - 1, "in grace", LONGEST_TITLE)
    analyze()

    with meanwhile(writes_to([member], 10**15), 0.05):
        set_size(own, 1)
    rescuer = timed_call(member, "GET", "/me")
    assert (rescuer["used_bytes"], rescuer["inherited_bytes"]) == (PHOTOS, PHOTOS - 1), rescuer


def shrink_popular_photo(fans):
    """Every fan has saved a photo in grace, and only the last in line has room for a byte."""
    photo = int(sql("insert into photo (title, bytes, grace_ends_at) values ('x', 3, now() + '1 day') returning id"))
    add_saves(fans, [photo])
    sql(f"update account set allowance_bytes = 1 where id = {fans[-1]}")
    for size, holder in [(10**15, ""), (2, ""), (1, str(fans[-1]))]:
        set_size(photo, size)
        assert sql(f"select holder_id from photo where id = {photo}") == holder


with running_server():
    ann, heirs = join("ann", 10**15), [join("heir", 3000) for _ in range(HEIRS)]
    fans = add_accounts(FANS, 0)
    fill(ann, heirs, fans)
    check_quotas(ann)
    use_each_route(ann)
    close_under_load(ann, heirs)
    close_as_heir(heirs[0])
    lower_limit_under_load()
    correct_sizes_under_load()
    shrink_popular_photo(fans)
