#!/usr/bin/env python3
"""Moves the photos of a full album several at a time, as a member's app would."""
import random

from support import add_photos, call, check_album, fill_album, join, place_all, running_server

ALBUM_SIZE, MOVES = 1000, 300

with running_server():
    ann, pick = join("ann", ALBUM_SIZE), random.Random(1)
    photos = add_photos(ann, ALBUM_SIZE)
    album, cover = fill_album(ann, photos, 1), pick.choice(photos)
    call(ann, "PUT", f"/albums/{album}/cover", {"photo_id": cover})

    def move(in_flight):
        places = {photo: {"position": pick.randint(1, ALBUM_SIZE)} for photo in pick.sample(photos, MOVES)}
        took = place_all(ann, album, places, in_flight)
        assert check_album(ann, album, photos) == cover
        return took

    for in_flight in [6, 32]:
        in_turn = move(1)
        assert move(in_flight) <= 3 * in_turn
