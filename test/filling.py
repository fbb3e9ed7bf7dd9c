#!/usr/bin/env python3
"""Fills albums several photos at a time, while a stranger uploads."""
from support import add_photos, call, fill_album, join, meanwhile, running_server

ALBUM_SIZE, ALBUMS = 1000, 25

with running_server():
    ann, cy = join("ann", ALBUM_SIZE), join("cy", 10**6)
    photos = add_photos(ann, ALBUM_SIZE)
    with meanwhile([lambda: call(cy, "POST", "/photos", {"title": "x", "bytes": 1}, [201])], 0.1):
        for _ in range(ALBUMS):
            fill_album(ann, photos, 6)
