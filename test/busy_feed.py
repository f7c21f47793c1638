#!/usr/bin/env python3
"""A buyer watches 100 homes, while a feed keeps sending 20 others their unchanged bodies.

To try another size, pass the number of homes and of edits.
"""
import sys

from support.large import add_homes, add_unchanged_edits, promptly
from support.service import account, call, running

homes, edits = map(int, sys.argv[1:] or (120, 140_000))

with running():
    _, buyer = account("agent"), account("buyer")
    add_homes(homes)
    for listing in range(1, 101):
        call(buyer, "PUT", f"/marks/{listing}", {"mark": "watched"})
    marks = call(buyer, "GET", "/marks")
    assert len(marks["items"]) == 100

    add_unchanged_edits(edits, range(homes - 19, homes + 1))
    assert promptly(buyer, "GET", "/marks") == marks
    assert promptly(buyer, "PUT", "/marks/1", {"mark": "watched"}) == marks["items"][0]
