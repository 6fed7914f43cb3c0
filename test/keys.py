#!/usr/bin/env -S python3 -B
"""Plays on other keyboard layouts. A page test can't tell a key's place from what it types."""
from chromium import open_beach

with open_beach("1") as tab:
    # The first three are Russian, and the last is French.
    for place, typed, column in [("D", "в", 2), ("Z", "я", 1), ("Y", "н", 2), ("W", "z", 1)]:
        tab.press_at(place, typed)
        assert tab.has_raker_at(column, 3), f"the {place} key failed when it typed {typed}"
