#!/usr/bin/env -S python3 -B
"""Plays on other keyboard layouts. A page test can't tell a key's place from what it types."""
from chromium import NO_FRAMES, open_beach

CTRL, SHIFT = 2, 8

# What each layout types at these places. Q and X have no command on a US keyboard.
PLACES = "WASDZYRHQX"
NOT_LATIN = {"Russian": "цфывянкрйч", "Arabic": "صشسيئغقاضء", "Thai": "ไฟหกผ\u0e31พ\u0e49ๆป"}
LATIN = {"French": "zqsdwyrhax", "German": "wasdyzrhqx", "Turkish F": "guiejdıtfö"}


def effect(tab, place, letter, modifiers):
    """Tries a key, and then Redo, from a position where each command does something different."""
    words = "board.ariaLabel + document.querySelector('footer p').innerText"
    tab.press("rwdsazz")
    tab.press_at(place, letter.upper() if modifiers & SHIFT else letter, modifiers)
    after_key = tab.run(words)
    tab.press("y")
    return after_key, tab.run(words)


with open_beach("5", NO_FRAMES) as tab:
    wrong = []

    # Doing nothing counts as one of the effects.
    for modifiers, effects in [(0, 9), (SHIFT, 1), (CTRL, 2), (CTRL | SHIFT, 2)]:
        on_us = {place: effect(tab, place, place.lower(), modifiers) for place in PLACES}
        assert len(set(on_us.values())) == effects
        for layout, letters in {**NOT_LATIN, **LATIN}.items():
            for place, letter in zip(PLACES, letters):
                acts_as = letter.upper() if layout in LATIN else place
                if effect(tab, place, letter, modifiers) != on_us.get(acts_as, on_us["X"]):
                    wrong.append((layout, place, modifiers))

    assert not wrong, f"{len(wrong)} keys did the wrong thing: {wrong}"

with open_beach("1") as tab:
    # The first three are Russian, and the last is French.
    for place, typed, column in [("D", "в", 2), ("Z", "я", 1), ("Y", "н", 2), ("W", "z", 1)]:
        tab.press_at(place, typed)
        assert tab.has_raker_at(column, 3), f"the {place} key failed when it typed {typed}"
