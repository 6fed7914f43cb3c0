#!/usr/bin/env -S python3 -B
"""Uses the wave lists and then the keys. A page test can't see a list open or close."""
import json
import random

from chromium import NO_FRAMES, open_beach

STRIDE, REACH = 0, 1
CTRL, SHIFT = 2, 8
DRAFT = "localStorage['sand-labyrinth.draft']"


def is_open(which):
    return f"document.querySelectorAll('select')[{which}].matches(':open')"


def point(tab, selector, which, is_finger=False, down=0.5):
    box = tab.run(f"document.querySelectorAll('{selector}')[{which}].getBoundingClientRect().toJSON()")
    at = {"x": box["x"] + box["width"] / 2, "y": box["y"] + box["height"] * down}
    if is_finger:
        tab.call("Input.dispatchTouchEvent", type="touchStart", touchPoints=[at])
        tab.call("Input.dispatchTouchEvent", type="touchEnd", touchPoints=[])
    else:
        for kind in ("mousePressed", "mouseReleased"):
            tab.call("Input.dispatchMouseEvent", type=kind, button="left", clickCount=1, **at)


def use_list(tab, which, keys, is_finger=False):
    """Opens a list, and closes it by these keys, or else by another press on it."""
    point(tab, "select", which, is_finger)
    assert tab.becomes_true(is_open(which)), "the list didn't open"
    if keys:
        tab.press_named(keys)
    else:
        point(tab, "select", which)
    assert tab.becomes_true(f"!{is_open(which)}"), "the list didn't close"


def waves(tab):
    return tab.run("[...document.querySelectorAll('select')].map(it => +it.value)")


def set_unseen(tab, which, value):
    """Sets a list without giving it the focus."""
    if waves(tab)[which] != value:
        tab.run(f"""{{
          const list = document.querySelectorAll('select')[{which}];
          list.value = {value};
          list.dispatchEvent(new Event('change', {{ bubbles: true }}));
        }}""")


with open_beach("9", NO_FRAMES) as tab:
    for label in ["Beaches", "Make a beach"]:
        tab.click(label)
    assert tab.becomes_true("document.querySelector('select') != null")

    use_list(tab, STRIDE, "ArrowDown Enter")
    tab.press_named("ArrowLeft ArrowLeft")
    assert waves(tab) == [4, 4], f"the arrows set the waves to {waves(tab)}"
    assert tab.has_raker_at(3, 3)
    tab.press("zzz")
    assert tab.has_raker_at(5, 3) and waves(tab) == [3, 4]

    use_list(tab, REACH, "Escape")
    tab.press_named("ArrowUp")
    assert tab.has_raker_at(5, 2) and waves(tab) == [3, 4]

    for _ in range(40):
        tab.press_named("Tab")
        if tab.run("document.activeElement == document.querySelector('select')"):
            break
    tab.press_named("ArrowDown ArrowDown")
    assert tab.has_raker_at(5, 2) and waves(tab) == [5, 4]

    # However a pointer has used either list, each key does what it would have done without that.
    ways = [
        lambda which: use_list(tab, which, "ArrowUp Enter"),
        lambda which: use_list(tab, which, "Escape"),
        lambda which: use_list(tab, which, "Tab"),
        lambda which: use_list(tab, which, ""),
        lambda which: use_list(tab, which, "ArrowUp Enter", is_finger=True),
        lambda which: use_list(tab, which, "Escape", is_finger=True),
        lambda which: point(tab, ".gauge label", which, down=0.1),
    ]
    plain = "ArrowDown ArrowLeft a z r 2 Home End PageUp PageDown Enter Space Delete Escape"
    keys = [(key, 0) for key in plain.split()] + [("z", CTRL), ("ArrowUp", SHIFT)]
    saved = tab.run(DRAFT)

    def start_over(is_holding):
        tab.run(f"{DRAFT} = {json.dumps(saved)}")
        tab.load(tab.run("location.href"))
        assert tab.has_raker_at(5, 2)
        if is_holding:
            tab.click("Mussel")
            tab.press_named("ArrowUp")

    def effect(key, modifiers):
        tab.press_named(key, modifiers)
        words = "board.ariaLabel + document.querySelector('footer p').innerText"
        return tab.run(words), waves(tab), tab.run(f"{is_open(STRIDE)} || {is_open(REACH)}")

    draw = random.Random(1)
    for is_holding in [False, True]:
        for key, modifiers in keys:
            way, which = draw.randrange(len(ways)), draw.choice([STRIDE, REACH])
            start_over(is_holding)
            ways[way](which)
            chosen = waves(tab)[which]
            after_list = effect(key, modifiers)

            start_over(is_holding)
            set_unseen(tab, which, chosen)
            without_list = effect(key, modifiers)
            assert after_list == without_list, (key, way, which, after_list, without_list)
