#!/usr/bin/env -S python3 -B
"""Uses the wave lists and then the keys. A page test can't see a list open or close."""
from chromium import NO_FRAMES, open_beach

STRIDE, REACH = 0, 1


def is_open(which):
    return f"document.querySelectorAll('select')[{which}].matches(':open')"


def point(tab, selector, which, is_finger=False, down=0.5):
    box = tab.run(f"document.querySelectorAll('{selector}')[{which}].getBoundingClientRect().toJSON()")
    at = {"x": box["x"] + box["width"] / 2, "y": box["y"] + box["height"] * down}
    if is_finger:
        tab.call("Input.dispatchTouchEvent", type="touchStart", touchPoints=[at])
        tab.call("Input.dispatchTouchEvent", type="touchEnd", touchPoints=[])
    else:
        for kind in ("mousePressed", "mouseReleased"):
            tab.call("Input.dispatchMouseEvent", type=kind, button="left", clickCount=1, **at)


def use_list(tab, which, keys, is_finger=False):
    """Opens a list, and closes it by these keys, or else by another press on it."""
    point(tab, "select", which, is_finger)
    assert tab.becomes_true(is_open(which)), "the list didn't open"
    if keys:
        tab.press_named(keys)
    else:
        point(tab, "select", which)
    assert tab.becomes_true(f"!{is_open(which)}"), "the list didn't close"


def waves(tab):
    return tab.run("[...document.querySelectorAll('select')].map(it => +it.value)")


with open_beach("9", NO_FRAMES) as tab:
    for label in ["Beaches", "Make a beach"]:
        tab.click(label)
    assert tab.becomes_true("document.querySelector('select') != null")

    use_list(tab, STRIDE, "ArrowDown Enter")
    tab.press_named("ArrowLeft ArrowLeft")
    assert waves(tab) == [4, 4], f"the arrows set the waves to {waves(tab)}"
    assert tab.has_raker_at(3, 3)
    tab.press("zzz")
    assert tab.has_raker_at(5, 3) and waves(tab) == [3, 4]

    use_list(tab, REACH, "Escape")
    tab.press_named("ArrowUp")
    assert tab.has_raker_at(5, 2) and waves(tab) == [3, 4]

    for _ in range(40):
        tab.press_named("Tab")
        if tab.run("document.activeElement == document.querySelector('select')"):
            break
    tab.press_named("ArrowDown ArrowDown")
    assert tab.has_raker_at(5, 2) and waves(tab) == [5, 4]
