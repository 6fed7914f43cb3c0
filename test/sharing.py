#!/usr/bin/env -S python3 -B
"""Makes and shares a beach in a browser that will neither store nor copy anything."""
import json

from chromium import open_beach

REFUSE_ALL = """
const refuse = () => { throw new DOMException("denied", "SecurityError") };
Object.defineProperty(window, "localStorage", { get: refuse });
navigator.clipboard.writeText = navigator.clipboard.write = async () => refuse();
document.execCommand = () => false;
"""

# Each of these 30 characters is several code points, in an alphabet that's written right to left.
NAME = "שָׁ" * 29 + "👩‍👩‍👧"


def says(tab, words):
    return tab.becomes_true(f"document.body.innerText.includes({json.dumps(words)})")


with open_beach("1", REFUSE_ALL) as tab:
    for label in ["Beaches", "Make a beach", "Record"]:
        tab.click(label)
    tab.press("dwd")
    tab.click("Set the scallop's bowl")
    assert says(tab, "Name your beach")
    tab.run("document.querySelector('input').focus()")
    tab.call("Input.insertText", text=NAME)
    tab.click("Finish")
    tab.click("Copy link")
    assert says(tab, "This browser wouldn't copy the link.")
    assert not tab.run("document.body.innerText.includes('Link copied')")

    tab.load(tab.run("location.href"))
    assert says(tab, NAME)
    tab.press("dwd")
    assert says(tab, "Solved in 3 steps")
