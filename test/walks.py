#!/usr/bin/env -S python3 -B
"""Plays on a page that the browser has frozen and thawed, and on one that may store nothing."""
from chromium import open_beach

NO_STORAGE = """Object.defineProperty(window, "localStorage", {
  get() { throw new DOMException("denied", "SecurityError") },
})"""

with open_beach("1") as tab:
    elsewhere = tab.run("location.href") + "&again"

    # A beach that was left standing won starts afresh.
    tab.press("dwd")
    assert tab.has_raker_at(3, 2)
    tab.load(elsewhere)
    tab.go_back()
    assert tab.has_raker_at(1, 3), "the won beach didn't start afresh"

    # Any other shows its latest walk.
    tab.press("d")
    tab.load(elsewhere)
    assert tab.has_raker_at(2, 3)
    tab.press("w")
    tab.go_back()
    assert tab.has_raker_at(2, 2), "the step on the other page was lost"

with open_beach("1", NO_STORAGE) as tab:
    tab.press("dwd")
    assert tab.becomes_true("document.body.innerText.includes('Solved in 3 steps')")
