#!/usr/bin/env -S python3 -B
"""Times the slowest hints that have been found on made beaches, for the figure in README.md."""
import time

from chromium import open_beach

# Both have 7 by 6 spots and 12 steps, and draft.tests makes both from beach 18.
# After a step right, the search looks at 1,826,536 positions before it finds the way home.
NO_ROCKS = "made-74-BwYTBAIEDCM0NEAzM0MQIyBCEBMhQRAyIhFAIUFEQBFggepTaVEcU2xvdxIREhoSEwsKAgMEDA"
# After right, left, left and up, it looks at some 2,600,000.
SLOWEST = "made-74-BwYjBAQEDAMAMDAyIiIwIhEUMBFEQjAxEERAISIiEBFQmchMFl5lU2xvdyIhGRobHB0eJh4dJQ"

for code, keys, hint in [
    (NO_ROCKS, "d", "a way home from here. Step left."),
    (SLOWEST, "daaw", "Back 4 steps, where there's a sure way home. Now step left."),
]:
    with open_beach(code) as tab:
        tab.press(keys)
        began = time.monotonic()
        tab.press("h")
        assert tab.becomes_true(f'document.body.innerText.includes("{hint}")')
        print(f"The hint took {time.monotonic() - began:.1f} seconds.")
