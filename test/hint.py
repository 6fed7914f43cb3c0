#!/usr/bin/env -S python3 -B
"""Times the slowest hint that's been found on a made beach, which README.md gives."""
import time

from chromium import open_beach

# It has 7 by 6 spots, no rock and 12 steps. After a step right, the search looks at 1,826,536
# positions before it finds the way home.
SLOWEST = "made-74-BwYTBAIEDCM0NEAzM0MQIyBCEBMhQRAyIhFAIUFEQBFggepTaVEcU2xvdxIREhoSEwsKAgMEDA"

with open_beach(SLOWEST) as tab:
    tab.press("d")
    began = time.monotonic()
    tab.press("h")
    assert tab.becomes_true("document.body.innerText.includes('a way home from here. Step left.')")
    print(f"The hint took {time.monotonic() - began:.1f} seconds.")
