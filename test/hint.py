#!/usr/bin/env -S python3 -B
"""Times the slowest hints that have been found on made beaches, for the figure in README.md,
and checks that asking again adds no wait."""
import time

from chromium import NO_FRAMES, open_beach

# Both have 7 by 6 spots and 12 steps, and draft.tests makes both from beach 18.
# After a step right, the search looks at 1,826,536 positions before it finds the way home.
NO_ROCKS = "made-74-BwYTBAIEDCM0NEAzM0MQIyBCEBMhQRAyIhFAIUFEQBFggepTaVEcU2xvdxIREhoSEwsKAgMEDA"
# After right, left, left and up, it looks at some 2,600,000.
SLOWEST = "made-74-BwYjBAQEDAMAMDAyIiIwIhEUMBFEQjAxEERAISIiEBFQmchMFl5lU2xvdyIhGRobHB0eJh4dJQ"

for code, keys, hint in [
    (NO_ROCKS, "d", "a way home from here. Step left."),
    (SLOWEST, "daaw", "Back 4 steps, where there's a sure way home. Now step left."),
]:
    with open_beach(code) as tab:
        tab.press(keys)
        began = time.monotonic()
        tab.press("h")
        assert tab.becomes_true(f'document.body.innerText.includes("{hint}")')
        print(f"The hint took {time.monotonic() - began:.1f} seconds.")


def hold_h(tab):
    for _ in range(30):
        tab.call("Input.dispatchKeyEvent", type="keyDown", key="h", code="KeyH", autoRepeat=True)


def click_hint(tab):
    for _ in range(4):
        tab.click("Hint")


def work_done(tab):
    """The page's own processor time, which a busy machine doesn't stretch as it does the clock's."""
    metrics = tab.call("Performance.getMetrics")["metrics"]
    return next(metric["value"] for metric in metrics if metric["name"] == "TaskDuration")


for ask_again in [hold_h, click_hint]:
    with open_beach(NO_ROCKS, NO_FRAMES) as tab:
        tab.call("Performance.enable", timeDomain="threadTicks")
        tab.press("d")
        began = work_done(tab)
        tab.press("h")
        once = work_done(tab) - began
        ask_again(tab)
        words = tab.run("document.querySelector('footer p').innerText")
        assert words == "There's a way home from here. Step left.", words
        tab.press("a")
        assert tab.has_raker_at(4, 3)
        in_all = work_done(tab) - began
        assert in_all < 1.5 * once, f"{ask_again.__name__} took {in_all:.1f} s, and one press {once:.1f}"
