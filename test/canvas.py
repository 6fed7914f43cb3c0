#!/usr/bin/env -S python3 -B
"""Disturbs the canvases as a browser can, and sees that the picture comes back."""
from chromium import open_beach


def set_screen(tab, width, pixel_ratio):
    screen = {"width": width, "height": 600, "deviceScaleFactor": pixel_ratio, "mobile": False}
    tab.call("Emulation.setDeviceMetricsOverride", **screen)


def wipe(tab, name):
    """Does what Chromium does to a canvas after its GPU has been reset."""
    tab.run(f"""{{
      const canvas = document.getElementById("{name}");
      canvas.dispatchEvent(new Event("contextlost"));
      canvas.getContext("2d").reset();
      canvas.dispatchEvent(new Event("contextrestored"));
    }}""")


HAS_GROOVES = "grooves.getContext('2d').getImageData(0, 0, 400, 600).data.some(byte => byte)"

with open_beach("9") as tab:
    set_screen(tab, 400, 1)
    assert tab.becomes_true(f"grooves.width == 400 && {HAS_GROOVES}")
    wipe(tab, "grooves")
    assert tab.becomes_true(HAS_GROOVES), "the grooves didn't come back"
