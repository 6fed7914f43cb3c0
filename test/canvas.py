#!/usr/bin/env -S python3 -B
"""Disturbs the canvases as a browser can, and sees that the picture comes back."""
from chromium import open_beach

# Each is a width and a pixel ratio.
SCREENS = [(400, 1), (400, 2), (440, 2)]
CANVASES = "[...document.querySelectorAll('canvas')]"
PICTURE = f"{CANVASES}.map(canvas => canvas.toDataURL()).join()"


def set_screen(tab, width, pixel_ratio):
    screen = {"width": width, "height": 700, "deviceScaleFactor": pixel_ratio, "mobile": False}
    tab.call("Emulation.setDeviceMetricsOverride", **screen)


def wipe(tab, name):
    """Does what Chromium does to a canvas after its GPU has been reset."""
    tab.run(f"""{{
      const canvas = document.getElementById("{name}");
      canvas.dispatchEvent(new Event("contextlost"));
      canvas.getContext("2d").reset();
      canvas.dispatchEvent(new Event("contextrestored"));
    }}""")


def picture_from_scratch(tab, width, pixel_ratio):
    set_screen(tab, width, pixel_ratio)
    tab.load(tab.run("location.href"))
    assert tab.becomes_true(f"window.scene?.width == {width * pixel_ratio}")
    return tab.run(PICTURE)


def shows(tab, picture):
    return tab.becomes_true(f"{PICTURE} == '{picture}'")


with open_beach("9") as tab:
    # With less motion, the picture holds still.
    stillness = {"name": "prefers-reduced-motion", "value": "reduce"}
    tab.call("Emulation.setEmulatedMedia", features=[stillness])
    pictures = {screen: picture_from_scratch(tab, *screen) for screen in SCREENS}
    for screen, picture in pictures.items():
        set_screen(tab, *screen)
        assert shows(tab, picture), f"the picture is wrong after a move to {screen}"
        for name in tab.run(f"{CANVASES}.map(canvas => canvas.id)"):
            wipe(tab, name)
            assert shows(tab, picture), f"the {name} didn't come back"
