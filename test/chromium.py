"""Opens the built site in Chromium, for what a page test can't see or do."""
import contextlib
import functools
import http.server
import json
import os
import pathlib
import shutil
import subprocess
import tempfile
import threading
import time

# Without this first script, each press waits for a frame to be painted.
NO_FRAMES = "window.requestAnimationFrame = () => 0"

# Each key's number, and what it types.
NAMED_KEYS = {
    "Tab": (9, ""), "Enter": (13, "\r"), "Escape": (27, ""), "Space": (32, " "),
    "PageUp": (33, ""), "PageDown": (34, ""), "End": (35, ""), "Home": (36, ""), "Delete": (46, ""),
    "ArrowLeft": (37, ""), "ArrowUp": (38, ""), "ArrowRight": (39, ""), "ArrowDown": (40, ""),
}


class QuietHandler(http.server.SimpleHTTPRequestHandler):
    def log_message(self, *_):
        pass


class Tab:
    """Speaks the DevTools protocol, whose messages are JSON that ends in a zero byte."""

    def __init__(self, process):
        self.process, self.calls, self.session = process, 0, {}
        self.finished_loads, self.thaws = set(), 0
        target = self.call("Target.createTarget", url="about:blank")
        self.session = self.call("Target.attachToTarget", flatten=True, **target)
        self.call("Page.enable")
        self.call("Page.setLifecycleEventsEnabled", enabled=True)

    def call(self, method, **params):
        self.calls += 1
        message = {"id": self.calls, "method": method, "params": params, **self.session}
        self.process.stdin.write(json.dumps(message).encode() + b"\0")
        self.process.stdin.flush()
        while (reply := self.receive()).get("id") != self.calls:
            pass
        assert "result" in reply, reply
        return reply["result"]

    def receive(self):
        text = bytearray()
        while (byte := self.process.stdout.read(1)) != b"\0":
            assert byte, "Chromium has stopped"
            text += byte
        message = json.loads(text)
        if message.get("method") == "Page.lifecycleEvent" and message["params"]["name"] == "load":
            self.finished_loads.add(message["params"]["loaderId"])
        if message.get("params", {}).get("type") == "BackForwardCacheRestore":
            self.thaws += 1
        return message

    def load(self, url):
        """Waits without polling, as Chromium refuses a script that arrives between two pages."""
        load = self.call("Page.navigate", url=url)["loaderId"]
        while load not in self.finished_loads:
            self.receive()

    def go_back(self):
        """Waits for the page before the last `load`, which Chromium may thaw or load again."""
        before = (self.thaws, len(self.finished_loads))
        history = self.call("Page.getNavigationHistory")
        entry = history["entries"][history["currentIndex"] - 1]
        self.call("Page.navigateToHistoryEntry", entryId=entry["id"])
        while (self.thaws, len(self.finished_loads)) == before:
            self.receive()

    def run(self, script):
        reply = self.call("Runtime.evaluate", expression=script, returnByValue=True)
        assert "exceptionDetails" not in reply, reply
        return reply["result"].get("value")

    def becomes_true(self, script, seconds=30):
        deadline = time.monotonic() + seconds
        while not self.run(script):
            if time.monotonic() > deadline:
                return False
            time.sleep(0.02)
        return True

    def press(self, keys):
        for key in keys:
            self.press_at(key.upper(), key)

    def press_at(self, place, typed, modifiers=0):
        """Presses the key that bears the letter `place` on a US keyboard."""
        key = {"key": typed, "code": f"Key{place}", "modifiers": modifiers}
        for kind in ("keyDown", "keyUp"):
            self.call("Input.dispatchKeyEvent", type=kind, **key)

    def press_named(self, names, modifiers=0):
        """Presses keys so that the browser's own controls act on them too."""
        for name in names.split():
            code, text = NAMED_KEYS.get(name) or (ord(name.upper()), name)
            key = {"key": " " if name == "Space" else name, "modifiers": modifiers}
            key["windowsVirtualKeyCode"] = code
            self.call("Input.dispatchKeyEvent", type="keyDown", text=text, **key)
            self.call("Input.dispatchKeyEvent", type="keyUp", **key)

    def click(self, label):
        button = f"""[...document.querySelectorAll('button')]
          .find(it => (it.ariaLabel ?? it.textContent) == {json.dumps(label)})"""
        assert self.becomes_true(f"{button} != null"), f"there's no {label} button"
        self.run(f"{button}.click()")

    def has_raker_at(self, column, row):
        words = f"The raker is at column {column}, row {row}."
        return self.becomes_true(f"window.board?.ariaLabel.startsWith('{words}')")


@contextlib.contextmanager
def open_beach(code, first_script=""):
    handler = functools.partial(QuietHandler, directory=os.environ["SITE"])
    server = http.server.ThreadingHTTPServer(("127.0.0.1", 0), handler)
    threading.Thread(target=server.serve_forever, daemon=True).start()
    profile = tempfile.mkdtemp()
    command = [os.environ.get("CHROME_PATH") or "chromium", f"--user-data-dir={profile}"]
    command += ["--headless", "--remote-debugging-pipe", "--disable-background-networking"]
    if os.geteuid() == 0:
        command.append("--no-sandbox")  # Chromium has no sandbox for root.

    # Chromium's pipes are descriptors 3 and 4.
    process = subprocess.Popen(
        ["sh", "-c", 'exec "$@" 3<&0 4>&1 >/dev/null 2>&1', "sh", *command],
        stdin=subprocess.PIPE,
        stdout=subprocess.PIPE,
    )
    watchdog = threading.Timer(240, process.kill)
    watchdog.start()
    try:
        tab = Tab(process)
        tab.call("Page.addScriptToEvaluateOnNewDocument", source=first_script)
        tab.load(f"http://127.0.0.1:{server.server_port}/?beach={code}")
        assert tab.becomes_true("document.querySelector('#board') != null"), "the page didn't open"
        yield tab
    finally:
        process.terminate()
        process.wait()
        watchdog.cancel()
        shutil.rmtree(profile, ignore_errors=True)
