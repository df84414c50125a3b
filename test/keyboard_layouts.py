#!/usr/bin/env python3
"""Presses the stretching keys as other keyboard layouts report them, in Chromium.

A page test can't do this, since its keys always have their QWERTY letters.
"""
import functools, http.server, json, os, shutil, signal, subprocess, sys, tempfile, threading, time

# Each is a key's place, and the letter that it types there.
KEYS = [("KeyS", "s"), ("KeyS", "r")]  # QWERTY, and then Colemak

# The page's state once it has had time to draw: its main button, its sound, and any dialog.
STATE = """new Promise(done => requestAnimationFrame(() => requestAnimationFrame(() => done([
  document.getElementById("go")?.textContent.trim(),
  document.querySelector("[aria-label=Sound]")?.getAttribute("aria-pressed"),
  document.querySelectorAll("dialog[open]").length,
]))))"""
RESTART = """[...document.querySelectorAll("button")].find(it => it.textContent == "Restart").click()"""
READY, RUNNING = ["Start", "true", 0], ["Pause", "true", 0]


class Tab:
    """Talks to Chromium's DevTools, which read from its file 3 and write to its file 4."""

    def __init__(self, chromium, profile):
        flags = ["--headless", "--remote-debugging-pipe", f"--user-data-dir={profile}"]
        flags += ["--no-sandbox"] * (os.geteuid() == 0)  # It won't start as root otherwise.
        self.process = subprocess.Popen(
            ["sh", "-c", 'exec "$@" 3<&0 4>&1 >/dev/null 2>&1', "sh", chromium, *flags],
            stdin=subprocess.PIPE, stdout=subprocess.PIPE)
        self.calls, self.session = 0, {}
        target = self.call("Target.createTarget", url="about:blank")
        self.session = self.call("Target.attachToTarget", **target, flatten=True)

    def call(self, method, **params):
        self.calls += 1
        message = {"id": self.calls, "method": method, "params": params, **self.session}
        self.process.stdin.write(json.dumps(message).encode() + b"\0")
        self.process.stdin.flush()
        while True:
            reply = json.loads(b"".join(iter(self.next_byte, b"\0")))
            if reply.get("id") == self.calls:
                return reply.get("result", {})

    def next_byte(self):
        return self.process.stdout.read(1) or sys.exit("Chromium has stopped.")

    def state(self):
        reply = self.call("Runtime.evaluate", expression=STATE, awaitPromise=True, returnByValue=True)
        return reply.get("result", {}).get("value")


class QuietHandler(http.server.SimpleHTTPRequestHandler):
    def log_message(self, *_):
        pass


def check(tab, address):
    for visit, (code, key) in enumerate(KEYS):
        tab.call("Page.navigate", url=f"{address}/?{visit}#play")
        while tab.state() != READY:
            time.sleep(0.05)

        for kind in ["keyDown", "keyUp"]:
            tab.call("Input.dispatchKeyEvent", type=kind, code=code, key=key)

        if (state := tab.state()) != RUNNING:
            sys.exit(f"{code}, typing {key}, should only set the badge off, but left {state}.")

        # The next visit would come back to a game that was left under way.
        tab.call("Runtime.evaluate", expression=RESTART)


def main():
    chromium = os.environ.get("CHROME_PATH") or shutil.which("chromium")
    if not chromium:
        with open(os.environ["SKIP_FILE"], "w") as reason:
            reason.write("Chromium wasn't found.")
        return

    signal.signal(signal.SIGALRM, lambda *_: sys.exit("The page didn't answer in two minutes."))
    signal.alarm(120)
    handler = functools.partial(QuietHandler, directory=os.environ["SITE"])
    server = http.server.ThreadingHTTPServer(("127.0.0.1", 0), handler)
    threading.Thread(target=server.serve_forever, daemon=True).start()
    with tempfile.TemporaryDirectory(ignore_cleanup_errors=True) as profile:
        tab = Tab(chromium, profile)
        try:
            check(tab, f"http://127.0.0.1:{server.server_port}")
        finally:
            tab.process.terminate()
            tab.process.wait()


main()
