"""Drives the built page in Chromium, for the scripts beside this file."""
import functools, http.server, json, os, shutil, signal, subprocess, sys, tempfile, threading, time

DRAWN = "new Promise(done => requestAnimationFrame(() => requestAnimationFrame(done)))"


class Tab:
    """Talks to Chromium's DevTools, which read from its file 3 and write to its file 4."""

    def __init__(self, chromium, profile):
        flags = ["--headless", "--remote-debugging-pipe", f"--user-data-dir={profile}"]
        flags += ["--no-sandbox"] * (os.geteuid() == 0)  # It won't start as root otherwise.
        self.process = subprocess.Popen(
            ["sh", "-c", 'exec "$@" 3<&0 4>&1 >/dev/null 2>&1', "sh", chromium, *flags],
            stdin=subprocess.PIPE, stdout=subprocess.PIPE)
        self.calls = 0
        self.open_new()

    def open_new(self):
        """Goes on in a new, empty tab of the same browser."""
        self.session = {}
        target = self.call("Target.createTarget", url="about:blank")
        self.session = self.call("Target.attachToTarget", **target, flatten=True)

    def call(self, method, **params):
        self.calls += 1
        message = {"id": self.calls, "method": method, "params": params, **self.session}
        self.process.stdin.write(json.dumps(message).encode() + b"\0")
        self.process.stdin.flush()
        while True:
            reply = json.loads(b"".join(iter(self.next_byte, b"\0")))
            if reply.get("id") == self.calls:
                return reply.get("result", {})

    def next_byte(self):
        return self.process.stdout.read(1) or sys.exit("Chromium has stopped.")

    def read(self, expression):
        """Gives the expression's value once the page has had time to draw."""
        reply = self.call("Runtime.evaluate", expression=f"{DRAWN}.then(() => {expression})",
                          awaitPromise=True, returnByValue=True)
        return reply.get("result", {}).get("value")

    def wait_for(self, expression):
        deadline = time.monotonic() + 60
        while not (value := self.read(expression)):
            if time.monotonic() > deadline:
                sys.exit(f"This never became true: {expression}")
        return value

    def load(self, method, **params):
        self.read("window.isOld = true")
        self.call(method, **params)
        self.wait_for("!window.isOld && !!document.querySelector('main')")

    def visit(self, address):
        """The address has to differ by more than its fragment, so that the page loads afresh."""
        self.load("Page.navigate", url=address)

    def reload(self):
        self.load("Page.reload")

    def press(self, code, key):
        for kind in ["keyDown", "keyUp"]:
            self.call("Input.dispatchKeyEvent", type=kind, code=code, key=key)

    def click(self, label):
        x, y = self.wait_for(f"""{{
          const target = [...document.querySelectorAll("a, button, [role=button]")]
            .find(it => (it.getAttribute("aria-label") ?? it.textContent.trim()) == {json.dumps(label)})
          target.scrollIntoView({{block: "center"}})
          const box = target.getBoundingClientRect(), x = box.x + box.width / 2, y = box.y + box.height / 2
          return target.contains(document.elementFromPoint(x, y)) && [x, y]
        }}""")
        for kind in ["mousePressed", "mouseReleased"]:
            self.call("Input.dispatchMouseEvent", type=kind, x=x, y=y, button="left", clickCount=1)


class QuietHandler(http.server.SimpleHTTPRequestHandler):
    def log_message(self, *_):
        pass


def run(*checks):
    """Calls each check with a tab in a browser that has nothing saved, and the page's address."""
    chromium = os.environ.get("CHROME_PATH") or shutil.which("chromium")
    if not chromium:
        with open(os.environ["SKIP_FILE"], "w") as reason:
            reason.write("Chromium wasn't found.")
        return

    signal.signal(signal.SIGALRM, lambda *_: sys.exit("The page didn't answer in two minutes."))
    handler = functools.partial(QuietHandler, directory=os.environ["SITE"])
    server = http.server.ThreadingHTTPServer(("127.0.0.1", 0), handler)
    threading.Thread(target=server.serve_forever, daemon=True).start()
    for check in checks:
        signal.alarm(120)
        with tempfile.TemporaryDirectory(ignore_cleanup_errors=True) as profile:
            tab = Tab(chromium, profile)
            try:
                check(tab, f"http://127.0.0.1:{server.server_port}")
            finally:
                tab.process.terminate()
                tab.process.wait()
