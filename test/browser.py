"""Plays the built site in Chromium, for the scripts beside this file."""
import contextlib
import fcntl
import http.server
import json
import os
import shutil
import signal
import subprocess
import sys
import tempfile
import threading
import time


class Handler(http.server.SimpleHTTPRequestHandler):
    def __init__(self, *args):
        super().__init__(*args, directory=os.environ["SITE"])

    def log_message(self, *args):
        pass


class Browser:
    """Chromium's DevTools protocol, over a pair of pipes."""

    def __init__(self, commands, replies, address):
        self.commands, self.replies, self.address = commands, replies, address
        self.last_id, self.unread = 0, b""

    def call(self, method, session=None, **params):
        self.last_id += 1
        command = {"id": self.last_id, "method": method, "params": params}
        if session:
            command["sessionId"] = session
        os.write(self.commands, json.dumps(command).encode() + b"\0")
        while True:
            while b"\0" not in self.unread:
                more = os.read(self.replies, 65536)
                assert more, "Chromium has stopped"
                self.unread += more
            text, self.unread = self.unread.split(b"\0", 1)
            reply = json.loads(text)
            if reply.get("id") == self.last_id:
                assert "error" not in reply, reply
                return reply["result"]


# What a tab is given to find its controls with.
FINDERS = """
window.all = selector => [...document.querySelectorAll(selector)];
window.control = label => all("button, input").find(it =>
  (it.ariaLabel ?? it.dataset.choice ?? it.textContent).startsWith(label));
"""


class Tab:
    def __init__(self, browser):
        self.browser = browser
        target = browser.call("Target.createTarget", url="about:blank", newWindow=True)
        self.session = browser.call("Target.attachToTarget", flatten=True, **target)["sessionId"]
        self.call("Page.enable")
        self.call("Page.addScriptToEvaluateOnNewDocument", source=FINDERS)
        self.call("Emulation.setDeviceMetricsOverride",
                  width=1366, height=800, deviceScaleFactor=1, mobile=False)
        self.reload()

    def call(self, method, **params):
        return self.browser.call(method, self.session, **params)

    def run(self, script):
        """Gives a script's value, once the page has drawn what it did."""
        reply = self.call("Runtime.evaluate", returnByValue=True, awaitPromise=True, expression=f"""
          (value => new Promise(done => setTimeout(done, 0, value)))(eval({json.dumps(script)}))""")
        assert "exceptionDetails" not in reply, (script, reply)
        return reply["result"].get("value")

    def reload(self):
        self.call("Page.navigate", url=self.browser.address)
        while not self.run("document.querySelector('#cash') != null"):
            time.sleep(0.02)

    def texts(self, selector):
        return self.run(f"all({selector!r}).map(it => it.textContent)")

    def can_press(self, label):
        return self.run(f"control({label!r})?.disabled === false")

    def press(self, *labels):
        """Presses each control whose label starts so, as a key would."""
        for label in labels:
            assert self.can_press(label), label
            self.run(f"control({label!r}).click()")

    def click(self, label, *times, by_touch=False):
        """Clicks where a control is, in one run, at these many seconds from the first click."""
        x, y = self.run(f"""const box = control({label!r}).getBoundingClientRect();
          [box.x + box.width / 2, box.y + box.height / 2]""")

        # The clicks carry their own times, so a slow machine doesn't spread them out.
        start = time.time()
        for earlier, at in enumerate(times):
            time.sleep(max(0, start + at - time.time()))
            if by_touch:
                for step, points in [("touchStart", [{"x": x, "y": y}]), ("touchEnd", [])]:
                    self.call("Input.dispatchTouchEvent",
                              type=step, touchPoints=points, timestamp=start + at)
            else:
                for step in ["mousePressed", "mouseReleased"]:
                    self.call("Input.dispatchMouseEvent", type=step, x=x, y=y, button="left",
                              clickCount=earlier + 1, timestamp=start + at)

        # This lets the last click arrive, and the run end.
        self.run("new Promise(done => requestAnimationFrame(() => setTimeout(done, 500)))")

    def draw_dam(self, feet):
        self.run(f"""const slider = control("Height of the dam"); slider.value = {feet};
          slider.dispatchEvent(new Event("input", {{ bubbles: true }}))""")

    def date(self):
        return 1850 - int(self.texts("#years-left")[0])

    def open_first_game(self, date):
        """Forgets what's saved, and plays to a year with no move, refusing every letter."""
        self.run("localStorage.clear()")
        self.reload()
        for year in range(1830, date):
            self.press(f"End {year}")
            if self.can_press("Refuse"):
                self.press("Refuse")


@contextlib.contextmanager
def chromium(reduces_motion=True):
    """Serves the site, and starts a browser. Reduced motion keeps the page's clock stopped."""
    program = os.environ.get("CHROME_PATH") or shutil.which("chromium")
    if not program:
        with open(os.environ["SKIP_FILE"], "w") as skip:
            skip.write("Chromium isn't installed.")
        sys.exit()

    (its_commands, commands), (replies, its_replies) = os.pipe(), os.pipe()

    # Chromium reads descriptor 3, and writes to 4.
    def connect():
        spares = [fcntl.fcntl(end, fcntl.F_DUPFD, 5) for end in (its_commands, its_replies)]
        os.dup2(spares[0], 3)
        os.dup2(spares[1], 4)

    motion = "--force-prefers-reduced-motion" if reduces_motion else "--force-prefers-no-reduced-motion"
    profile = tempfile.mkdtemp()
    process = subprocess.Popen(
        [program, "--headless", "--no-sandbox", "--disable-background-networking",
         motion, "--remote-debugging-pipe", f"--user-data-dir={profile}"],
        preexec_fn=connect, close_fds=False,
        stdout=subprocess.DEVNULL, stderr=subprocess.DEVNULL, start_new_session=True)
    os.close(its_commands)
    os.close(its_replies)
    try:
        server = http.server.ThreadingHTTPServer(("127.0.0.1", 0), Handler)
        threading.Thread(target=server.serve_forever, daemon=True).start()
        yield Browser(commands, replies, f"http://127.0.0.1:{server.server_address[1]}/")
    finally:
        os.killpg(process.pid, signal.SIGKILL)
        process.wait()
        shutil.rmtree(profile, ignore_errors=True)
