#!/usr/bin/env python3
"""Opens the built site in Chromium, and checks that reduced motion stills the whole page.

A page test can't see this, since nothing that CSS animates moves in its browser.
"""
import http.server
import json
import os
import queue
import shutil
import signal
import subprocess
import sys
import tempfile
import threading

# Once the valley is drawn, this counts the wheels that turn, and all that animates or eases.
PROBE = b"""<iframe src="/" width="1280" height="800"></iframe><script>
const timer = setInterval(() => {
  const view = frames[0], page = view.document;
  if (page.readyState != "complete" || !page.querySelector(".machinery .rotor")) return;
  clearInterval(timer);
  const running = page.getAnimations().filter(it => it.playState == "running");
  const eases = it => view.getComputedStyle(it).transitionDuration.split(",").some(parseFloat);
  fetch("/report", { method: "POST", body: JSON.stringify({
    wheels: running.filter(it => it.effect.target.matches(".machinery .rotor")).length,
    animations: running.length,
    transitions: [...page.querySelectorAll("*")].filter(eases).length,
  }) });
}, 50);
</script>"""

reports = queue.Queue()


class Handler(http.server.SimpleHTTPRequestHandler):
    def __init__(self, *args):
        super().__init__(*args, directory=os.environ["SITE"])

    def do_GET(self):
        if self.path != "/probe":
            return super().do_GET()
        self.send_response(200)
        self.send_header("Content-Type", "text/html")
        self.end_headers()
        self.wfile.write(PROBE)

    def do_POST(self):
        report = json.loads(self.rfile.read(int(self.headers["Content-Length"])))
        self.send_response(204)
        self.end_headers()
        reports.put(report)

    def log_message(self, *args):
        pass


def motion(chromium, port, preference):
    profile = tempfile.mkdtemp()
    browser = subprocess.Popen(
        [chromium, "--headless", "--no-sandbox", "--disable-background-networking", preference,
         f"--user-data-dir={profile}", f"http://127.0.0.1:{port}/probe"],
        stdout=subprocess.DEVNULL, stderr=subprocess.DEVNULL, start_new_session=True)
    try:
        return reports.get(timeout=120)
    finally:
        os.killpg(browser.pid, signal.SIGKILL)
        browser.wait()
        shutil.rmtree(profile, ignore_errors=True)


chromium = os.environ.get("CHROME_PATH") or shutil.which("chromium")
if not chromium:
    with open(os.environ["SKIP_FILE"], "w") as skip:
        skip.write("Chromium isn't installed.")
    sys.exit()

server = http.server.ThreadingHTTPServer(("127.0.0.1", 0), Handler)
port = server.server_address[1]
threading.Thread(target=server.serve_forever, daemon=True).start()

usual = motion(chromium, port, "--force-prefers-no-reduced-motion")
assert usual["wheels"] == 7 and usual["transitions"] > 0, usual
reduced = motion(chromium, port, "--force-prefers-reduced-motion")
assert reduced == {"wheels": 0, "animations": 0, "transitions": 0}, reduced
