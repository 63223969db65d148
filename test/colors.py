#!/usr/bin/env python3
"""Checks that what the page shows by color can be seen, which a page test can't tell.

It takes a picture of the built page in Chromium, and another with one mark taken away and the
layout kept. If the two are the same, the mark shows nothing.
"""
import functools
import http.server
import json
import os
import shutil
import subprocess
import sys
import tempfile
import threading

# Each has the flags that turn it on, and a media query that says whether they did.
SCHEMES = {
    "light": ([], "(prefers-color-scheme: light)"),
    "dark": (["--blink-settings=preferredColorScheme=0"], "(prefers-color-scheme: dark)"),
    "high contrast": (["--force-high-contrast"], "(forced-colors: active)"),
}

# Everything that's told by its color. Each is a selector and the class that colors it, or None to
# hide the whole element.
MARKS = {
    "the slip's highlight": (".question .highlight", "highlight"),
    "a slip inside another": (".question .highlight .highlight", "highlight"),
    "the step's part of the question": (".whole .highlight", "highlight"),
    "the ladder's piece": (".ladder .highlight", "highlight"),
    "the dots that were earned": (".pips .lit", "lit"),
    "the chosen rule's name": ("[aria-pressed=true] > :first-child", None),
    "the derivative's key": (".key-truth", None),
    "the answer's key": (".key-answer", None),
    "the sample points' key": (".key-dot", None),
}

# The question is x² sin(3x), as a step in taking apart its negation.
STEP = {"product": [{"power": ["x", {"whole": 2}]}, {"call": ["sin", {"product": [{"whole": 3}, "x"]}]}]}
WHOLE = {"negation": STEP}
SEARCH = {"whole": WHOLE, "suspect": {"place": [], "expr": WHOLE}, "solved": [], "progress": "diagnosed"}

SESSION = {
    "origin": {"step": [SEARCH, [0]]},
    "stage": {"answered": "2x cos(3x)"},
    "ladders": [{"fault": "sine_sign", "piece": {"call": ["sin", "x"]}, "wraps": ["exponent_of_e"] * 3}],
    "chosen_rule": "chain",
    "record": {"strengths": [["product", 2]]},
}

FRAME = """<!doctype html>
<script>
  const [session, query, mark] = %s;
  localStorage.setItem("derivatives", JSON.stringify(session));
  function strip(page) {
    const found = page.querySelectorAll(mark ? mark[0] : ".question");
    for (const element of mark ? found : []) {
      element.style.padding = getComputedStyle(element).padding;
      if (mark[1]) element.classList.remove(mark[1]);
      else element.style.visibility = "hidden";
    }
    if (found.length > 0 && matchMedia(query).matches) fetch("ready");
  }
</script>
<iframe src="./" width="1240" height="1400" onload="setTimeout(strip, 1000, contentDocument)"></iframe>
"""


class Handler(http.server.SimpleHTTPRequestHandler):
    def do_GET(self):
        if self.path not in ("/frame", "/ready"):
            return super().do_GET()
        self.server.is_ready |= self.path == "/ready"
        self.send_response(200)
        self.send_header("Content-Type", "text/html")
        self.end_headers()
        self.wfile.write(self.server.frame.encode())

    def log_message(self, *_):
        pass


def picture(server, scheme, without=None):
    flags, query = SCHEMES[scheme]
    server.frame, server.is_ready = FRAME % json.dumps([SESSION, query, without]), False
    browser = os.environ.get("CHROME_PATH") or shutil.which("chromium") or "chrome"
    with tempfile.TemporaryDirectory(ignore_cleanup_errors=True) as folder:
        # Chromium's own sandbox won't start as root, and it only loads this site.
        subprocess.run(
            [browser, "--headless", "--no-sandbox", "--disable-background-networking", *flags,
             f"--user-data-dir={folder}", f"--screenshot={folder}/page.png",
             "--window-size=1280,1500", "--virtual-time-budget=5000",
             f"http://127.0.0.1:{server.server_port}/frame"],
            check=True, capture_output=True, timeout=120,
        )
        assert server.is_ready, f"the page wasn't drawn in {scheme}, or has no {without}"
        with open(f"{folder}/page.png", "rb") as file:
            return file.read()


def main():
    handler = functools.partial(Handler, directory=os.environ["SITE"])
    server = http.server.ThreadingHTTPServer(("127.0.0.1", 0), handler)
    threading.Thread(target=server.serve_forever, daemon=True).start()
    unseen = []
    for scheme in SCHEMES:
        whole = picture(server, scheme)
        for name, mark in MARKS.items():
            if picture(server, scheme, without=mark) == whole:
                unseen.append(f"{name} can't be seen in {scheme}")

    sys.exit("\n".join(unseen) or None)


main()
