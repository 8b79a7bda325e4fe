#!/usr/bin/env python3
"""Checks that the built page prints dark on white, in light mode and in dark.

A page test can't read an element's color, so this asks Chromium itself.
"""
import functools
import http.server
import itertools
import json
import os
import pathlib
import subprocess
import tempfile
import threading
import time

GOLDEN = pathlib.Path("site/src/golden")

# These are real, negligible, unresolved and unfinished, and then two with several measures.
TRIALS = [("present_rule", id) for id in [3, 2, 5, 9]] + [("measures", 1), ("measures", 2)]

# Gives the page's backgrounds and its palest text, each from 0 for black to 255 for white.
MEASURE = """(() => {
  const canvas = new OffscreenCanvas(1, 1).getContext("2d", { willReadFrequently: true });
  const onPaper = color => {
    for (canvas.fillStyle of ["white", color]) canvas.fillRect(0, 0, 1, 1);
    const [red, green, blue] = canvas.getImageData(0, 0, 1, 1).data;
    return (red + green + blue) / 3;
  };
  const all = selector => [...document.querySelectorAll(selector)];
  const hasText = it => [...it.childNodes].some(node => node instanceof Text && node.data.trim());
  const ink = it => getComputedStyle(it)[it instanceof SVGElement ? "fill" : "color"];
  const inks = all("body *").filter(it => it.checkVisibility() && hasText(it)).map(ink);
  const papers = all("html, body, .card").map(it => getComputedStyle(it).backgroundColor);
  return [Math.min(...papers.map(onPaper)), Math.max(...inks.map(onPaper))];
})()"""


class Chromium:
    def __init__(self, profile):
        program = os.environ.get("CHROME") or os.environ.get("CHROME_PATH") or "chromium"
        flags = ["--headless", "--no-sandbox", "--remote-debugging-pipe"]

        # It takes its commands on file 3, and answers on file 4.
        launch = ["sh", "-c", 'exec "$@" 3<&0 4>&1 </dev/null >/dev/null 2>&1', "sh", program]
        self.process = subprocess.Popen(
            launch + flags + [f"--user-data-dir={profile}"],
            stdin=subprocess.PIPE,
            stdout=subprocess.PIPE,
        )
        self.deadline = threading.Timer(120, self.process.kill)
        self.deadline.daemon = True
        self.deadline.start()
        self.ids, self.session = itertools.count(1), {}
        tab = self.call("Target.createTarget", url="about:blank")
        self.session = self.call("Target.attachToTarget", **tab, flatten=True)

    def call(self, method, **params):
        request = {"id": next(self.ids), "method": method, "params": params, **self.session}
        self.process.stdin.write(json.dumps(request).encode() + b"\0")
        self.process.stdin.flush()
        while (reply := self.read()).get("id") != request["id"]:
            pass
        assert "result" in reply, reply
        return reply["result"]

    def read(self):
        message = bytearray()
        while (byte := self.process.stdout.read(1)) != b"\0":
            assert byte, "Chromium has gone"
            message += byte
        return json.loads(message)

    def evaluate(self, code):
        answer = self.call("Runtime.evaluate", expression=code, returnByValue=True)
        assert "exceptionDetails" not in answer, answer
        return answer["result"].get("value")

    def visit(self, address, until):
        self.call("Page.navigate", url=address)
        while not self.evaluate(f"document.querySelector({json.dumps(until)}) != null"):
            time.sleep(0.05)

    def close(self):
        self.process.terminate()
        self.process.wait()


class QuietHandler(http.server.SimpleHTTPRequestHandler):
    def log_message(self, *_):
        pass


def check(browser, site):
    browser.visit(site, until=".plan")
    browser.evaluate("document.querySelector('.plan').requestSubmit()")
    key = "Object.keys(localStorage).find(key => key.endsWith('slowdown-notebook'))"
    for scheme, (notebook, trial) in itertools.product(["dark", "light"], TRIALS):
        saved = (GOLDEN / f"{notebook}.json").read_text()
        browser.evaluate(f"localStorage.setItem({key}, {json.dumps(saved)})")
        features = [{"name": "prefers-color-scheme", "value": scheme}]
        browser.call("Emulation.setEmulatedMedia", media="print", features=features)
        browser.visit(f"{site}?trial={trial}", until=".ledger")
        paper, ink = browser.evaluate(MEASURE)
        found = f"{scheme} mode prints trial {trial} of {notebook} as {ink:.0f} on {paper:.0f}"
        assert paper == 255 and ink < 144, found


def main():
    handler = functools.partial(QuietHandler, directory=os.environ["SITE"])
    server = http.server.ThreadingHTTPServer(("127.0.0.1", 0), handler)
    threading.Thread(target=server.serve_forever, daemon=True).start()
    with tempfile.TemporaryDirectory(ignore_cleanup_errors=True) as profile:
        browser = Chromium(profile)
        try:
            check(browser, f"http://127.0.0.1:{server.server_port}/")
        finally:
            browser.close()


if __name__ == "__main__":
    main()
