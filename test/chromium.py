"""Drives the built page in Chromium, for the scripts beside this file."""
import contextlib
import functools
import http.server
import itertools
import json
import os
import pathlib
import subprocess
import tempfile
import threading
import time


def field(label):
    return f"""document.querySelector('[aria-label="{label}"]')"""


class Chromium:
    def __init__(self, profile):
        program = os.environ.get("CHROME") or os.environ.get("CHROME_PATH") or "chromium"
        flags = ["--headless", "--no-sandbox", "--remote-debugging-pipe"]

        # It takes its commands on file 3, and answers on file 4.
        launch = ["sh", "-c", 'exec "$@" 3<&0 4>&1 </dev/null >/dev/null 2>&1', "sh", program]
        self.process = subprocess.Popen(
            launch + flags + [f"--user-data-dir={profile}"],
            stdin=subprocess.PIPE,
            stdout=subprocess.PIPE,
        )
        self.deadline = threading.Timer(120, self.process.kill)
        self.deadline.daemon = True
        self.deadline.start()
        self.ids, self.session, self.questions = itertools.count(1), {}, []
        tab = self.call("Target.createTarget", url="about:blank")
        self.session = self.call("Target.attachToTarget", **tab, flatten=True)
        self.call("Page.enable")

    def send(self, method, **params):
        request = {"id": next(self.ids), "method": method, "params": params, **self.session}
        self.process.stdin.write(json.dumps(request).encode() + b"\0")
        self.process.stdin.flush()
        return request["id"]

    def call(self, method, **params):
        """Says yes to any of the browser's questions meanwhile, and adds its kind to a list."""
        id = self.send(method, **params)
        while (reply := self.read()).get("id") != id:
            if reply.get("method") == "Page.javascriptDialogOpening":
                self.questions.append(reply["params"]["type"])
                self.send("Page.handleJavaScriptDialog", accept=True)
        assert "result" in reply, reply
        return reply["result"]

    def read(self):
        message = bytearray()
        while (byte := self.process.stdout.read(1)) != b"\0":
            assert byte, "Chromium has gone"
            message += byte
        return json.loads(message)

    def evaluate(self, code):
        options = {"returnByValue": True, "awaitPromise": True, "userGesture": True}
        answer = self.call("Runtime.evaluate", expression=code, **options)
        assert "exceptionDetails" not in answer, answer
        return answer["result"].get("value")

    def run(self, code):
        """Runs the code with no pause, and then lets the page draw."""
        frame = "await new Promise(requestAnimationFrame);"
        self.evaluate(f"(async () => {{ {code}; {frame} {frame} }})()")

    def fill(self, texts, then=""):
        """Sets the fields that have these labels, with an input event for each."""
        steps = [
            f"""{field(label)}.value = {json.dumps(text)};
            {field(label)}.dispatchEvent(new Event("input", {{ bubbles: true }}));"""
            for label, text in texts.items()
        ]
        self.run("".join(steps) + then)

    def click(self, label):
        buttons = "[...document.querySelectorAll('button')]"
        self.run(f"{buttons}.find(it => it.textContent.trim() == {json.dumps(label)}).click()")

    def texts(self, selector):
        matches = f"[...document.querySelectorAll({json.dumps(selector)})]"
        return self.evaluate(f"{matches}.map(it => it.textContent)")

    def wait_for(self, selector):
        while not self.evaluate(f"document.querySelector({json.dumps(selector)}) != null"):
            time.sleep(0.05)

    def visit(self, address, until):
        self.call("Page.navigate", url=address)
        self.wait_for(until)

    def close(self):
        self.process.terminate()
        self.process.wait()


class QuietHandler(http.server.SimpleHTTPRequestHandler):
    def log_message(self, *_):
        pass


@contextlib.contextmanager
def open_site(blocks_site_data=False):
    """Gives a new browser, and the address at which the built page is served."""
    handler = functools.partial(QuietHandler, directory=os.environ["SITE"])
    server = http.server.ThreadingHTTPServer(("127.0.0.1", 0), handler)
    threading.Thread(target=server.serve_forever, daemon=True).start()
    with tempfile.TemporaryDirectory(ignore_cleanup_errors=True) as profile:
        if blocks_site_data:
            preferences = pathlib.Path(profile, "Default", "Preferences")
            preferences.parent.mkdir()
            preferences.write_text('{"profile":{"default_content_setting_values":{"cookies":2}}}')
        browser = Chromium(profile)
        try:
            yield browser, f"http://127.0.0.1:{server.server_port}/"
        finally:
            browser.close()
