"""Runs one script's checks on the built page, each in a Chromium of its own.

Each script in the folder above names this driver in its first line, and defines `checks`. They test
what a page test can't reach: Web Audio, style sheets, the window, the network and blocked storage.
So they're the only tests of audio/speaker.stet. To run just one, from the project's top:

    stet build && (cd site && SITE=tmp/site test/playback.js)
"""
import concurrent.futures
import contextlib
import functools
import http.server
import json
import os
import pathlib
import shutil
import subprocess
import sys
import tempfile
import threading
import time

HARNESS = pathlib.Path(__file__).parent
STALL_SECONDS = 10


class Handler(http.server.SimpleHTTPRequestHandler):
    """A check sets the cookie `network` to have its own requests dropped, or answered late."""

    def network(self):
        return self.headers.get("Cookie", "").removeprefix("network=")

    def do_GET(self):
        if self.network() == "offline":
            return
        if self.network() == "silent":
            time.sleep(STALL_SECONDS)

        # The page may have given up by now.
        with contextlib.suppress(ConnectionError):
            super().do_GET()

    def copyfile(self, source, output):
        body = source.read()
        count = {"halting": 2, "trickling": 20}.get(self.network(), 1)
        for part in range(count):
            if part > 0:
                time.sleep(STALL_SECONDS / (count - 1))
            output.write(body[len(body) * part // count : len(body) * (part + 1) // count])

    def log_message(self, *_):
        pass


@contextlib.contextmanager
def serve(folder):
    handler = functools.partial(Handler, directory=folder)
    with http.server.ThreadingHTTPServer(("127.0.0.1", 0), handler) as server:
        threading.Thread(target=server.serve_forever, daemon=True).start()
        yield f"http://127.0.0.1:{server.server_port}/"
        server.shutdown()


def chromium_command(profile):
    names = [os.environ.get("CHROME_PATH", ""), "chromium", "chromium-browser", "google-chrome"]
    program = next(filter(shutil.which, names), None) or sys.exit("This test needs Chromium.")
    flags = ["--headless", "--remote-debugging-pipe", "--disable-background-networking"]

    # Chromium won't start as root with its sandbox on. It opens only this project's own page.
    if os.geteuid() == 0:
        flags.append("--no-sandbox")
    return [program, *flags, "--window-size=640,480", f"--user-data-dir={profile}"]


class Browser:
    """Speaks the DevTools protocol, whose messages are JSON with a zero byte after each."""

    def __init__(self, process):
        self.process = process

    def send(self, method, session=None, **params):
        message = {"id": 1, "method": method, "params": params}
        if session:
            message["sessionId"] = session
        self.process.stdin.write(json.dumps(message).encode() + b"\0")
        self.process.stdin.flush()

    def receive(self, is_wanted):
        while True:
            text = bytearray()
            while (byte := self.process.stdout.read(1)) != b"\0":
                text += byte or sys.exit("Chromium has stopped.")
            if is_wanted(message := json.loads(text)):
                return message

    def call(self, method, session=None, **params):
        self.send(method, session, **params)
        reply = self.receive(lambda message: "id" in message)
        return reply["result"] if "result" in reply else sys.exit(f"{method}: {reply['error']}")

    def evaluate(self, address, source, expression):
        """Opens the page in a tab with nothing saved, and gives the expression's value there."""
        context = self.call("Target.createBrowserContext")
        self.call("Browser.setDownloadBehavior", behavior="deny", **context)
        target = self.call("Target.createTarget", url="about:blank", **context)
        tab = self.call("Target.attachToTarget", flatten=True, **target)["sessionId"]
        self.call("Page.enable", tab)
        self.call("Emulation.setFocusEmulationEnabled", tab, enabled=True)
        self.call("Page.addScriptToEvaluateOnNewDocument", tab, source=source)
        self.call("Page.navigate", tab, url=address)
        self.receive(lambda message: message.get("method") == "Page.loadEventFired")
        reply = self.call(
            "Runtime.evaluate", tab, expression=expression, awaitPromise=True, returnByValue=True
        )
        self.call("Target.disposeBrowserContext", **context)
        if "exceptionDetails" in reply:
            raise AssertionError(reply["exceptionDetails"]["exception"]["description"])
        return reply["result"].get("value")


@contextlib.contextmanager
def open_browser():
    with tempfile.TemporaryDirectory(ignore_cleanup_errors=True) as profile:
        # Chromium reads the protocol from descriptor 3, and writes it to 4.
        command = ["sh", "-c", 'exec "$@" 3<&0 4>&1 >/dev/null 2>&1', "sh"]
        pipes = {"stdin": subprocess.PIPE, "stdout": subprocess.PIPE}
        with subprocess.Popen(command + chromium_command(profile), **pipes) as process:
            try:
                yield Browser(process)
            finally:
                process.terminate()


def passes(address, source, title):
    with open_browser() as browser:
        try:
            browser.evaluate(address, source, f"checks[{json.dumps(title)}]()")
        except AssertionError as error:
            print(f"FAILED: {title}\n{error}")
            return False
    print(f"passed: {title}")
    return True


def run(script):
    shared = [(HARNESS / name).read_text() for name in ["studio.js", "helpers.js"]]
    _shebang, checks = script.read_text().split("\n", 1)
    source = "\n".join([*shared, checks])
    with serve(os.environ["SITE"]) as address:
        with open_browser() as browser:
            titles = browser.evaluate(address, source, "Object.keys(checks)")

        # Each check has its own clocks, so a busy machine doesn't change its answer.
        with concurrent.futures.ThreadPoolExecutor(4) as pool:
            results = list(pool.map(functools.partial(passes, address, source), titles))
    return 0 if all(results) else 1


if __name__ == "__main__":
    sys.exit(run(pathlib.Path(sys.argv[1])))
