"""Serves the built site, and drives it in Chromium."""
import contextlib
import functools
import http.server
import json
import os
import pathlib
import shutil
import signal
import subprocess
import tempfile
import threading

BUTTONS = pathlib.Path(__file__).with_name("buttons.js").read_text()
NAMES = ["chrome-headless-shell", "chromium", "chromium-browser", "google-chrome"]


class QuietHandler(http.server.SimpleHTTPRequestHandler):
    def log_message(self, *_):
        pass


class Browser:
    """Speaks the DevTools protocol, in which each message is JSON and then a zero byte."""

    def __init__(self, process, address):
        self.process, self.address = process, address
        self.unread, self.last_id, self.events = b"", 0, set()

    def receive(self):
        while b"\0" not in self.unread:
            more = self.process.stdout.read1(1 << 20)
            if not more:
                raise RuntimeError("Chromium has quit")
            self.unread += more
        text, self.unread = self.unread.split(b"\0", 1)
        message = json.loads(text)
        self.events.add((message.get("sessionId"), message.get("method")))
        return message

    def call(self, method, tab=None, **params):
        self.last_id += 1
        request = {"id": self.last_id, "method": method, "params": params}
        if tab:
            request["sessionId"] = tab
        self.process.stdin.write(json.dumps(request).encode() + b"\0")
        self.process.stdin.flush()
        while (reply := self.receive()).get("id") != self.last_id:
            pass
        if "error" in reply or "exceptionDetails" in reply["result"]:
            raise RuntimeError(f"{method} failed: {reply}")
        return reply["result"]

    def open_blank_tab(self, **options):
        """Returns the ids of a new tab's target, and of its session."""
        target = self.call("Target.createTarget", url="about:blank", **options)["targetId"]
        tab = self.call("Target.attachToTarget", targetId=target, flatten=True)["sessionId"]
        self.call("Page.enable", tab)
        self.call("Page.addScriptToEvaluateOnNewDocument", tab, source=BUTTONS)
        return target, tab

    def wait_for_page(self, tab):
        while (tab, "Page.frameNavigated") not in self.events:
            self.receive()

    def evaluate_in(self, tab, expression):
        """Awaits an expression in a tab that's already open."""
        reply = self.call(
            "Runtime.evaluate", tab, expression=expression, awaitPromise=True, returnByValue=True
        )
        return reply["result"].get("value")

    def reset_and_visit(self, save, script, expression, address=None):
        """Opens the page in a new tab, awaits an expression there, and closes the tab.

        Before the page loads, this clears the storage, stores the save and runs the script. If the
        save is None, it's a first visit.
        """
        target, tab = self.open_blank_tab()
        setup = "localStorage.clear();"
        if save is not None:
            setup += f"localStorage.clapper = {json.dumps(json.dumps(save))};"
        self.call("Page.addScriptToEvaluateOnNewDocument", tab, source=setup + script)
        self.call("Page.navigate", tab, url=address or self.address)
        self.wait_for_page(tab)
        value = self.evaluate_in(tab, expression)
        self.call("Target.closeTarget", targetId=target)
        return value


def find_chromium():
    named = [os.environ.get("CHROME"), os.environ.get("CHROME_PATH")]
    for path in filter(None, named + [shutil.which(name) for name in NAMES]):
        return path
    raise RuntimeError("Chromium isn't on PATH, and CHROME_PATH isn't set")


@contextlib.contextmanager
def open_site(folder, time_limit):
    """In case Chromium hangs, the script is stopped after `time_limit` seconds, as by Ctrl-C."""
    signal.signal(signal.SIGALRM, signal.default_int_handler)
    signal.alarm(time_limit)
    handler = functools.partial(QuietHandler, directory=folder)
    server = http.server.ThreadingHTTPServer(("127.0.0.1", 0), handler)
    threading.Thread(target=server.serve_forever, daemon=True).start()
    with server, tempfile.TemporaryDirectory(ignore_cleanup_errors=True) as profile:
        # Chromium reads requests from descriptor 3, replies on 4, and quits once they're closed.
        command = ["sh", "-c", 'exec "$@" 3<&0 4>&1 </dev/null >/dev/null 2>&1', "sh"]
        command += [find_chromium(), "--headless", "--no-sandbox", "--remote-debugging-pipe"]
        command += ["--disable-background-networking", f"--user-data-dir={profile}"]
        with subprocess.Popen(command, stdin=subprocess.PIPE, stdout=subprocess.PIPE) as process:
            try:
                yield Browser(process, f"http://127.0.0.1:{server.server_port}/")
            finally:
                process.terminate()
                server.shutdown()
