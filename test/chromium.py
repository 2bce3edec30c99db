"""Drives Chromium in real time, since a scene's clock is simulated and can't tell how slow a page is."""
import contextlib
import json
import os
import select
import shutil
import signal
import subprocess
import tempfile
import time

PATIENCE = 30  # seconds


def find():
    names = ["chrome-headless-shell", "chromium", "chromium-browser", "google-chrome"]
    return os.environ.get("CHROME_PATH") or os.environ.get("CHROME") or next(filter(None, map(shutil.which, names)), None)


class Tab:
    def __init__(self, process):
        self.process, self.unread, self.last_id, self.session = process, b"", 0, {}
        target = self.send("Target.createTarget", url="about:blank")["targetId"]
        self.session = self.send("Target.attachToTarget", targetId=target, flatten=True)
        self.send("Page.enable")

    def post(self, method, **params):
        self.last_id += 1
        self.process.stdin.write(json.dumps({"id": self.last_id, "method": method, "params": params, **self.session}).encode() + b"\0")
        self.process.stdin.flush()
        return self.last_id

    def send(self, method, **params):
        sent_id = self.post(method, **params)
        while True:
            while b"\0" not in self.unread:
                if not select.select([self.process.stdout], [], [], PATIENCE)[0]:
                    raise SystemExit(f"The tab was frozen for {PATIENCE} s.")
                self.unread += self.process.stdout.read1() or exit("Chromium has stopped.")
            text, self.unread = self.unread.split(b"\0", 1)
            message = json.loads(text)

            # A page asks before it's left in the moment that it takes to store something.
            if message.get("method") == "Page.javascriptDialogOpening":
                self.post("Page.handleJavaScriptDialog", accept=True)
            if message.get("id") == sent_id:
                assert "error" not in message, message
                return message["result"]

    def run(self, script):
        reply = self.send("Runtime.evaluate", expression=script, awaitPromise=True, returnByValue=True)
        assert "exceptionDetails" not in reply, (script, reply)
        return reply["result"].get("value")

    def wait_until_drawn(self):
        self.run("new Promise(done => requestAnimationFrame(() => setTimeout(done)))")

    def wait_for(self, selector):
        deadline = time.monotonic() + PATIENCE
        while not self.run(f"!!document.querySelector({json.dumps(selector)})"):
            assert time.monotonic() < deadline, f"{selector} never came."
            time.sleep(0.02)
        self.wait_until_drawn()

    def visit(self, url):
        self.send("Page.navigate", url=url)
        self.run("new Promise(done => document.readyState == 'complete' ? done() : addEventListener('load', done))")

    def click(self, selector):
        self.wait_for(selector)
        element = f"document.querySelector({json.dumps(selector)})"
        self.run(f"{element}.scrollIntoView({{block: 'center'}})")
        self.wait_until_drawn()
        box = self.run(f"{element}.getBoundingClientRect().toJSON()")
        for kind in ["mousePressed", "mouseReleased"]:
            self.send("Input.dispatchMouseEvent", type=kind, x=box["x"] + box["width"] / 2, y=box["y"] + box["height"] / 2, button="left", clickCount=1)

    def press(self, key):
        details = {"text": "\r", "windowsVirtualKeyCode": 13} if key == "Enter" else {"text": key}
        self.send("Input.dispatchKeyEvent", type="keyDown", key=key, **details)
        self.send("Input.dispatchKeyEvent", type="keyUp", key=key)
        self.wait_until_drawn()


@contextlib.contextmanager
def open_tab(program):
    with tempfile.TemporaryDirectory(ignore_cleanup_errors=True) as profile:
        flags = ["--headless", "--no-sandbox", "--no-proxy-server", "--disable-background-networking", "--window-size=1280,800"]

        # Chromium reads commands from descriptor 3, and answers on 4.
        command = ["sh", "-c", 'exec "$@" 3<&0 4>&1 >/dev/null 2>&1', "sh", program, *flags, "--remote-debugging-pipe", f"--user-data-dir={profile}"]
        process = subprocess.Popen(command, stdin=subprocess.PIPE, stdout=subprocess.PIPE, start_new_session=True)
        try:
            yield Tab(process)
        finally:
            os.killpg(process.pid, signal.SIGKILL)
            process.wait()
