#!/usr/bin/env python3
"""Presses "Keep one" all through 20 parades, in real time, while a second window sits idle.

A page test can only act out the race between two windows. This has the real one, and takes about
two minutes. Run `stet build`, and then `slow/two_windows.py site/tmp/site`.
"""
import functools
import http.server
import json
import os
import random
import subprocess
import sys
import tempfile
import threading
import time

PARADES = 20


class Browser:
    """Chromium, driven through its debugging pipe."""

    def __init__(self, profile):
        commands, self.commands = os.pipe()
        self.replies, replies = os.pipe()
        self.process = subprocess.Popen(
            ["bash", "-c", f'exec "$@" 3<&{commands} 4>&{replies}', "bash",
             os.environ.get("CHROME_PATH", "chromium"), "--headless", "--no-sandbox",
             "--remote-debugging-pipe", f"--user-data-dir={profile}"],
            pass_fds=[commands, replies], stderr=subprocess.DEVNULL)
        self.unread, self.last_id = b"", 0

    def call(self, method, session=None, **params):
        self.last_id += 1
        message = {"id": self.last_id, "method": method, "params": params}
        if session:
            message["sessionId"] = session
        os.write(self.commands, json.dumps(message).encode() + b"\0")
        while True:
            while b"\0" not in self.unread:
                self.unread += os.read(self.replies, 1 << 16)
            text, self.unread = self.unread.split(b"\0", 1)
            reply = json.loads(text)
            if reply.get("id") == self.last_id:
                assert "error" not in reply, reply
                return reply["result"]

    def close(self):
        self.call("Browser.close")
        self.process.wait()


class Window:
    def __init__(self, browser, url):
        self.browser = browser
        self.target = browser.call("Target.createTarget", url=url, newWindow=True)["targetId"]
        self.session = browser.call("Target.attachToTarget", targetId=self.target, flatten=True)["sessionId"]
        self.wait_for("document.querySelector('.stage')")

    def run(self, script):
        reply = self.browser.call("Runtime.evaluate", self.session, expression=script, returnByValue=True)
        assert "exceptionDetails" not in reply, reply
        return reply["result"].get("value")

    def wait_for(self, condition):
        deadline = time.time() + 30
        while not self.run(f"!!({condition})"):
            assert time.time() < deadline, f"gave up waiting for {condition}"
            time.sleep(0.02)

    def click(self, label):
        control = ("[...document.querySelectorAll('button, input')]"
                   f".find(it => (it.ariaLabel || it.innerText.trim()) == {json.dumps(label)})")
        self.wait_for(control)
        self.run(f"{control}.click()")

    def count(self, selector):
        return self.run(f"document.querySelectorAll('{selector}').length")

    def reload(self):
        self.run("window.isStale = true; location.reload()")
        time.sleep(0.3)
        self.wait_for("!window.isStale && document.querySelector('.stage')")


def start_parade(window):
    window.click("New study")
    window.wait_for("document.querySelector('dialog input[inputmode]')")
    window.run("document.querySelector('dialog input[inputmode]').select()")
    window.browser.call("Input.insertText", window.session, text="314")
    for label in ["Begin", "Basil", "Clement", "Cross Basil × Clement", "shuffles", "bows", "Open a pen"]:
        window.click(label)
    window.wait_for("document.querySelector('.pen')")


def keep_throughout(window):
    """Returns how many presses there were. None is made while the pen has nobody to keep."""
    presses = 0
    while window.count(".parade"):
        presses += window.run("(it => it.disabled ? 0 : (it.click(), 1))(document.querySelector('.pen button'))")
        time.sleep(random.uniform(0.05, 0.2))
    return presses


class QuietHandler(http.server.SimpleHTTPRequestHandler):
    def log_message(self, *_):
        pass


def serve(site):
    server = http.server.ThreadingHTTPServer(("127.0.0.1", 0), functools.partial(QuietHandler, directory=site))
    threading.Thread(target=server.serve_forever, daemon=True).start()
    return f"http://127.0.0.1:{server.server_port}/"


def play(first, second):
    losses = 0
    for _ in range(PARADES):
        start_parade(first)
        presses = keep_throughout(first)
        first.reload()
        first.wait_for("document.querySelector('.paddock')")
        kept = [window.count(".send-back") for window in [first, second]]
        print(f"{presses} presses, and the two windows show {kept} kept", flush=True)
        losses += kept != [presses, presses]
    assert losses == 0, f"{losses} of {PARADES} parades lost a creature"

    start_parade(first)
    first.browser.call("Target.closeTarget", targetId=first.target)
    second.wait_for("document.querySelector('.paddock') && !document.querySelector('.send-back')")
    assert second.run("document.querySelector('.pen .count').innerText") == "50"
    assert "4 broods left" in second.run("document.body.innerText")


if __name__ == "__main__":
    url = serve(sys.argv[1])
    with tempfile.TemporaryDirectory(ignore_cleanup_errors=True) as profile:
        browser = Browser(profile)
        try:
            play(Window(browser, url), Window(browser, url))
        finally:
            browser.close()
    print("passed")
