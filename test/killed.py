#!/usr/bin/env python3
"""Plays the built site in Chromium, kills the browser, and looks at what comes back."""
import functools
import http.server
import json
import os
import shutil
import signal
import subprocess
import sys
import tempfile
import threading
import time

CHROMIUM = os.environ.get("CHROME_PATH") or shutil.which("chromium") or shutil.which("chrome")
DOGS = {name[0]: name for name in "Alfie Biscuit Coco Dot Enzo Fig".split()}


class QuietHandler(http.server.SimpleHTTPRequestHandler):
    def log_message(self, *_):
        pass


class Browser:
    """One tab, in a browser that's killed when its `with` ends."""

    def __init__(self, profile, address):
        self.command = [
            # Chromium takes commands on descriptor 3, and answers on 4.
            "sh", "-c", 'exec "$@" 3<&0 4>&1 >/dev/null 2>&1', "sh", CHROMIUM,
            "--headless", "--no-sandbox", "--remote-debugging-pipe", f"--user-data-dir={profile}",
        ]
        self.address, self.session, self.count, self.unread = address, {}, 0, b""

    def __enter__(self):
        self.process = subprocess.Popen(
            self.command, stdin=subprocess.PIPE, stdout=subprocess.PIPE, start_new_session=True
        )
        tab = self.send("Target.createTarget", url=self.address)
        self.session = self.send("Target.attachToTarget", flatten=True, **tab)
        return self

    def __exit__(self, *_):
        os.killpg(self.process.pid, signal.SIGKILL)
        self.process.wait()

    def send(self, method, **params):
        self.count += 1
        message = {"id": self.count, "method": method, "params": params, **self.session}
        self.process.stdin.write(json.dumps(message).encode() + b"\0")
        self.process.stdin.flush()
        while True:
            while b"\0" not in self.unread:
                self.unread += self.process.stdout.read1() or sys.exit("Chromium has quit")
            text, self.unread = self.unread.split(b"\0", 1)
            if (reply := json.loads(text)).get("id") == self.count:
                return reply.get("result", {})

    def wait_for(self, script, expected):
        deadline = time.monotonic() + 20
        while True:
            reply = self.send("Runtime.evaluate", expression=script, returnByValue=True)
            if (value := reply.get("result", {}).get("value")) == expected:
                return
            assert time.monotonic() < deadline, f"{script}\ngave {value}, and not {expected}"
            time.sleep(0.05)

    def click(self, *labels):
        for label in labels:
            self.wait_for(
                f"""[...document.querySelectorAll("button:enabled")]
                .filter(button => (button.ariaLabel ?? button.textContent) == {json.dumps(label)})
                .map(button => button.click()).length""",
                1,
            )

    def peek(self, trio):
        self.click(*[DOGS[initial] for initial in trio], "Peek")

    def call(self, calls):
        self.click(*[f"Call {DOGS[call[0]]} over {DOGS[call[2]]}" for call in calls.split()])

    def expect(self, *texts):
        self.wait_for(
            """[...document.querySelectorAll(".hoard, .stepper strong, .notes h2, .call-count")]
            .map(part => part.textContent)""",
            list(texts),
        )


def a_miss_comes_back(profile, site):
    first_stroll = f"{site}?walk=stroll&tangle=1"
    with Browser(profile, first_stroll) as browser:
        browser.peek("ABD")
        time.sleep(7)
        browser.click("Sniff")
        browser.call("F/C A/D")
        browser.click("Drop the hedge", "Drop it")
        time.sleep(2)
    with Browser(profile, first_stroll) as browser:
        browser.expect("0 bones", "No. 1", "Still tangled!", "1 peek, 1 sniff", "2 calls")


def a_win_and_the_next_round_come_back(profile, site):
    with Browser(profile, site) as browser:
        browser.call("F/C A/D A/B E/C D/C")
        time.sleep(7)
        browser.click("Drop the hedge", "Next tangle")
        browser.peek("ABC")
        time.sleep(2)
    with Browser(profile, site) as browser:
        browser.expect("3 bones", "No. 2", "1 peek", "0 calls")


if not CHROMIUM:
    with open(os.environ["SKIP_FILE"], "w") as reason:
        reason.write("This needs Chromium.")
    sys.exit()

handler = functools.partial(QuietHandler, directory=os.environ["SITE"])
server = http.server.ThreadingHTTPServer(("127.0.0.1", 0), handler)
threading.Thread(target=server.serve_forever, daemon=True).start()
for story in [a_miss_comes_back, a_win_and_the_next_round_come_back]:
    with tempfile.TemporaryDirectory(ignore_cleanup_errors=True) as folder:
        story(folder, f"http://127.0.0.1:{server.server_port}/")
