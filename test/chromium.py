"""One tab of a real Chromium, for what a scene can't see, such as where each letter is drawn."""
import contextlib
import json
import os
import select
import shutil
import subprocess
import sys
import tempfile
import time


class Tab:
    def __init__(self, browser):
        self.browser, self.count, self.unread = browser, 0, b""
        self.target, self.session = None, {}

    def send(self, method, **params):
        self.count += 1
        message = {"id": self.count, "method": method, "params": params, **self.session}
        self.browser.stdin.write(json.dumps(message).encode() + b"\0")
        self.browser.stdin.flush()
        while True:
            while b"\0" not in self.unread:
                assert select.select([self.browser.stdout], [], [], 60)[0], f"{method} got no answer"
                more = os.read(self.browser.stdout.fileno(), 1 << 20)
                assert more, "Chromium has stopped"
                self.unread += more
            text, self.unread = self.unread.split(b"\0", 1)
            if (reply := json.loads(text)).get("id") == self.count:
                assert "error" not in reply, reply
                return reply["result"]

    def run(self, function, *arguments):
        """Calls a JavaScript function in the page."""
        call = f"({function})(...{json.dumps(arguments)})"
        reply = self.send("Runtime.evaluate", expression=call, returnByValue=True)
        assert "exceptionDetails" not in reply, reply
        return reply["result"].get("value")

    def comes_to_show(self, selector, seconds):
        shows = "selector => [...document.querySelectorAll(selector)].some(it => it.checkVisibility())"
        deadline = time.monotonic() + seconds
        while not self.run(shows, selector):
            if time.monotonic() > deadline:
                return False
            time.sleep(0.05)
        return True

    def visit(self, person, path, selector):
        """Opens a screen as that person, and waits for `selector` to show."""
        # It's a new tab each time, since leaving a page whose question is open would ask first.
        self.session = {}
        if self.target:
            self.send("Target.closeTarget", **self.target)
        self.target = self.send("Target.createTarget", url="about:blank")
        self.session = self.send("Target.attachToTarget", flatten=True, **self.target)
        for cookie in person.cookie.split("; "):
            name, value = cookie.split("=", 1)
            self.send("Network.setCookie", name=name, value=value, url=os.environ["URL"])
        self.send("Page.navigate", url=os.environ["URL"] + path)
        assert self.comes_to_show(selector, 60), f"{path} never showed {selector}"

    def click(self, selector, text, brings):
        """Tries until `brings` shows, since the server draws a screen before its script has loaded."""
        middle = """(selector, text) => {
            const target = [...document.querySelectorAll(selector)]
                .find(it => it.checkVisibility() && it.textContent.includes(text))
            target.scrollIntoView({block: "nearest", behavior: "instant"})
            const box = target.getBoundingClientRect()
            return {x: box.x + box.width / 2, y: box.y + box.height / 2}
        }"""
        for _ in range(20):
            point = self.run(middle, selector, text)
            for step in ["mousePressed", "mouseReleased"]:
                self.send("Input.dispatchMouseEvent", type=step, button="left", clickCount=1, **point)
            if self.comes_to_show(brings, 2):
                return
        raise TimeoutError(f"pressing {selector} never brought {brings}")


@contextlib.contextmanager
def open_tab():
    """Skips the script on a machine that has no Chromium."""
    program = shutil.which(os.environ.get("CHROME") or os.environ.get("CHROME_PATH") or "chromium")
    if not program:
        with open(os.environ["SKIP_FILE"], "w") as reason:
            reason.write("there's no Chromium")
        sys.exit()

    with tempfile.TemporaryDirectory(ignore_cleanup_errors=True) as profile:
        flags = ["--headless", "--no-sandbox", "--disable-background-networking", "--window-size=1400,1000"]
        flags += ["--remote-debugging-pipe", f"--user-data-dir={profile}"]

        # Chromium reads its commands from descriptor 3, and answers on 4.
        command = ["sh", "-c", 'exec "$@" 3<&0 4>&1 </dev/null >/dev/null 2>&1', "sh", program, *flags]
        with subprocess.Popen(command, stdin=subprocess.PIPE, stdout=subprocess.PIPE) as browser:
            try:
                yield Tab(browser)
            finally:
                browser.terminate()
