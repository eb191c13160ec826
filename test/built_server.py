"""What the scripts share: starting the built server, and calling it as the page would."""
import contextlib
import json
import os
import re
import subprocess
import tempfile
import time
import urllib.request
import uuid


class Person:
    def __init__(self, name, email):
        self.name = name
        self.email = email
        self.cookie = ""

    def call(self, export, **arguments):
        request = urllib.request.Request(
            f"{os.environ['URL']}/_calls/{export}",
            json.dumps(arguments).encode(),
            {
                "content-type": "application/json",
                "idempotency-key": str(uuid.uuid4()),
                "cookie": self.cookie,
            },
        )
        with urllib.request.urlopen(request, timeout=60) as reply:
            if cookies := reply.headers.get_all("set-cookie"):
                self.cookie = "; ".join(cookie.split(";")[0] for cookie in cookies)
            return json.loads(reply.read() or "null")

    def join(self, code=None):
        self.call("account/join", name=self.name, email=self.email, password="a-password", code=code)


def wait_for(log_path, pattern):
    for _ in range(600):
        with open(log_path) as log:
            if found := re.search(pattern, log.read(), re.DOTALL):
                return found
        time.sleep(0.1)
    raise TimeoutError(f"the server never logged {pattern}")


def sign_up(log_path, names):
    cooks = [Person(name, f"cook{number}@example.com") for number, name in enumerate(names)]
    for cook in cooks:
        cook.join()
    for cook in cooks:
        cook.join(wait_for(log_path, rf"{re.escape(cook.email)}.*?\b(\w{{4}}-\w{{4}}-\w{{4}})\b")[1])
    return cooks


@contextlib.contextmanager
def serving():
    """Runs the server on no data, and gives the path of its log, which has the mails."""
    with tempfile.TemporaryDirectory() as folder, open(f"{folder}/log", "w") as log:
        settings = {**os.environ, "SMTP": "log", "DATA": f"{folder}/data"}
        server = subprocess.Popen([os.environ["PROGRAM"]], env=settings, stdout=log, stderr=log)
        try:
            wait_for(log.name, r"ready \d+")
            yield log.name
        finally:
            server.terminate()
            server.wait()
