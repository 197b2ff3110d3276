"""What the scripts share: starting the built server, and calling it as someone with an account."""
import json
import os
import re
import subprocess
import time
import urllib.request
import uuid
from contextlib import contextmanager

URL = os.environ["URL"]


def wait_for(find):
    for _ in range(600):
        try:
            if found := find():
                return found
        except OSError:
            pass
        time.sleep(0.1)
    raise TimeoutError("the server didn't get that far")


@contextmanager
def running_server(**more_settings):
    """Starts the server and waits until it answers. Leaving the block kills it without warning."""
    settings = {**os.environ, "SMTP": "log", "MAIL_FROM": "app@example.com", **more_settings}
    with open("server.log", "a") as log:
        server = subprocess.Popen([os.environ["PROGRAM"]], env=settings, stdout=log, stderr=log)
    try:
        wait_for(lambda: urllib.request.urlopen(f"{URL}/healthz").status == 200)
        yield
    finally:
        server.kill()
        server.wait()


def mailed_code(email):
    with open("server.log") as log:
        found = re.search(re.escape(email) + r".*?mail: +(\w{4}-\w{4}-\w{4})", log.read(), re.S)
    return found and found[1]


class Person:
    def __init__(self, name, has_account=False):
        self.cookie = ""
        details = {"name": name, "email": f"{name}@example.com", "password": "a-long-password"}
        if has_account:
            self.call("account/sign_in", email=details["email"], password=details["password"])
            return
        self.call("account/join", **details)
        self.call("account/join", **details, code=wait_for(lambda: mailed_code(details["email"])))

    def call(self, export, **arguments):
        headers = {
            "Content-Type": "application/json",
            "Cookie": self.cookie,
            "Idempotency-Key": uuid.uuid4().hex,
            "Origin": URL,
        }
        request = urllib.request.Request(f"{URL}/_calls/{export}", json.dumps(arguments).encode(), headers)
        with urllib.request.urlopen(request, timeout=60) as reply:
            self.cookie = reply.headers.get("Set-Cookie", self.cookie).split(";")[0]
            return json.loads(reply.read() or "null")
