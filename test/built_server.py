"""Starts the built server and calls it, for the scripts in this folder."""
import contextlib
import http.cookiejar
import json
import os
import pathlib
import re
import signal
import subprocess
import time
import urllib.request
import uuid

PASSWORD = "a-long-password"


def wait_for_log(pattern):
    for _ in range(600):
        with open("server.log") as log:
            if found := re.search(pattern, log.read()):
                return found
        time.sleep(0.1)
    raise SystemExit(f"The server never logged {pattern}")


def unpack(archive, into="."):
    """Unpacks the data folder that an earlier release saved."""
    pathlib.Path("data").mkdir(mode=0o700)
    subprocess.run(["tar", "-xzf", pathlib.Path(__file__).with_name(archive), "-C", into], check=True)


@contextlib.contextmanager
def running_server(stopped_by=signal.SIGKILL, **more):
    """Runs the server, with any more settings, until the end of a `with`."""
    settings = {"SMTP": "log", "ADMIN_EMAIL": "admin@example.com", "ADMIN_PASSWORD": PASSWORD} | more
    with open("server.log", "w") as log:
        server = subprocess.Popen(
            [os.environ["PROGRAM"]], env=os.environ | settings, stdout=log, stderr=log
        )
    try:
        wait_for_log("ready")
        yield
    finally:
        server.send_signal(stopped_by)
        server.wait()


class Person:
    """Someone is at example.com, unless their name is a whole address."""

    def __init__(self, name):
        self.name, self.email = name, name if "@" in name else f"{name}@example.com"
        cookies = urllib.request.HTTPCookieProcessor(http.cookiejar.CookieJar())
        self.opener = urllib.request.build_opener(urllib.request.ProxyHandler({}), cookies)

    def call(self, export, **arguments):
        headers = {"content-type": "application/json", "idempotency-key": str(uuid.uuid4())}
        address = f"{os.environ['URL']}/_calls/{export}"
        request = urllib.request.Request(address, json.dumps(arguments).encode(), headers)
        return json.loads(self.opener.open(request, timeout=60).read() or "null")


def joined(name):
    person = Person(name)
    details = {"name": name, "email": person.email, "password": PASSWORD}
    person.call("account/join", **details, code=None)
    code = wait_for_log(rf'"{person.email}": "Your code to join"\n.* mail: +(\S+)\n')[1]
    person.call("account/join", **details, code=code)
    return person


def signed_in(name):
    person = Person(name)
    person.call("account/sign_in", email=person.email, password=PASSWORD)
    return person
