"""Starts the built server and calls it, for the scripts in this folder."""
import http.cookiejar
import json
import os
import re
import subprocess
import time
import urllib.request
import uuid

PASSWORD = "a-long-password"


def wait_for_log(pattern):
    for _ in range(600):
        with open("server.log") as log:
            if found := re.search(pattern, log.read()):
                return found
        time.sleep(0.1)
    raise SystemExit(f"The server never logged {pattern}")


def start_server(**more):
    settings = {"SMTP": "log", "ADMIN_EMAIL": "admin@example.com", "ADMIN_PASSWORD": PASSWORD} | more
    with open("server.log", "w") as log:
        return subprocess.Popen(
            [os.environ["PROGRAM"]], env=os.environ | settings, stdout=log, stderr=log
        )


class Person:
    def __init__(self, name):
        self.name, self.email = name, f"{name}@example.com"
        cookies = urllib.request.HTTPCookieProcessor(http.cookiejar.CookieJar())
        self.opener = urllib.request.build_opener(urllib.request.ProxyHandler({}), cookies)

    def call(self, export, **arguments):
        headers = {"content-type": "application/json", "idempotency-key": str(uuid.uuid4())}
        address = f"{os.environ['URL']}/_calls/{export}"
        request = urllib.request.Request(address, json.dumps(arguments).encode(), headers)
        return json.loads(self.opener.open(request, timeout=60).read() or "null")

    def join(self):
        details = {"name": self.name, "email": self.email, "password": PASSWORD}
        self.call("account/join", **details, code=None)
        code = wait_for_log(rf'"{self.email}": "Your code to join"\n.* mail: +(\S+)\n')[1]
        self.call("account/join", **details, code=code)
        return self
