#!/usr/bin/env python3
"""Puts the largest file allowed through the built server, and reads it back after a kill.

That's 18 required references and 30 referees, each with 10,000 four-byte characters.
"""
import http.cookiejar
import json
import os
import re
import subprocess
import time
import urllib.request
import uuid

PASSWORD = "a-long-password"
KINDS = [f"Kind {number}" for number in range(6)]
STATEMENT = "\U0001F393" * 10_000


def wait_for_log(pattern):
    for _ in range(600):
        with open("server.log") as log:
            if found := re.search(pattern, log.read()):
                return found
        time.sleep(0.1)
    raise SystemExit(f"The server never logged {pattern}")


def start_server():
    settings = {"SMTP": "log", "ADMIN_EMAIL": "admin@example.com", "ADMIN_PASSWORD": PASSWORD}
    with open("server.log", "w") as log:
        return subprocess.Popen(
            [os.environ["PROGRAM"]], env=os.environ | settings, stdout=log, stderr=log
        )


class Person:
    def __init__(self, name):
        self.name, self.email = name, f"{name}@example.com"
        cookies = urllib.request.HTTPCookieProcessor(http.cookiejar.CookieJar())
        self.opener = urllib.request.build_opener(urllib.request.ProxyHandler({}), cookies)

    def call(self, export, **arguments):
        headers = {"content-type": "application/json", "idempotency-key": str(uuid.uuid4())}
        address = f"{os.environ['URL']}/_calls/{export}"
        request = urllib.request.Request(address, json.dumps(arguments).encode(), headers)
        return json.loads(self.opener.open(request, timeout=60).read() or "null")

    def join(self):
        details = {"name": self.name, "email": self.email, "password": PASSWORD}
        self.call("account/join", **details, code=None)
        code = wait_for_log(rf'"{self.email}": "Your code to join"\n.* mail: +(\S+)\n')[1]
        self.call("account/join", **details, code=code)
        return self


def fill_file(office):
    kinds = [{"id": id, "name": name, "hint": "", "count": 3} for id, name in enumerate(KINDS)]
    terms = {"title": "Largest", "summary": "", "deadline": "9999-12-31", "kinds": kinds}
    scholarship_id = office.call("scholarships/add", terms=terms)
    ann = Person("ann").join()
    file_id = ann.call("applications/start", scholarship_id=scholarship_id)

    # Until the last three, everyone fits all but one kind, which makes for the longest searches.
    for number in range(30):
        assert ann.call("applications/one", id=file_id)["coverage"]["missing"]
        referee = Person(f"referee{number}").join()
        nomination = {"name": referee.name, "email": referee.email, "asked_as": KINDS[0]}
        ann.call("referees/ask", file_id=file_id, nomination=nomination | {"message": ""})
        [request] = referee.call("statements/invitations")
        reference = {"ticks": KINDS[:5] if number < 27 else KINDS, "text": STATEMENT}
        referee.call("statements/send", id=request["id"], reference=reference)
    return file_id


server = start_server()
try:
    wait_for_log("ready")
    office = Person("admin")
    office.call("account/sign_in", email=office.email, password=PASSWORD)
    file_id = fill_file(office)

    server.kill()
    server.wait()
    server = start_server()
    wait_for_log("ready")
    letters = office.call("office/dossier", id=file_id)["letters"]
    assert [letter["text"] for letter in letters] == [STATEMENT] * 30
    assert [letter.get("counts_as") for letter in letters] == sorted(KINDS * 3) + [None] * 12
finally:
    server.kill()
    server.wait()
