#!/usr/bin/env python3
"""Starts the built server on data from the last release that let applicants into the office.

In earlier_data.tar.gz, Ann is staff, and has a file that Tom's statement has completed.
"""
import pathlib
import subprocess

from built_server import PASSWORD, Person, start_server, wait_for_log

pathlib.Path("data").mkdir(mode=0o700)
archive = pathlib.Path(__file__).with_name("earlier_data.tar.gz")
subprocess.run(["tar", "-xzf", archive, "-C", "data"], check=True)

server = start_server()
try:
    wait_for_log("ready")
    admin, ann = Person("admin"), Person("ann")
    for person in admin, ann:
        person.call("account/sign_in", email=person.email, password=PASSWORD)

    [file] = ann.call("applications/mine")
    [letter] = admin.call("office/dossier", id=file["id"])["letters"]
    own = ann.call("office/dossier", id=file["id"])
    assert own["stage"] == "own_file" and letter["text"] not in str(own)

    [listed] = [person for person in admin.call("people/list") if person["has_applied"]]
    assert (listed["email"], listed["role"]) == (ann.email, "staff")
    admin.call("people/set_role", id=listed["id"], role="member")
    assert not ann.call("account/me")["is_office"]
finally:
    server.kill()
    server.wait()
