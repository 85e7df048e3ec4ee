#!/usr/bin/env python3
"""Starts the built server on data from the last release that let applicants into the office.

In data_with_applicant_in_office.tar.gz, Ann is staff, and Tom's statement has completed her file.
"""
from built_server import running_server, signed_in, unpack

unpack("data_with_applicant_in_office.tar.gz", into="data")
with running_server():
    admin, ann = signed_in("admin"), signed_in("ann")
    [file] = ann.call("applications/mine")
    [letter] = admin.call("office/dossier", id=file["id"])["letters"]
    own = ann.call("office/dossier", id=file["id"])
    assert own["stage"] == "own_file" and letter["text"] not in str(own)

    [listed] = [person for person in admin.call("people/list") if person["has_applied"]]
    assert (listed["email"], listed["role"]) == (ann.email, "staff")
    admin.call("people/set_role", id=listed["id"], role="member")
    assert not ann.call("account/me")["is_office"]
