#!/usr/bin/env python3
"""Starts the built server on data from the last release that had no rulings.

data_before_rulings.tar.gz has Ann's complete file and Bo's incomplete one, and in dossiers.json,
what that release sent the office for each.
"""
import json
import pathlib

from built_server import running_server, signed_in, unpack, wait_for_log


def only_adds_fields(now, was):
    if isinstance(was, dict):
        return all(only_adds_fields(now[key], was[key]) for key in was)
    if isinstance(was, list):
        return len(now) == len(was) and all(map(only_adds_fields, now, was))
    return now == was


unpack("data_before_rulings.tar.gz")
anns, bos = json.loads(pathlib.Path("dossiers.json").read_text())

with running_server():
    admin = signed_in("admin")
    for was in anns, bos:
        # The first has a new form, and the second depends on today's date.
        del was["version"]
        for referee in was["file"]["referees"]:
            del referee["may_be_mailed"]

        assert only_adds_fields(admin.call("office/dossier", id=was["file"]["id"]), was)
        assert admin.call("rulings/history", id=was["file"]["id"]) == []

    file_id, eve = anns["file"]["id"], anns["file"]["referees"][1]
    ruling = {"on_statement": [eve["id"], {"strike": "Employer"}]}
    admin.call("rulings/make", id=file_id, ruling=ruling, reason="She is Ann's aunt")
    assert admin.call("office/dossier", id=file_id)["file"]["coverage"]["missing"] == ["Employer"]
    wait_for_log("The office has struck the Employer tick from eve")
    assert "aunt" not in pathlib.Path("server.log").read_text()
