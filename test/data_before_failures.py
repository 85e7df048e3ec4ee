#!/usr/bin/env python3
"""Starts the built server on data from the last release that didn't save a mail's failure.

In data_before_failures.tar.gz, the relay has refused Ann's request to tmo@, and one to kim+wrok@
that she then corrected. Those to Tom and Lee are still queued, and Tom's has her own link in it.
The admin, Mia and Gil's invitation are saved at müller.example, and "second" at the admin's address
in its other form.
"""
import signal

from built_server import running_server, signed_in, unpack
from relay import Relay


def failures(applicant):
    [file] = applicant.call("applications/mine")
    return [referee["email"] for referee in file["referees"] if referee["has_failed_mail"]]


unpack("data_before_failures.tar.gz")
relay = Relay({"lee@example.com": "550 5.1.1 no such user"})
with running_server(stopped_by=signal.SIGTERM, **relay.settings):
    [(_, toms)] = relay.mails_to("tom@example.com", 1)
    assert toms.startswith("Hello,") and "left you a note" in toms and "ann.example" not in toms
    (_, first), (_, second) = relay.mails_to("ann@example.com", 2)
    assert "tmo@example.com" in first + second and "lee@example.com" in first + second

    admin = signed_in("admin@müller.example")
    assert admin.call("account/me")["name"] == "Admin"
    assert signed_in("admin@xn--mller-kva.example").call("account/me")["name"] == "second"
    assert len(signed_in("mia@xn--mller-kva.example").call("statements/invitations")) == 1
    admin.call("people/invite", name="Gil", email="gil@xn--mller-kva.example", role="member")
    invited = [person for person in admin.call("people/list") if person["is_invited"]]
    assert [(it["name"], it["email"]) for it in invited] == [("Gil", "gil@müller.example")]

# Another start tells her nothing again, so her next mail is the one about Eve.
relay.answers["eve@example.com"] = "550 5.1.1 no such user"
with running_server(**relay.settings):
    ann = signed_in("ann")
    assert failures(ann) == ["tmo@example.com", "lee@example.com"]
    [file] = ann.call("applications/mine")
    nomination = {"name": "Eve", "email": "eve@example.com", "asked_as": "Teacher", "message": ""}
    ann.call("referees/ask", file_id=file["id"], nomination=nomination)
    assert "eve@example.com" in relay.mails_to("ann@example.com", 3)[2].text
    assert failures(ann) == ["tmo@example.com", "lee@example.com", "eve@example.com"]
