#!/usr/bin/env python3
"""Starts the built server on mail queued by the last release whose notices had no topic.

In data_with_queued_mail.tar.gz, Ann's request to Tom has been mailed. Then, while MAIL_FROM wasn't
set, she asked Eve and typo@, Tom wrote, and the office gave her more time. The mails below are what
that release sends for those.
"""
from built_server import running_server, signed_in, unpack
from relay import Mail, Relay

TO_EVE = """\
Hello,

ann is applying for Harbor Scholarship, and has named you as a referee.
Your statement is due by 9999-03-31, and they will never be able to read it.

They have left you a note, which is on the request's screen.

To write or to decline, open this link and sign in as eve@example.com.
If you're new, create an account with that address.

https://app.example/requests/{id}
"""

STANDING = (
    "Your file for Harbor Scholarship is still missing: Employer, Community member. "
    "Another Teacher would help too."
)


def to_ann(file, subject, advice="", closing=""):
    link = f"https://app.example/files/{file['id']}"
    return Mail(subject, f"{subject}.{advice}\n\n{STANDING}\n\n{closing}{link}\n")


unpack("data_with_queued_mail.tar.gz")
relay = Relay({"typo@example.com": "550 5.1.1 no such user"})
with running_server(**relay.settings):
    [file] = signed_in("ann").call("applications/mine")
    _, eve, _ = file["referees"]
    assert relay.mails_to("eve@example.com", 1) == [
        Mail("ann has asked you for a reference", TO_EVE.format(id=eve["id"]))
    ]

    # A queue's jobs may run in any order, so these are sorted by subject.
    assert sorted(relay.mails_to("ann@example.com", 3)) == [
        to_ann(
            file,
            "The office has given you until 9999-04-10",
            closing="It closes once 9999-04-10 has ended in every time zone.\n\n",
        ),
        to_ann(file, "The statement from Tom has arrived"),
        to_ann(
            file,
            "We couldn't email your request to typo@example.com",
            advice=" Please check that address, or ask someone else.",
        ),
    ]

    assert len(relay.taken) == 4
