#!/usr/bin/env python3
"""Puts the largest file allowed through the built server, and reads it back after a kill.

That's 18 required references and 30 referees, each with 10,000 four-byte characters. The
office makes every ruling that it can, each with the longest reason, and then undoes them. It
looks for the longest phrase too.
"""
from built_server import joined, running_server, signed_in

KINDS = [f"Kind {number}" for number in range(6)]
STATEMENT = "\U0001F393" * 10_000
REASON = "\U0001F393" * 500


def ticks_of(number):
    # Until the last three, everyone fits all but one kind, which makes for the longest searches.
    return KINDS[:5] if number < 27 else KINDS


def fill_file(office):
    kinds = [{"id": id, "name": name, "hint": "", "count": 3} for id, name in enumerate(KINDS)]
    terms = {"title": "Largest", "summary": "", "deadline": "9999-12-30", "kinds": kinds}
    scholarship_id = office.call("scholarships/add", terms=terms)
    ann = joined("ann")
    file_id = ann.call("applications/start", scholarship_id=scholarship_id)

    for number in range(30):
        assert ann.call("applications/one", id=file_id)["coverage"]["missing"]
        referee = joined(f"referee{number}")
        nomination = {"name": referee.name, "email": referee.email, "asked_as": KINDS[0]}
        ann.call("referees/ask", file_id=file_id, nomination=nomination | {"message": ""})
        [request] = referee.call("statements/invitations")
        reference = {"ticks": ticks_of(number), "text": STATEMENT}
        referee.call("statements/send", id=request["id"], reference=reference)
    return file_id


def rule_on_everything(office, file_id, is_undoing):
    """Returns the rulings that it made."""
    prefix = "undo_" if is_undoing else ""
    rulings = [{"take_time" if is_undoing else "give_time": "9999-12-31"}]
    for number, referee in enumerate(office.call("office/dossier", id=file_id)["file"]["referees"]):
        verdicts = [{f"{prefix}strike": kind} for kind in ticks_of(number)] + [f"{prefix}set_aside"]
        rulings += [{"on_statement": [referee["id"], verdict]} for verdict in verdicts]
    for ruling in rulings:
        office.call("rulings/make", id=file_id, ruling=ruling, reason=REASON)
    return rulings


def find(office, phrase):
    [scholarship] = office.call("scholarships/list")
    return office.call("finding/find", scholarship_id=scholarship["id"], phrase=phrase)


with running_server():
    office = signed_in("admin")
    file_id = fill_file(office)
    made = rule_on_everything(office, file_id, is_undoing=False)

with running_server():
    assert len(office.call("office/dossier", id=file_id)["file"]["coverage"]["missing"]) == 18
    assert find(office, STATEMENT[:100])["statement_count"] == 0
    made += rule_on_everything(office, file_id, is_undoing=True)
    history = office.call("rulings/history", id=file_id)
    assert [entry["ruling"] for entry in reversed(history)] == made
    assert all(entry["reason"] == REASON for entry in history)

    letters = office.call("office/dossier", id=file_id)["letters"]
    assert [letter["text"] for letter in letters] == [STATEMENT] * 30
    assert [letter.get("counts_as") for letter in letters] == sorted(KINDS * 3) + [None] * 12

    hits = find(office, STATEMENT[:100])["shown"]
    assert [hit["referee"] for hit in hits] == [f"referee{number}" for number in range(30)]
    quotes = [[hit["excerpt"][part] for part in ("before", "found", "after")] for hit in hits]
    assert quotes == [["", STATEMENT[:100], STATEMENT[:60]]] * 30
    assert find(office, STATEMENT[:99] + "x")["statement_count"] == 0
