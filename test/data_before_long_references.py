#!/usr/bin/env python3
"""Starts the built server on data that the last release with six-digit references saved on 2027-01-08.

Mo, a manager, invited Pat and Quinn, and the first manager then invited Quinn again. Lee invited
Una and was disabled, and Max invited Vic and was made an adjuster. Ann has a blank claim for
0024-04-03, and a settled one whose address and lamps' description end in U+202E.
"""
import sys

sys.dont_write_bytecode = True
from harness.server import on_new_server, signed_in, unpack


def check_invitations(manager):
    def invitees():
        return [it["name"] for it in manager.call("people/list") if it["is_invited"]]

    ids = {it["name"]: it["id"] for it in manager.call("people/list")}
    assert invitees() == ["Pat", "Quinn", "Una", "Vic"]
    for name in ("Mo", "Max"):
        manager.call("people/set_disabled", id=ids[name], is_disabled=True)
    assert invitees() == ["Quinn", "Una", "Vic"]
    manager.call("people/withdraw", id=ids["Vic"])
    manager.call("people/set_role", id=ids["Lee"], role="policyholder")
    assert invitees() == ["Quinn"]


def check_early_day(ann, claim):
    def correct(expected_status, **changes):
        was = ann.call("overview/of_claim", id=claim)["loss"]
        return ann.call("claims/correct", expected_status, id=claim, edited={"was": was, "now": was | changes})

    assert correct(200, story="A small fire.", cause="other")["date"] == "0024-04-03"
    assert correct(400, date="0024-04-04")["message"].endswith("The earliest day allowed is 2022-01-10.")
    assert correct(200, date="2024-04-03")["date"] == "2024-04-03"


def check_reference(manager, summary, reference):
    assert summary["reference"] == reference
    found = manager.call("lists/desk", tray="everything", query={"search": reference})["page"]
    assert [it["id"] for it in found["rows"]] == [summary["id"]]


def check_lamps(ann, claim):
    """What's saved stays as it was typed. src/typed_text.tests has how the page draws that."""
    [entry] = ann.call("overview/of_claim", id=claim)["entries"]
    assert (entry["description"], entry["item"]["listed"]["belonging"]["description"]) == ("Lamp", "Lamp\u202e")
    line = ann.call("history/timeline", id=claim, cursor="")["lines"][2]
    assert line["text"] == "changed “Lamp\u202e”, which was worth $1,900.00 after wear."
    assert ann.call("statements/numbered", id=claim, number=1)["worksheet"]["payment"] == 1_590


def go_on_from_old_claims():
    manager, ann = signed_in("admin@example.com"), signed_in("ann@example.com")
    check_invitations(manager)
    settled, blank = ann.call("lists/mine")
    check_reference(manager, settled, "MG-C595A7")
    check_reference(manager, blank, "MG-3B78B0")
    check_early_day(ann, blank["id"])
    check_lamps(ann, settled["id"])


if __name__ == "__main__":
    unpack("before_long_references.tar.xz")
    on_new_server(go_on_from_old_claims)
