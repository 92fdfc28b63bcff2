#!/usr/bin/env python3
"""Starts the built server on data that the last release with six-digit references saved on 2027-01-08.

Mo, a manager, invited Pat and Quinn, and the first manager then invited Quinn again. Lee invited
Una and was disabled, and Max invited Vic and was made an adjuster. Ann has a blank claim for
0024-04-03, and a settled one whose address and lamps' description end in U+202E.
"""
import sys

sys.dont_write_bytecode = True
from largest_claim import on_new_server, signed_in
from old_data import unpack


def check_invitations(manager):
    def invitees():
        return [it["name"] for it in manager.call("people/list") if it["is_invited"]]

    ids = {it["name"]: it["id"] for it in manager.call("people/list")}
    assert invitees() == ["Pat", "Quinn", "Una", "Vic"]
    for name in ("Mo", "Max"):
        manager.call("people/set_disabled", id=ids[name], is_disabled=True)
    assert invitees() == ["Quinn", "Una", "Vic"]
    manager.call("people/withdraw", id=ids["Vic"])
    manager.call("people/set_role", id=ids["Lee"], role="policyholder")
    assert invitees() == ["Quinn"]


def go_on_from_old_claims():
    check_invitations(signed_in("admin@example.com"))


if __name__ == "__main__":
    unpack("before_long_references.tar.xz")
    on_new_server(go_on_from_old_claims)
