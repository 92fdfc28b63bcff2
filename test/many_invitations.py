#!/usr/bin/env python3
"""Has a manager send a flood of invitations on the built server, which mustn't keep them in their post."""
import sys
from concurrent.futures import ThreadPoolExecutor

sys.dont_write_bytecode = True
from harness.server import invited, on_new_server, signed_in

INVITATIONS = 20_000


def disable_busy_manager():
    first = signed_in("admin@example.com")
    leaver = invited(first, "manager")

    def invite(number):
        leaver.call("people/invite", name="n" * 100, email=f"{number}@example.com", role="adjuster")

    def give_limit(person):
        leaver.call("people/set_signing_limit", id=person["id"], edited={"was": None, "now": 5})

    with ThreadPoolExecutor(8) as pool:
        list(pool.map(invite, range(INVITATIONS)))
        _, leaving, *invitees = first.call("people/list")
        list(pool.map(give_limit, invitees))

    first.call("people/set_disabled", id=leaving["id"], is_disabled=True)
    assert [it["is_disabled"] for it in first.call("people/list")] == [False, True]


if __name__ == "__main__":
    on_new_server(disable_busy_manager)
