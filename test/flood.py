#!/usr/bin/env python3
"""Has one policyholder save all that they can on the built server, which must go on serving others."""
import sys
from concurrent.futures import ThreadPoolExecutor

sys.dont_write_bytecode = True
from harness.claims import day_after_first
from harness.server import invited, on_new_server, signed_in

LONGEST_TEXT = "\N{GEM STONE}" * 2_000
MOST_CALLS = 40_000
DEVICES = 8


def loss(number):
    """These are too far apart to bring a warning, which would end a flood early."""
    day = day_after_first(8 * number)
    return {"cause": "fire", "date": day, "address": "a" * 200, "story": LONGEST_TEXT}


def refusal_of_near_report(holder):
    return holder.call("claims/report", 400, loss=loss(0) | {"date": day_after_first(-1)})


def repeat_until_refused(post):
    def from_device(first):
        for number in range(first, MOST_CALLS, DEVICES):
            status, text = post(number)
            assert status < 500, (number, status, text)
            if status != 200:
                return

    with ThreadPoolExecutor(DEVICES) as pool:
        list(pool.map(from_device, range(DEVICES)))


def flood_with_claims():
    manager = signed_in("admin@example.com")
    vandal = invited(manager, "policyholder")
    repeat_until_refused(lambda number: vandal.post("claims/report", loss=loss(number)))
    assert len(vandal.call("lists/mine")) == 50
    assert refusal_of_near_report(vandal)["message"].startswith("You have as many claims")
    desk = manager.call("lists/desk", tray="everything", query={})
    manager.call("claims/details", id=desk["page"]["rows"][0]["id"])


def flood_with_messages():
    manager = signed_in("admin@example.com")
    vandal = invited(manager, "policyholder")
    claim = vandal.call("claims/report", loss=loss(0))
    repeat_until_refused(lambda _: vandal.post("history/write", id=claim, message=LONGEST_TEXT))

    # A report is warned of just as long as there's room for one more short line, such as its own.
    for has_room in [True] * 7 + [False]:
        refusal = refusal_of_near_report(vandal)
        assert (refusal.get("code") == "near_claim") == has_room
        vandal.call("history/write", 200 if has_room else 409, id=claim, message="a")
    assert refusal["message"].startswith("Your claims have as many messages")

    invited(manager, "policyholder", "neighbor").call("claims/report", loss=loss(0))
    manager.call("history/write", id=claim, message="Please stop.")


if __name__ == "__main__":
    on_new_server(flood_with_messages, DATA="messages", STET_MEMORY="256M")
    on_new_server(flood_with_claims, DATA="claims")
