#!/usr/bin/env python3
"""Replaces every item on the largest claim, in two rounds of 1,000 receipts, on the built server.

It takes about two minutes. Run it in an empty folder, with PROGRAM and PORT set.
"""
import os
import sys

sys.dont_write_bytecode = True
sys.path.insert(0, os.path.join(os.path.dirname(os.path.abspath(__file__)), "..", "test"))
from harness.claims import (
    LARGEST_ITEM, LARGEST_LOSS, MOST_ITEMS, accept_waiting, day_after_first, send_items, sign
)
from harness.server import adjuster_with, invited, on_new_server, signed_in


def replace_all(holder, adjuster, claim, item_ids, quantity):
    purchase = {"quantity": quantity, "spent": 9_999_000_000, "day": day_after_first(365)}

    def add_receipt(item_id, expected_status=200):
        return holder.call("replacing/add", expected_status, id=claim, item_id=item_id, purchase=purchase)

    # Receipts and belongings share the limit on what's unsettled.
    draft_id = holder.call("listing/add", id=claim, listed=LARGEST_ITEM)
    receipt_ids = [add_receipt(it) for it in item_ids[1:]]
    assert add_receipt(item_ids[0], 400)["message"].startswith("This list is full.")
    draft = {"listed": {"belonging": LARGEST_ITEM}}
    holder.call("listing/remove", id=claim, item_id=draft_id, seen=draft)
    holder.call("listing/send", id=claim, item_ids=receipt_ids + [add_receipt(item_ids[0])])

    assert accept_waiting(adjuster, claim) == MOST_ITEMS
    assert adjuster.call("lists/desk", tray="open", query={})["ready"] == 1
    sign(adjuster, claim)


def replace_largest_claim():
    manager = signed_in("admin@example.com")
    holder, adjuster = invited(manager, "policyholder"), adjuster_with(manager, 1_000)
    claim = holder.call("claims/report", loss=LARGEST_LOSS)
    item_ids = send_items(holder, claim, [LARGEST_ITEM] * MOST_ITEMS)
    accept_waiting(adjuster, claim)
    assert sign(adjuster, claim) == 1_000

    for number, quantity in [(2, 4_999), (3, 5_000)]:
        replace_all(holder, adjuster, claim, item_ids, quantity)
        worksheet = holder.call("statements/numbered", id=claim, number=number)["worksheet"]
        assert len(worksheet["receipts"]) == MOST_ITEMS and worksheet["payment"] == 0

    entries = holder.call("overview/of_claim", id=claim)["entries"]
    assert [it["progress"]["left"] for it in entries if "progress" in it] == [0] * MOST_ITEMS


if __name__ == "__main__":
    on_new_server(replace_largest_claim)
