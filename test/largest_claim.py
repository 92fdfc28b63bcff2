#!/usr/bin/env python3
"""Takes the largest claim that's allowed through the built server, from its report to its signature."""
import sys

sys.dont_write_bytecode = True
from harness.claims import LARGEST_ITEM, LARGEST_LOSS, MOST_ITEMS, accept_waiting, sign
from harness.server import adjuster_with, invited, on_new_server, signed_in


def settle_largest_claim():
    manager = signed_in("admin@example.com")
    holder, adjuster = invited(manager, "policyholder"), adjuster_with(manager, 1_000)
    claim = holder.call("claims/report", loss=LARGEST_LOSS)
    item_ids = [holder.call("listing/add", id=claim, listed=LARGEST_ITEM) for _ in range(MOST_ITEMS)]
    refusal = holder.call("listing/add", 400, id=claim, listed=LARGEST_ITEM)
    assert refusal["message"].startswith("This list is full.")
    holder.call("listing/send", id=claim, item_ids=item_ids)
    assert accept_waiting(adjuster, claim) == MOST_ITEMS
    sign(adjuster, claim)

    # That's the limit of $1,500 for jewelry, less the deductible of $500.
    worksheet = holder.call("statements/numbered", id=claim, number=1)["worksheet"]
    assert len(worksheet["items"]) == MOST_ITEMS and worksheet["payment"] == 1_000


if __name__ == "__main__":
    on_new_server(settle_largest_claim)
