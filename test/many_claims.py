#!/usr/bin/env python3
"""Has 200 accounts report 50 losses each on the built server. Each claim needs its own reference."""
import re
import sys
from concurrent.futures import ThreadPoolExecutor

sys.dont_write_bytecode = True
from harness.claims import LARGEST_ITEM, day_after_first
from harness.server import invited, logged, on_new_server, signed_in

ACCOUNTS = 200
CLAIMS_EACH = 50


def loss(number):
    return {"cause": "fire", "date": day_after_first(8 * number), "address": "1 Elm St", "story": "s"}


def report_all(holder):
    return [holder.call("claims/report", loss=loss(number)) for number in range(CLAIMS_EACH)]


def references_of(holders):
    return {it["id"]: it["reference"] for holder in holders for it in holder.call("lists/mine")}


def fill_server():
    manager = signed_in("admin@example.com")
    holders = [invited(manager, "policyholder", f"home-{number:03}") for number in range(ACCOUNTS)]
    with ThreadPoolExecutor(8) as pool:
        list(pool.map(report_all, holders))

    references = references_of(holders)
    assert len(set(references.values())) == ACCOUNTS * CLAIMS_EACH
    assert all(re.fullmatch("MG-[0-9A-Z]{1,12}", it) for it in references.values())

    # References that came from a count would be in the order of their reports.
    own = [it["reference"] for it in holders[0].call("lists/mine")]
    assert own not in (sorted(own), sorted(own, reverse=True))
    return holders, references


def check_after_restart(holders, references):
    assert references_of(holders) == references

    manager, holder = signed_in("admin@example.com"), holders[0]
    [warning] = holder.call("claims/near_day", date=day_after_first(-1))
    claim, reference = warning["id"], warning["reference"]
    holder.call("listing/add", id=claim, listed=LARGEST_ITEM)
    manager.call("history/write", id=claim, message="Please send your list.")
    assert reference == references[claim] == logged(r"for you on claim (MG-\w+)")
    assert reference == holder.call("overview/of_claim", id=claim)["reference"]
    assert reference == holder.call("statements/numbered", id=claim, number=1)["reference"]
    found = manager.call("lists/desk", tray="everything", query={"search": reference})["page"]
    assert [it["id"] for it in found["rows"]] == [claim]


if __name__ == "__main__":
    holders, references = on_new_server(fill_server)
    on_new_server(lambda: check_after_restart(holders, references))
