#!/usr/bin/env python3
"""Has many accounts claim for one address on the built server, where each claim is near all the rest."""
import sys
from concurrent.futures import ThreadPoolExecutor

sys.dont_write_bytecode = True
from harness.claims import LARGEST_ITEM, accept_waiting, day_after_first, send_items, sign, try_to_sign
from harness.server import adjuster_with, invited, on_new_server, signed_in

ACCOUNTS = 30
DAYS = 8

# Each of these letters takes four bytes.
LONGEST_ADDRESS = "\N{DESERET CAPITAL LETTER LONG I}" * 200
LONGEST_REASON = "\N{GEM STONE}" * 500


def loss_on(day):
    return {"cause": "fire", "date": day_after_first(day), "address": LONGEST_ADDRESS, "story": "s"}


def warned_of(holder, day):
    return [it["id"] for it in holder.call("claims/near_day", date=day_after_first(day))]


def report(holder, day):
    return holder.call("claims/report", loss=loss_on(day), shown_ids=warned_of(holder, day))


def ready_claim(holder, adjuster, day):
    claim = report(holder, day)
    send_items(holder, claim, [LARGEST_ITEM])
    accept_waiting(adjuster, claim)
    return claim


def crowd_one_address():
    manager = signed_in("admin@example.com")
    adjuster = adjuster_with(manager, 1_000)
    holders = [invited(manager, "policyholder", f"flat-{number:02}") for number in range(ACCOUNTS)]
    claims = [ready_claim(it, adjuster, day) for it in holders for day in range(1, DAYS + 1)]

    with ThreadPoolExecutor(8) as pool:
        statuses = list(pool.map(lambda claim: try_to_sign(adjuster, claim)[0], claims))
    assert sorted(statuses) == [200] + [403] * (len(claims) - 1)
    waiting = manager.call("lists/desk", tray="needs_mark", query={})["page"]
    assert waiting["total"] == len(claims) - 1

    claim = waiting["rows"][0]["id"]
    paid, *unpaid = manager.call("marks/neighbors", id=claim)
    assert paid["id"] == claims[statuses.index(200)] and len(unpaid) == len(claims) - 2
    manager.call("marks/add", id=claim, other_id=paid["id"], seen=paid["pair"], reason=LONGEST_REASON)
    sign(adjuster, claim)
    pass_longest_warning(holders[0])


def pass_longest_warning(holder):
    """The holder ends up with a claim on each of the 14 days around one, among everyone else's."""
    own = [it["id"] for it in reversed(holder.call("lists/mine"))][1:]
    own += [report(holder, day) for day in range(10, 17)]
    assert warned_of(holder, 9) == own and len(own) == 14
    assert holder.call("claims/report", 400, loss=loss_on(9), shown_ids=own[1:])["code"] == "near_claim"
    [line] = holder.call("history/timeline", id=report(holder, 9), cursor="")["lines"]
    assert line["text"].count("MG-") == 14


if __name__ == "__main__":
    on_new_server(crowd_one_address)
