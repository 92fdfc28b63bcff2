#!/usr/bin/env python3
"""Starts the built server on data that the last release before receipts saved.

No manager had changed the terms there. Ann's sofa and table were signed for $540, and Cy's claim
has a corrected item, a declined one, one that's waiting and a draft.
"""
import sys

sys.dont_write_bytecode = True
from harness.claims import accept_waiting, day_after_first, send_items, sign
from harness.server import invited, on_new_server, signed_in, unpack


def furniture(description, price, years=0):
    figures = {"category": "furniture", "quantity": 1, "price": price, "years": years, "months": 0}
    return {"description": description} | figures


SOFA, TABLE = furniture("Sofa", 2_000, 6), furniture("Table", 2_400, 14)


def pay_for(holder, adjuster, claim, belongings):
    send_items(holder, claim, belongings)
    accept_waiting(adjuster, claim)
    return sign(adjuster, claim)


def pays_as_before(terms):
    return terms["replacement_days"] == 0 and {it["wear_ceiling"] for it in terms["covers"]} == {100}


def check_first_statement(ann, claim):
    statement = ann.call("statements/numbered", id=claim, number=1)
    sheet = statement["worksheet"]
    assert sheet["items"] == [{"belonging": SOFA, "value": 1_040}, {"belonging": TABLE, "value": 0}]
    assert (sheet["receipts"], sheet["deductible"], sheet["payment"]) == ([], 500, 540)
    assert pays_as_before(statement["terms"])


def check_takes_no_receipt(ann, claim):
    overview = ann.call("overview/of_claim", id=claim)
    assert "payback" not in overview
    sofa_id = next(it["id"] for it in overview["entries"] if it["description"] == "Sofa")
    purchase = {"quantity": 1, "spent": 2_000, "day": "2025-03-01"}
    refusal = ann.call("replacing/add", 400, id=claim, item_id=sofa_id, purchase=purchase)
    assert refusal["message"] == "Wear isn't paid back under this claim's terms."


def check_open_items(cy, jo):
    claim = cy.call("lists/mine")[0]["id"]
    items = [entry["item"] for entry in cy.call("overview/of_claim", id=claim)["entries"]]
    assert [item["listed"] for item in items] == [
        {"belonging": furniture(name, 1_000)} for name in ("Desk", "Bed", "Lamp", "Stool")
    ]
    assert ["sent_at" in item for item in items] == [True, True, True, False]
    assert [item.get("ruling") for item in items] == [
        {"corrected": {"figures": {"belonging": furniture("Desk", 800)}, "reason": "Smaller."}},
        {"declined": "Dry."},
        None,
        None,
    ]
    assert pay_for(cy, jo, claim, [TABLE]) == 1_300


def changed_terms(was, wear_ceiling, replacement_days):
    covers = [was["covers"][0] | {"wear_ceiling": wear_ceiling}] + was["covers"][1:]
    return {"was": was, "now": was | {"covers": covers, "replacement_days": replacement_days}}


def go_on_from_old_data():
    manager, ann, cy, jo = (signed_in(f"{it}@example.com") for it in ("admin", "ann", "cy", "jo"))
    claim = ann.call("lists/mine")[0]["id"]
    check_first_statement(ann, claim)
    check_takes_no_receipt(ann, claim)
    assert pay_for(ann, jo, claim, [TABLE]) == 0
    check_open_items(cy, jo)

    was = manager.call("policy/current")
    assert pays_as_before(was)
    for ceiling, days in [(100.1, 180), (50, 731)]:
        manager.call("policy/change", 400, edited=changed_terms(was, ceiling, days))
    edited = changed_terms(was, 50, 180)
    manager.call("policy/change", edited=edited)
    newest = manager.call("record/list", cursor="")["lines"][0]
    assert newest["change"] == {"terms": [was, edited["now"]]}

    bob = invited(manager, "policyholder", "bob")
    loss = {"cause": "burst_pipe", "date": day_after_first(0), "address": "2 Oak Rd", "story": "A leak."}
    his = bob.call("claims/report", loss=loss)
    assert pay_for(bob, jo, his, [SOFA, TABLE]) == 1_740
    assert bob.call("overview/of_claim", id=his)["payback"]["last_day"] == day_after_first(180)
    check_takes_no_receipt(ann, claim)
    check_first_statement(ann, claim)


if __name__ == "__main__":
    unpack("before_receipts.tar.xz")
    on_new_server(go_on_from_old_data)
