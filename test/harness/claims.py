"""The largest figures that a claim may have, and the steps from its list to its signature."""
import datetime

MOST_ITEMS = 1_000

# Each character of this description takes four bytes.
LARGEST_ITEM = {
    "description": "\N{GEM STONE}" * 120,
    "category": "valuables",
    "quantity": 9_999,
    "price": 1_000_000,
    "years": 999,
    "months": 11,
}

# The built server has the real clock, and a loss can't be over 1,825 days old.
FIRST_DAY = datetime.date.today() - datetime.timedelta(1_000)


def day_after_first(days):
    return str(FIRST_DAY + datetime.timedelta(days))


LARGEST_LOSS = {"cause": "fire", "date": day_after_first(0), "address": "a" * 200, "story": "s" * 2_000}


def send_items(holder, claim, belongings):
    """Lists these belongings and sends them. Returns their ids."""
    item_ids = [holder.call("listing/add", id=claim, listed=it) for it in belongings]
    holder.call("listing/send", id=claim, item_ids=item_ids)
    return item_ids


def accept_waiting(adjuster, claim):
    """Returns how many items were waiting."""
    items = [entry["item"] for entry in adjuster.call("overview/of_claim", id=claim)["entries"]]
    waiting = [item for item in items if "sent_at" in item and "ruling" not in item]
    adjuster.call("rulings/accept_rest", id=claim, seen=waiting)
    return len(waiting)


def try_to_sign(adjuster, claim):
    """Returns the reply's status, and the payment that was proposed."""
    proposal = adjuster.call("signing/authority", id=claim)["proposal"]
    status, _ = adjuster.post("signing/sign", id=claim, seen=proposal)
    return status, proposal["payment"]


def sign(adjuster, claim):
    """Returns the payment."""
    status, payment = try_to_sign(adjuster, claim)
    assert status == 200, status
    return payment
