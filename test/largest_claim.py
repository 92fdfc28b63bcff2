#!/usr/bin/env python3
"""Takes the largest claim that's allowed through the built server, from its report to its signature."""
import datetime
import http.client
import json
import os
import re
import subprocess
import time

PORT = int(os.environ["PORT"])
PASSWORD = "a-password"
MOST_ITEMS = 1_000

# Each character of this description takes four bytes.
LARGEST_ITEM = {
    "description": "\N{GEM STONE}" * 120,
    "category": "valuables",
    "quantity": 9_999,
    "price": 1_000_000,
    "years": 999,
    "months": 11,
}


# The built server has the real clock, and a loss can't be over 1,825 days old.
FIRST_DAY = datetime.date.today() - datetime.timedelta(1_000)


def day_after_first(days):
    return str(FIRST_DAY + datetime.timedelta(days))


class Client:
    cookie = ""

    def call(self, route, expected_status=200, **arguments):
        status, text = self.post(route, **arguments)
        assert status == expected_status, (route, status, text[:300])
        return json.loads(text)

    def warned_of(self, loss):
        return [it["id"] for it in self.call("claims/near_day", date=loss["date"])]

    def post(self, route, **arguments):
        connection = http.client.HTTPConnection("127.0.0.1", PORT, timeout=60)
        headers = {
            "content-type": "application/json",
            "cookie": self.cookie,
            "origin": f"http://127.0.0.1:{PORT}",
            "idempotency-key": os.urandom(16).hex(),
        }
        body = json.dumps(arguments, ensure_ascii=False).encode()
        connection.request("POST", f"/_calls/{route}", body, headers)
        reply = connection.getresponse()
        self.cookie = (reply.getheader("set-cookie") or self.cookie).split(";")[0]
        return reply.status, reply.read()


def logged(pattern):
    """Waits for something in the server's log, where it prints mail."""
    for _ in range(300):
        with open("server.log") as log:
            if found := re.search(pattern, log.read()):
                return found[1]
        time.sleep(0.1)
    raise TimeoutError(pattern)


def signed_in(email):
    client = Client()
    client.call("account/sign_in", email=email, password=PASSWORD)
    return client


def invited(manager, role, mailbox=None):
    email = f"{mailbox or role}@example.com"
    manager.call("people/invite", name=role, email=email, role=role)
    code = logged(rf"(?s){email}.*?/reset#(\w+)")
    Client().call("reset/set_password", code=code, password=PASSWORD)
    return signed_in(email)


def settle_largest_claim():
    manager = signed_in("admin@example.com")
    holder, adjuster = invited(manager, "policyholder"), invited(manager, "adjuster")
    adjuster_id = next(it["id"] for it in manager.call("people/list") if it["role"] == "adjuster")
    manager.call("people/set_signing_limit", id=adjuster_id, edited={"was": None, "now": 1_000})

    loss = {"cause": "fire", "date": day_after_first(0), "address": "a" * 200, "story": "s" * 2_000}
    claim = holder.call("claims/report", loss=loss)
    item_ids = [holder.call("listing/add", id=claim, listed=LARGEST_ITEM) for _ in range(MOST_ITEMS)]
    refusal = holder.call("listing/add", 400, id=claim, listed=LARGEST_ITEM)
    assert refusal["message"].startswith("This list is full.")
    holder.call("listing/send", id=claim, item_ids=item_ids)

    entries = adjuster.call("overview/of_claim", id=claim)["entries"]
    adjuster.call("rulings/accept_rest", id=claim, seen=[entry["item"] for entry in entries])
    proposal = adjuster.call("signing/authority", id=claim)["proposal"]
    adjuster.call("signing/sign", id=claim, seen=proposal)

    # That's the limit of $1,500 for jewelry, less the deductible of $500.
    worksheet = holder.call("statements/numbered", id=claim, number=1)["worksheet"]
    assert len(worksheet["items"]) == MOST_ITEMS and worksheet["payment"] == 1_000
    return holder, adjuster, claim, item_ids


def on_new_server(scene, **more_settings):
    settings = {"ADMIN_EMAIL": "admin@example.com", "ADMIN_PASSWORD": PASSWORD, "SMTP": "log"}
    with open("server.log", "w") as log:
        server = subprocess.Popen(
            [os.environ["PROGRAM"]],
            env=os.environ | settings | more_settings,
            stdout=log,
            stderr=log,
        )
    try:
        logged(r"(listening)")
        return scene()
    finally:
        server.terminate()
        server.wait()


if __name__ == "__main__":
    on_new_server(settle_largest_claim)
