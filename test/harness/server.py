"""Starts the built server, and signs people in to it. The scripts in test/ and slow/ share this."""
import http.client
import json
import os
import re
import subprocess
import tarfile
import time

PORT = int(os.environ["PORT"])
PASSWORD = "a-password"
ARCHIVES = os.path.join(os.path.dirname(os.path.abspath(__file__)), "..", "data")


class Client:
    cookie = ""

    def call(self, route, expected_status=200, **arguments):
        status, text = self.post(route, **arguments)
        assert status == expected_status, (route, status, text[:300])
        return json.loads(text)

    def post(self, route, **arguments):
        connection = http.client.HTTPConnection("127.0.0.1", PORT, timeout=60)
        headers = {
            "content-type": "application/json",
            "cookie": self.cookie,
            "origin": f"http://127.0.0.1:{PORT}",
            "idempotency-key": os.urandom(16).hex(),
        }
        body = json.dumps(arguments, ensure_ascii=False).encode()
        connection.request("POST", f"/_calls/{route}", body, headers)
        reply = connection.getresponse()
        self.cookie = (reply.getheader("set-cookie") or self.cookie).split(";")[0]
        return reply.status, reply.read()


def logged(pattern):
    """Waits for something in the server's log, where it prints mail."""
    for _ in range(300):
        with open("server.log") as log:
            if found := re.search(pattern, log.read()):
                return found[1]
        time.sleep(0.1)
    raise TimeoutError(pattern)


def signed_in(email):
    client = Client()
    client.call("account/sign_in", email=email, password=PASSWORD)
    return client


def invited(manager, role, mailbox=None):
    email = f"{mailbox or role}@example.com"
    manager.call("people/invite", name=role, email=email, role=role)
    code = logged(rf"(?s){email}.*?/reset#(\w+)")
    Client().call("reset/set_password", code=code, password=PASSWORD)
    return signed_in(email)


def adjuster_with(manager, limit):
    """Returns the server's only adjuster, who has this signing limit."""
    adjuster = invited(manager, "adjuster")
    [adjuster_id] = [it["id"] for it in manager.call("people/list") if it["role"] == "adjuster"]
    manager.call("people/set_signing_limit", id=adjuster_id, edited={"was": None, "now": limit})
    return adjuster


def unpack(archive):
    """Gives the next server the data that an earlier release saved."""
    os.mkdir("data", 0o700)
    with tarfile.open(os.path.join(ARCHIVES, archive)) as saved:
        for name in saved.getnames():
            with open(os.path.join("data", name), "wb") as file:
                file.write(saved.extractfile(name).read())


def on_new_server(scene, **more_settings):
    settings = {"ADMIN_EMAIL": "admin@example.com", "ADMIN_PASSWORD": PASSWORD, "SMTP": "log"}
    with open("server.log", "w") as log:
        server = subprocess.Popen(
            [os.environ["PROGRAM"]],
            env=os.environ | settings | more_settings,
            stdout=log,
            stderr=log,
        )
    try:
        logged(r"(listening)")
        return scene()
    finally:
        server.terminate()
        server.wait()
