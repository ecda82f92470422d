#!/usr/bin/env python3
"""Lists a lifetime's finds in the built server, and checks its spares and its speed."""
import contextlib
import http.client
import json
import os
import pathlib
import random
import re
import subprocess
import time
import timeit

PORT = int(os.environ["PORT"])
PASSWORD = "a-long-test-password"


class Client:
    def __init__(self):
        self.connection = http.client.HTTPConnection("127.0.0.1", PORT, timeout=60)
        self.headers = {"content-type": "application/json", "origin": f"http://127.0.0.1:{PORT}"}

    def call(self, export, **arguments):
        return self.post(export, json.dumps(arguments), self.headers)

    def post(self, export, request, headers):
        self.connection.request("POST", f"/_calls/{export}", request, headers)
        reply = self.connection.getresponse()
        body = reply.read()
        assert reply.status < 300, (export, reply.status, body)
        if cookie := reply.getheader("set-cookie"):
            self.headers["cookie"] = cookie.split(";")[0]
        return json.loads(body) if body else None

    def time(self, export, **arguments):
        """Returns the seconds that the best of three tries took, since a busy machine can stall one."""
        seconds = min(timeit.repeat(lambda: self.call(export, **arguments), number=1, repeat=3))
        print(f"{export}: {seconds * 1000:.0f} ms")
        return seconds


def signed_in(name):
    client = Client()
    client.call("account/sign_in", email=f"{name}@example.com", password=PASSWORD)
    return client


def wait_for_log(pattern):
    for _ in range(300):
        with open("server.log") as log:
            if found := re.search(pattern, log.read()):
                return found
        time.sleep(0.1)
    raise SystemExit(f"The server never printed {pattern}")


@contextlib.contextmanager
def running_server():
    settings = {"ADMIN_EMAIL": "mary@example.com", "ADMIN_PASSWORD": PASSWORD, "SMTP": "log"}
    with open("server.log", "w") as log:
        server = subprocess.Popen(os.environ["PROGRAM"], env=os.environ | settings, stdout=log, stderr=log)
    try:
        wait_for_log("listening")
        yield
    finally:
        server.terminate()
        server.wait()


def invite(mary, name, role):
    mary.call("people/invite", name=name, email=f"{name}@example.com", role=role)
    code = wait_for_log(rf"(?s)\b{name}@example\.com.*?/reset#([\w.-]+)")[1]
    Client().call("reset/set_password", code=code, password=PASSWORD)


def make_finds():
    """Makes 3,000 finds, of which 1,000 share one tray, as a beach's commonest fossil would."""
    draw = random.Random(1).randint
    trays = [("Ammonite", "Blue Lias")] * 1000
    trays += [(f"Kind {draw(1, 40)}", f"Bed {draw(1, 8)}") for _ in range(2000)]
    return [(tray, (draw(5, 200), draw(1, 5), draw(1, 5))) for tray in trays]


def model_spares(finds):
    def outdoes(a, b):
        return a != b and all(x >= y for x, y in zip(a, b))

    return {
        number
        for number, (tray, own) in enumerate(finds, 1)
        if any(other_tray == tray and outdoes(other, own) for other_tray, other in finds)
    }


def fossil(kind, bed, size, completeness, detail):
    measures = {"size": size, "completeness": completeness, "detail": detail}
    return {"kind": kind, "bed": bed, "measures": measures}


def check_spares():
    mary, finds = signed_in("mary"), make_finds()
    for tray, measures in finds:
        mary.call("drawer/add", label={"fossil": fossil(*tray, *measures)})

    invite(mary, "bo", "friend")
    offered = {listed["offer"]["number"] for listed in signed_in("bo").call("offers/list")}
    entries = [entry for tray in mary.call("drawer/trays") for entry in tray["entries"]]
    shown = {entry["number"] for entry in entries if entry["status"] == "spare"}
    assert offered == shown == model_spares(finds)
    assert len(mary.call("catalog/rows")) == len(finds)
    assert mary.call("requests/open") == []


def exported_queries():
    return [
        f"{path.stem}/{name}"
        for path in sorted((pathlib.Path(__file__).resolve().parent.parent / "src").glob("*.stet"))
        for name in re.findall(r"^export query (\w+)", path.read_text(), re.MULTILINE)
    ]


def check_speed():
    """Every query has to stay quick at its worst, including one that's added later."""
    mary, bo = signed_in("mary"), signed_in("bo")

    # A sieved bucket of small teeth, all spares, and a friend who asks for everything.
    def list_tooth(size):
        return mary.call("drawer/add", label={"fossil": fossil("Tooth", "London Clay", size, 3, 3)})

    first = list_tooth(11)
    for _ in range(3000):
        list_tooth(10)
    for listed in bo.call("offers/list"):
        bo.call("offers/ask", seen=listed["offer"], message="x" * 300)

    # The search for a better specimen is longest when it comes last, or when they all tie.
    listing = mary.call("specimens/record", number=first)["listing"]
    mary.call("specimens/remove", seen=listing)
    number, tooth = list_tooth(11), listing["label"]["fossil"]
    for _ in range(3000):
        mary.call("drawer/add", label={"fossil": fossil("Crinoid stem", "Blue Lias", 5, 3, 3)})

    arguments = {"drawer/forecast": {"fossil": tooth}, "specimens/record": {"number": number}}
    arguments["removals/preview"] = {"run": {"first": 1, "last": 1_000_000_000}}
    seconds = {
        query: (bo if query.startswith("offers/") else mary).time(query, **arguments.get(query, {}))
        for query in exported_queries()
    }
    slow = {query: f"{taken:.1f} s" for query, taken in seconds.items() if taken >= 1}
    assert "requests/open" in seconds and not slow, slow


if __name__ == "__main__":
    with running_server():
        check_spares()
        check_speed()
