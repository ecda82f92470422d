#!/usr/bin/env python3
"""Lists a lifetime's finds in the built server, and checks its spares and its speed."""
import pathlib
import random
import re
import sys
import timeit

sys.dont_write_bytecode = True
from helpers import fossil, invite, running_server, signed_in


def make_finds():
    """Makes 3,000 finds, of which 1,000 share one tray, as a beach's commonest fossil would."""
    draw = random.Random(1).randint
    trays = [("Ammonite", "Blue Lias")] * 1000
    trays += [(f"Kind {draw(1, 40)}", f"Bed {draw(1, 8)}") for _ in range(2000)]
    return [(tray, (draw(5, 200), draw(1, 5), draw(1, 5))) for tray in trays]


def model_spares(finds):
    def outdoes(a, b):
        return a != b and all(x >= y for x, y in zip(a, b))

    return {
        number
        for number, (tray, own) in enumerate(finds, 1)
        if any(other_tray == tray and outdoes(other, own) for other_tray, other in finds)
    }


def check_spares():
    mary, finds = signed_in("mary"), make_finds()
    for tray, measures in finds:
        mary.call("drawer/add", label={"fossil": fossil(*tray, *measures)})

    invite(mary, "bo", "friend")
    offered = {listed["offer"]["number"] for listed in signed_in("bo").call("offers/list")}
    entries = [entry for tray in mary.call("drawer/trays") for entry in tray["entries"]]
    shown = {entry["number"] for entry in entries if entry["status"] == "spare"}
    assert offered == shown == model_spares(finds)
    assert len(mary.call("catalog/rows")) == len(finds)
    assert mary.call("requests/open") == []


def exported_queries():
    return [
        f"{path.stem}/{name}"
        for path in sorted((pathlib.Path(__file__).resolve().parent.parent / "src").glob("*.stet"))
        for name in re.findall(r"^export query (\w+)", path.read_text(), re.MULTILINE)
    ]


def best_time(client, query, **arguments):
    """Returns the seconds that the best of three tries took, since a busy machine can stall one."""
    seconds = min(timeit.repeat(lambda: client.call(query, **arguments), number=1, repeat=3))
    print(f"{query}: {seconds * 1000:.0f} ms")
    return seconds


def check_speed():
    """Every query has to stay quick at its worst, including one that's added later."""
    mary, bo = signed_in("mary"), signed_in("bo")

    # A sieved bucket of small teeth, all spares, and a friend who asks for everything.
    def list_tooth(size):
        return mary.call("drawer/add", label={"fossil": fossil("Tooth", "London Clay", size, 3, 3)})

    first = list_tooth(11)
    for _ in range(3000):
        list_tooth(10)
    for listed in bo.call("offers/list"):
        bo.call("offers/ask", seen=listed["offer"], message="x" * 300)

    # The search for a better specimen is longest when it comes last, or when they all tie.
    listing = mary.call("specimens/record", number=first)["listing"]
    mary.call("specimens/remove", seen=listing)
    number, tooth = list_tooth(11), listing["label"]["fossil"]
    for _ in range(3000):
        mary.call("drawer/add", label={"fossil": fossil("Crinoid stem", "Blue Lias", 5, 3, 3)})

    arguments = {"drawer/forecast": {"fossil": tooth}, "specimens/record": {"number": number}}
    arguments["removals/preview"] = {"run": {"first": 1, "last": 1_000_000_000}}
    seconds = {
        query: best_time(bo if query.startswith("offers/") else mary, query, **arguments.get(query, {}))
        for query in exported_queries()
    }
    slow = {query: f"{taken:.1f} s" for query, taken in seconds.items() if taken >= 1}
    assert "requests/open" in seconds and not slow, slow


with running_server():
    check_spares()
    check_speed()
