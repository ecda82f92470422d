#!/usr/bin/env python3
"""Brings the largest files into the built server, and checks what's saved and how long it takes."""
import sys

sys.dont_write_bytecode = True
from helpers import MAX_BYTES, bring_in, file_of, fossil, invite, padded, running_server, send_file, signed_in


def list_teeth():
    mary = signed_in("mary")
    invite(mary, "joe", "family")
    invite(mary, "bo", "friend")
    joe = signed_in("joe")
    mary.call("drawer/add", label={"fossil": fossil("Ammonite", "Blue Lias", 84, 4, 4)})
    mary.call("drawer/add", label={"fossil": fossil("Ammonite", "Blue Lias", 52, 3, 4)})
    joe.call("drawer/add", label={"fossil": fossil("Belemnite", "Blue Lias", 96, 4, 4)})

    _, outlook, numbers = bring_in(joe, file_of(f",Shark tooth,London Clay,{size},3,3" for size in range(1, 5001)))
    assert len(outlook["trays"]) == 1 and len(outlook["offers"]) == 4999
    assert numbers == list(range(4, 5004))


def check_teeth():
    mary = signed_in("mary")
    teeth = mary.call("catalog/rows")[3:]
    assert [(row["number"], row["size"]) for row in teeth] == [(size + 3, size) for size in range(1, 5001)]
    assert all(mary.call("specimens/record", number=number)["listed_by"] == "joe" for number in [4, 2500, 5003])
    assert len(signed_in("bo").call("offers/list")) == 5000


def check_worst_files():
    mary = signed_in("mary")

    # A tray for each row, and then a correction to everything in each row.
    _, outlook, numbers = bring_in(mary, padded([f",Kind {i},Bed {i},1,1,1" for i in range(5000)]))
    assert len(outlook["trays"]) == 5000
    plan, outlook, _ = bring_in(mary, padded([f"{number},Coral,Chalk,{number - 5000},2,2" for number in numbers]))
    assert len(plan["changes"]) == 5000 and len(outlook["offers"]) == 4999

    kept = send_file(mary, "imports/preview", file_of((f",Urchin,Chalk,{i + 1},3,3,Keep" for i in range(5000)), ",Status"))
    assert kept["reading"]["ignored_statuses"] == [{"row": i + 2, "written": "Keep"} for i in range(5000)]

    faulty = send_file(mary, "imports/preview", file_of(["x,,,x,x,x,x"] * 5000))
    assert len(faulty["reading"]["verdict"]["problems"]) == 35_000
    for blank_rows in ["\n", ",\n", "," * 15_999 + "\n"]:
        bring_in(mary, file_of([blank_rows * ((MAX_BYTES - 100) // len(blank_rows))]))

    # Each of these rows is short of thousands of cells.
    send_file(mary, "imports/preview", file_of([",Coral,Chalk,1,1,1"] * 5000, ",x" * 16_000))


with running_server():
    list_teeth()
with running_server():
    check_teeth()
    check_worst_files()
