#!/usr/bin/env python3
"""Removes long runs of numbers in the built server, and checks what's left and how long it takes."""
import sys

sys.dont_write_bytecode = True
from helpers import bring_in, file_of, fossil, padded, running_server, signed_in, within


def remove_run(client, first, last, expected, warning=[]):
    run = {"first": first, "last": last}
    with within(5, f"removals/preview, {run}"):
        shown = client.call("removals/preview", run=run)
    assert [listing["number"] for listing in shown["going"]] == expected
    assert shown["warning"] == warning
    with within(5, f"removals/confirm, {run}"):
        removed = client.call("removals/confirm", run=run, fingerprint=shown["fingerprint"])
    assert removed == {"count": len(expected), "warning": warning}


def catalog_numbers(client):
    return [row["number"] for row in client.call("catalog/rows")]


def remove_teeth():
    mary = signed_in("mary")
    bring_in(mary, file_of(f",Ammonite,Blue Lias,{size},4,4" for size in range(50, 56)))
    with within(1, "removals/preview, a billion numbers"):
        assert len(mary.call("removals/preview", run={"first": 3, "last": 1_000_000_000})["going"]) == 4

    bring_in(mary, file_of(f",Shark tooth,London Clay,{size},3,3" for size in range(1, 5001)))
    remove_run(mary, 7, 5006, expected=list(range(7, 5007)))


def check_restart():
    mary = signed_in("mary")
    assert catalog_numbers(mary) == [1, 2, 3, 4, 5, 6]
    assert mary.call("drawer/add", label={"fossil": fossil("Coral", "Chalk", 40, 3, 3)}) == 5007


def remove_largest_files():
    """A run has no limit, so this one takes in four of the largest files."""
    mary, numbers = signed_in("mary"), []
    for file in range(4):
        numbers += bring_in(mary, padded([f",Kind {file},Bed {i},1,1,1" for i in range(5000)]))[-1]
    remove_run(mary, 5008, 1_000_000_000, expected=numbers)
    assert catalog_numbers(mary) == [1, 2, 3, 4, 5, 6, 5007]


def warn_of_a_crowded_tray():
    """20,000 that tie are spares only because of 5,000 that are pinned."""
    mary, numbers = signed_in("mary"), []
    for _ in range(4):
        numbers += bring_in(mary, file_of([",Shark tooth,London Clay,10,3,3"] * 5000), lists_all=True)[-1]
    pinned = bring_in(mary, file_of((f",Shark tooth,London Clay,{size},3,3,Pinned" for size in range(11, 5011)), ",Status"))[-1]
    warning = [{"number": number, "beside": pinned[-1]} for number in numbers]
    remove_run(mary, pinned[0], pinned[-1], expected=[], warning=warning)


with running_server():
    remove_teeth()
with running_server():
    check_restart()
    remove_largest_files()
    warn_of_a_crowded_tray()
