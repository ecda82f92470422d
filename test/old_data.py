#!/usr/bin/env python3
"""Starts the built server on data that f51b01b saved, with names that can't be entered any more.

Nos. 1 and 2 have the kind U+200E, and No. 3 has an invisible bed. "Eve" with U+202E has asked for No. 2.
"""
import pathlib
import shutil
import sys

sys.dont_write_bytecode = True
from helpers import bring_in, file_of, fossil, running_server, send_file, signed_in


def correct(client, number, **changes):
    was = client.call("specimens/record", number=number)["listing"]["label"]
    client.call("specimens/correct", number=number, label={"was": was, "now": was | changes})


def check_old_names():
    mary = signed_in("mary")
    assert mary.call("requests/open")[0]["askers"][0]["friend"]["name"] == "Eve"
    assert mary.call("drawer/names_in_use") == {"kinds": ["Coral"], "beds": ["Chalk"]}

    rows = ["1,\u200e,Chalk,30,3,3,Keeper", "2,\u200e,Chalk,20,3,3,Spare", "3,Coral,\u00ad \u200e,10,3,3,Keeper"]
    plan = {"new_finds": [], "left_out": [], "changes": [], "unchanged_count": 3}
    reading = send_file(mary, "imports/preview", file_of(rows, ",Status"))["reading"]
    assert reading["verdict"]["ready"][0] == plan and reading["ignored_statuses"] == []

    # Only a specimen's own invisible name will do.
    reading = send_file(mary, "imports/preview", file_of(["1,\u00ad,Chalk,30,3,3", ",\u200e,Chalk,30,3,3"]))["reading"]
    assert [(it["row"], it["column"]) for it in reading["verdict"]["problems"]] == [(2, "Kind"), (3, "Kind")]

    correct(mary, 1, fossil=fossil("\u200e", "Chalk", 31, 3, 3))
    correct(mary, 2, fossil=fossil("Coral", "Chalk", 20, 3, 3))
    bring_in(mary, file_of(["3,Coral,\u00ad \u200e,11,3,3"]))
    bring_in(mary, file_of(["1,Coral,Chalk,31,3,3"]))
    assert [(row["kind"], row["size"]) for row in mary.call("catalog/rows")] == [("Coral", 31), ("Coral", 20), ("Coral", 11)]


pathlib.Path("data").mkdir(mode=0o700)
shutil.unpack_archive(pathlib.Path(__file__).with_suffix(".tar.gz"), "data")
with running_server():
    check_old_names()
