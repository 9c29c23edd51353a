#!/usr/bin/env python3
"""Runs the built server through five years of a 10,000-head yard, and prints its heaviest calls.

A lot of 200 comes in through Receiving twice a week, and is shipped when its pen is next needed.
A tenth of each lot is treated by tag, and three more whose tags couldn't be read.
Each lot is also treated as a group on arrival, and has two weeks of medicated feed.
It takes about a minute. Run `stet build`, and then `PORT=8090 PROGRAM=tmp/main slow/five_years.py`.
"""
import pathlib
import sys

sys.path.append(str(pathlib.Path(__file__).parent.parent / "test"))
from built_server import ago, call, feed, print_slowest, running, slowest, treat

LOTS, PENS, HEAD = 500, 50, 200


def run_yard():
    receiving = call("pens/add", name="Receiving")
    pens = [call("pens/add", name=f"Pen {number}") for number in range(PENS)]
    on_yard = []
    for lot in range(LOTS):
        day, pen = 1900 - lot * 365 // 100, pens[lot % PENS]
        call("arrivals/record", arrival={"date": ago(day), "pen_id": receiving, "tags": f"{lot}-001 to {lot}-{HEAD}"})
        on_yard.append([animal["id"] for animal in call("herd/in_pen", pen_id=receiving, date=ago(day))])
        call("moves/record", animal_ids=on_yard[-1], move={"date": ago(day - 1), "pen_id": pen})
        treat({"pen": receiving}, day, 28)
        treat({"group": {"animal_ids": on_yard[-1], "treated": "all"}}, day, 18)
        feed(pen, day - 2, day - 15, 7)
        for days_ago in (day - 5, day - 9):
            treat({"pen": pen}, days_ago, 28)
        for animal in range(1, HEAD // 10 + 1):
            treat({"tag": f"{lot}-{animal:03}"}, day - 3, 18)
        if len(on_yard) > PENS:
            last_load = call("shipping/ship", animal_ids=on_yard.pop(0), load={"date": ago(0), "destination": "Plains"})

    # Every screen waits for the warnings, so none opens if this doesn't answer.
    assert call("flags/open_by_shipment") == {}
    treat({"tag": f"{LOTS - PENS - 1}-001"}, 10, 11)
    assert call("flags/open_by_shipment") == {last_load: 1}
    assert call("treatment_book/list", query={"search": "7-200"})["total"] == LOTS // 10
    assert len(call("herd/list")) == PENS * HEAD
    assert sum(load["head_count"] for load in call("shipments/list")) == (LOTS - PENS) * HEAD


with running():
    run_yard()

print_slowest()
assert max(slowest.values()) < 10, "Nobody would wait that long for a screen."
