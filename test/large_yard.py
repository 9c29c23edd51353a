#!/usr/bin/env python3
"""Runs the built server with a large yard, and prints how long its heaviest calls take.

20,000 animals pass through 20 pens, in the largest arrivals, moves and loads that are allowed.
15,000 of them are shipped, and then a late treatment has to flag exactly one load.
Last, several loads are flagged many times over, and followed up, and one loses all its flags.
Then come the largest group, and the longest course of feed, in a pen that every animal has been in,
and the largest load is marked as having left a week ago. The treatment that flags it is corrected
200 times, and the largest move is checked against a whole pen.
"""
import datetime

import built_server
from built_server import ago, call, feed, follow_up, print_slowest, running, slowest, treat

HEAD = 1000


def run_yard():
    receiving = call("pens/add", name="Receiving")
    pens = [call("pens/add", name=f"Pen {number}") for number in range(20)]
    groups = []
    for number, pen in enumerate(pens):
        day = 300 - 5 * number
        tags = f"{number}-0001 to {number}-{HEAD}"
        call("arrivals/record", arrival={"date": ago(day), "pen_id": receiving, "tags": tags})
        groups.append([animal["id"] for animal in call("herd/in_pen", pen_id=receiving, date=ago(day))])
        call("moves/record", animal_ids=groups[-1], move={"date": ago(day - 2), "pen_id": pen})
        for days_ago in range(day - 1, day - 6, -1):
            treat({"pen": receiving}, days_ago, 28)
        for days_ago in (150, 120, 90):
            treat({"pen": pen}, days_ago, 28)
        for animal in range(1, 101):
            treat({"tag": f"{number}-{animal:04}"}, 60, 18)

    loads = [call("shipping/ship", animal_ids=ids, load={"date": ago(0), "destination": "Plains"}) for ids in groups[:15]]
    assert call("flags/open_by_shipment") == {}
    treat({"pen": pens[3]}, 10, 11)
    treat({"pen": pens[4]}, 10, 10)  # This wait ended today, so it flags nothing.
    assert call("flags/open_by_shipment") == {loads[3]: HEAD}

    assert len(call("herd/list")) == 5 * HEAD
    assert sum(load["flagged_count"] for load in call("shipments/list")) == HEAD
    assert len(call("shipments/one", id=loads[3])["animals"]) == HEAD
    assert call("herd/in_pen", pen_id=pens[3], date=ago(0)) == []
    assert len(call("herd/in_pen", pen_id=pens[3], date=ago(1))) == HEAD
    assert len(call("herd/leavers", date=ago(0))) == 15 * HEAD
    assert call("herd/leavers", date=ago(1)) == []
    assert call("herd/search", typed="7-0500")[0]["tag"] == "7-0500"
    assert call("logbook/list", query={"search": "19-0100"})["total"] == 3
    assert call("treatment_book/list", query={})["total"] == 20 * 108 + 2

    for days_ago in range(1, 11):
        for pen in pens[5:12]:
            treat({"pen": pen}, days_ago, 28)
    # A month of unreadable tags in one pen. A follow-up sends back each flag that its author saw.
    for days_ago in range(1, 29):
        treat({"pen": pens[12]}, days_ago, 60)
    for load in loads[5:13]:
        follow_up(load)
    assert call("flags/open_by_shipment") == {loads[3]: HEAD}

    # A late move takes all 28 flags from each animal of a load. Striking it out brings them back.
    flagged, pen = groups[12], pens[12]
    call("moves/record", animal_ids=flagged, move={"date": ago(40), "pen_id": receiving})
    assert [(load["shipment_id"], load["count"]) for load in call("withdrawals/unseen")] == [(loads[12], 28 * HEAD)]
    lines = call("withdrawals/of_shipment", shipment_id=loads[12])
    assert len(lines) == 28 * HEAD
    call("withdrawals/mark_seen", shipment_id=loads[12], change_ids=[lines[0]["change_id"]])
    assert call("withdrawals/unseen") == []

    assert len(call("moves/elsewhere", animal_ids=flagged, date=ago(40), pen_id=pen)) == HEAD
    earlier = {"came": "earlier", "animal_ids": flagged}
    call("moves/record", animal_ids=flagged, move={"date": ago(40), "pen_id": pen}, order=earlier)
    assert not any(animal["flags"] for animal in call("shipments/one", id=loads[12])["animals"])
    call("moves/strike", move_id=lines[0]["change_id"], only_animal_id=None, reason="A mistake")
    assert all(len(animal["flags"]) == 28 for animal in call("shipments/one", id=loads[12])["animals"])
    assert call("flags/open_by_shipment") == {loads[3]: HEAD, loads[12]: HEAD}
    follow_up(loads[12])
    assert call("flags/open_by_shipment") == {loads[3]: HEAD}
    assert call("herd/former_wearers", typed=[f"12-{number:04}" for number in range(1, HEAD + 1)], date=ago(40)) == []

    run_group(groups[15], groups[0], loads[0], pens[0])
    run_course(receiving, pens[16], loads)

    run_late_load(groups[19], pens[19])
    run_whole_pen(groups[18], pens[18], receiving)

    # This reads every record's date. It's never earlier in UTC than it is at the yard.
    assert call("calendar/set_zone", name={"was": "America/Chicago", "now": "UTC"}) == "UTC"


def run_group(on_yard, shipped, load, other_pen):
    typed = {"group": {"tags": [f"15-{number:04}" for number in range(1, HEAD + 1)], "treated": "all"}}
    assert len(call("treatments/preview", date=ago(1), subject=typed, wait_days=18)["on_yard"]) == HEAD
    assert len(call("treatments/absentees", subject=typed, pen_id=other_pen, date=ago(1))) == HEAD
    group = treat(typed, 1, 18)
    assert {animal["id"] for animal in call("treatment_book/one", id=group)["reached"]} == set(on_yard)
    assert call("treatment_book/list", query={"search": "15-1000"})["total"] == 1

    dose = {"date": ago(1), "medicine": "Nuflor", "wait_days": 18}
    group = call("treatments/correct", id=group, dose=dose, new_subject={"group": {"animal_ids": shipped, "treated": "one"}})
    assert call("flags/open_by_shipment")[load] == HEAD
    call("treatments/strike", id=group, reason="Never given")


def run_course(receiving, home, loads):
    def held_on_feed():
        return sum(animal["clear_on"] == "on_feed" for animal in call("herd/list"))

    at_home = feed(home, 10, None, 2)
    assert held_on_feed() == HEAD and call("courses/running_pens") == [home]
    call("courses/end", id=at_home, last=ago(0))
    assert held_on_feed() == 0

    since_2000 = (built_server.today - datetime.date(2000, 1, 1)).days
    subject = {"feed": {"pen_id": receiving, "last": None}}
    assert len(call("treatments/preview", date=ago(since_2000), subject=subject, wait_days=999)["flagged_tags"]) == 15 * HEAD
    course = feed(receiving, since_2000, None, 999)
    call("courses/end", id=course, last=ago(0))
    assert len(call("courses/in_pen", pen_id=receiving, date=ago(5000))) == 1
    assert call("flags/open_by_shipment") == {load: HEAD for load in loads}
    assert len(call("treatment_book/one", id=course)["reached"]) == 20 * HEAD
    dose = {"date": ago(since_2000), "medicine": "Nuflor", "wait_days": 0}
    call("treatments/correct", id=course, dose=dose, new_subject=None)
    assert call("flags/open_by_shipment") == {loads[3]: HEAD}


def run_late_load(on_yard, pen):
    load = call("shipping/ship", animal_ids=on_yard, load={"date": ago(7), "destination": "Plains"})
    assert call("shipments/one", id=load)["days_late"] == 7
    assert call("shipments/list")[-1]["id"] == load
    assert len(call("herd/leavers", date=ago(7))) == HEAD
    treat({"pen": pen}, 6, 28)
    assert load not in call("flags/open_by_shipment")
    treatment = treat({"pen": pen}, 8, 2)
    assert call("flags/open_by_shipment")[load] == HEAD

    def causes():
        return [flag["late_record"] for animal in call("shipments/one", id=load)["animals"] for flag in animal["flags"]]

    as_entered = causes()
    for number in range(200):
        dose = {"date": ago(8), "medicine": "Nuflor", "wait_days": 2, "note": str(number)}
        treatment = call("treatments/correct", id=treatment, dose=dose, new_subject=None)
    assert causes() == as_entered and len(as_entered) == HEAD


def run_whole_pen(ids, pen, to_pen):
    whole_pens = {animal: pen for animal in ids}
    assert len(call("moves/strays", whole_pens=whole_pens, date=ago(299))) == HEAD
    assert call("moves/strays", whole_pens=whole_pens, date=ago(1)) == []
    call("moves/record", animal_ids=ids, move={"date": ago(1), "pen_id": to_pen}, whole_pens=whole_pens)
    assert call("herd/in_pen", pen_id=pen, date=ago(1)) == []


with running():
    run_yard()

print_slowest()
assert max(slowest.values()) < 5, "Nobody would wait that long for a screen."
