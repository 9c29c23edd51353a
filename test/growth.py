#!/usr/bin/env python3
"""Checks that a screen's time doesn't multiply with records that it has no need to read.

It times the queries that work out holds and flags, adds many records of one kind, and times them
again. Comparing the two gives the same verdict on a slow machine as on a fast one.
"""
import time

from built_server import ago, call, feed, follow_up, running, treat

HEAD = 1000
EXTRA = 400


def best_time(export, arguments):
    times = []
    for _ in range(5):
        began = time.monotonic()
        call(export, **arguments)
        times.append(time.monotonic() - began)
    return min(times)


def expect_no_slower(what, queries, add_records):
    before = [best_time(*query) for query in queries]
    add_records()
    failures = []
    for (export, arguments), was in zip(queries, before):
        now = best_time(export, arguments)
        if now > 3 * was + 0.1:
            failures.append(f"{export} went from {was:.2f} s to {now:.2f} s")
    assert not failures, f"After {what}: {', '.join(failures)}"


def run_yard():
    receiving, home, hospital, unused = (call("pens/add", name=name) for name in ("R", "Home", "H", "U"))

    # They come into Receiving 300 days ago, go home the next day, and visit Hospital 200 days ago.
    groups = []
    for number in range(5):
        call("arrivals/record", arrival={"date": ago(300), "pen_id": receiving, "tags": f"{number}-0001 to {number}-{HEAD}"})
        groups.append([animal["id"] for animal in call("herd/in_pen", pen_id=receiving, date=ago(299))])
        call("moves/record", animal_ids=groups[-1], move={"date": ago(299), "pen_id": home})
        call("moves/record", animal_ids=groups[-1], move={"date": ago(200), "pen_id": hospital, "is_visit": True})
    loads = [call("shipping/ship", animal_ids=ids, load={"date": ago(0), "destination": "Plains"}) for ids in groups[:4]]
    for _ in range(4):
        treat({"pen": home}, 5, 28)

    queries = [
        ("flags/open_by_shipment", {}),
        ("herd/list", {}),
        ("shipments/list", {}),
        ("shipments/one", {"id": loads[0]}),
        ("follow_ups/of_shipment", {"shipment_id": loads[0]}),
    ]
    answers = [call(export, **arguments) for export, arguments in queries]
    assert answers[0] == {load: HEAD for load in loads}

    # None of these reaches an animal, though most have a wait that's still running.
    for what, pen, days in [
        ("treatments in a pen that they were never in", unused, range(0, 300)),
        ("treatments before they arrived", receiving, range(301, 900)),
        ("treatments after they moved on", receiving, range(0, 299)),
        ("treatments before they moved in", home, range(300, 900)),
        ("treatments before their visit", hospital, range(201, 300)),
        ("treatments after their visit", hospital, range(0, 200)),
    ]:
        expect_no_slower(what, queries, lambda: [treat({"pen": pen}, days[i % len(days)], 999) for i in range(EXTRA)])

    # Nor do these courses, of up to two weeks, some of them still running.
    for what, pen, days, is_running in [
        ("courses before they arrived", receiving, range(315, 900), False),
        ("courses after they moved on", receiving, range(14, 299), False),
        ("courses begun after their visit", hospital, range(0, 200), True),
    ]:
        firsts = [days[i % len(days)] for i in range(EXTRA)]
        expect_no_slower(what, queries, lambda: [feed(pen, day, None if is_running else day - 14, 999) for day in firsts])
    assert [call(export, **arguments) for export, arguments in queries] == answers

    # Each animal's lookup reads its groups' records, and mustn't go through their other animals.
    give = lambda ids: treat({"group": {"animal_ids": ids, "treated": "all"}}, 250, 18)
    expect_no_slower("treating them in groups", queries[:1], lambda: [give(ids) for ids in groups * 3])

    expect_no_slower("following up every flag", queries, lambda: [follow_up(load) for load in loads])
    assert call("flags/open_by_shipment") == {}


with running():
    run_yard()
