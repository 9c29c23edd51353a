#!/usr/bin/env python3
"""Runs the built server with a large yard, and prints how long its heaviest calls take.

20,000 animals pass through 20 pens, in the largest arrivals, moves and loads that are allowed.
15,000 of them are shipped, and then a late treatment has to flag exactly one load.
"""
import datetime
import http.client
import json
import os
import subprocess
import tempfile
import time
import uuid

PORT = int(os.environ["PORT"])
HEAD = 1000
cookie = ""
slowest = {}


def call(export, **arguments):
    global cookie
    headers = {
        "Content-Type": "application/json",
        "Origin": f"http://127.0.0.1:{PORT}",
        "Idempotency-Key": str(uuid.uuid4()),
        "Cookie": cookie,
    }
    began = time.monotonic()
    connection = http.client.HTTPConnection("127.0.0.1", PORT, timeout=60)
    connection.request("POST", f"/_calls/{export}", json.dumps(arguments), headers)
    reply = connection.getresponse()
    body = reply.read()
    connection.close()
    slowest[export] = max(slowest.get(export, 0), time.monotonic() - began)
    assert reply.status < 300, (export, reply.status, body[:300])
    cookie = (reply.getheader("Set-Cookie") or cookie).split(";")[0]
    return json.loads(body) if body else None


def sign_in():
    for _ in range(300):
        try:
            return call("account/sign_in", email="owner@example.com", password="a-long-password")
        except ConnectionRefusedError:
            time.sleep(0.1)
    raise SystemExit("The server didn't start.")


def run_yard():
    today = datetime.date.fromisoformat(call("calendar/today"))

    def ago(days):
        return str(today - datetime.timedelta(days))

    def treat(subject, days_ago, wait_days):
        given = {"date": ago(days_ago), "subject": subject, "medicine": "Nuflor", "wait_days": wait_days}
        call("treatments/record", given=given)

    receiving = call("pens/add", name="Receiving")
    pens = [call("pens/add", name=f"Pen {number}") for number in range(20)]
    groups = []
    for number, pen in enumerate(pens):
        day = 300 - 5 * number
        tags = f"{number}-0001 to {number}-{HEAD}"
        call("arrivals/record", arrival={"date": ago(day), "pen_id": receiving, "tags": tags})
        groups.append([animal["id"] for animal in call("herd/in_pen", pen_id=receiving, date=ago(day))])
        call("moves/record", animal_ids=groups[-1], move={"date": ago(day - 2), "pen_id": pen})
        for days_ago in range(day - 1, day - 6, -1):
            treat({"pen": receiving}, days_ago, 28)
        for days_ago in (150, 120, 90):
            treat({"pen": pen}, days_ago, 28)
        for animal in range(1, 101):
            treat({"tag": f"{number}-{animal:04}"}, 60, 18)

    loads = [call("shipping/ship", animal_ids=ids, load={"destination": "Plains"}) for ids in groups[:15]]
    assert call("flags/open_by_shipment") == {}
    treat({"pen": pens[3]}, 10, 11)
    treat({"pen": pens[4]}, 10, 10)  # This wait ended today, so it flags nothing.
    assert call("flags/open_by_shipment") == {loads[3]: HEAD}

    assert len(call("herd/list")) == 5 * HEAD
    assert sum(load["flagged_count"] for load in call("shipments/list")) == HEAD
    assert len(call("shipments/one", id=loads[3])["animals"]) == HEAD
    assert call("herd/in_pen", pen_id=pens[3], date=ago(0)) == []
    assert len(call("herd/in_pen", pen_id=pens[3], date=ago(1))) == HEAD
    assert len(call("herd/leavers", date=ago(0))) == 15 * HEAD
    assert call("herd/leavers", date=ago(1)) == []
    assert call("herd/search", typed="7-0500")[0]["tag"] == "7-0500"
    assert call("logbook/list", query={"search": "19-0100"})["total"] == 3
    assert call("treatment_book/list", query={})["total"] == 20 * 108 + 2

    # This reads every record's date. It's never earlier in UTC than it is at the yard.
    assert call("calendar/set_zone", name={"was": "America/Chicago", "now": "UTC"}) == "UTC"


with tempfile.TemporaryDirectory() as folder:
    settings = {"DATA": f"{folder}/data", "ADMIN_EMAIL": "owner@example.com", "ADMIN_PASSWORD": "a-long-password"}
    with open(f"{folder}/log", "w") as log:
        server = subprocess.Popen([os.environ["PROGRAM"]], env=os.environ | settings, stdout=log, stderr=log)
        try:
            sign_in()
            run_yard()
        finally:
            server.terminate()
            server.wait()

for export, seconds in sorted(slowest.items()):
    print(f"{seconds * 1000:6.0f} ms  {export}")
