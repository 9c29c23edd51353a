"""What the scripts share: the built server on an empty folder, and calls to it as its owner."""
import contextlib
import datetime
import http.client
import json
import os
import subprocess
import tempfile
import time
import uuid

PORT = int(os.environ["PORT"])
cookie = ""
today = None
slowest = {}


def call(export, **arguments):
    global cookie
    headers = {
        "Content-Type": "application/json",
        "Origin": f"http://127.0.0.1:{PORT}",
        "Idempotency-Key": str(uuid.uuid4()),
        "Cookie": cookie,
    }
    began = time.monotonic()
    connection = http.client.HTTPConnection("127.0.0.1", PORT, timeout=60)
    connection.request("POST", f"/_calls/{export}", json.dumps(arguments), headers)
    reply = connection.getresponse()
    body = reply.read()
    connection.close()
    slowest[export] = max(slowest.get(export, 0), time.monotonic() - began)
    assert reply.status < 300, (export, reply.status, body[:300])
    cookie = (reply.getheader("Set-Cookie") or cookie).split(";")[0]
    return json.loads(body) if body else None


def sign_in():
    for _ in range(300):
        try:
            return call("account/sign_in", email="owner@example.com", password="a-long-password")
        except ConnectionRefusedError:
            time.sleep(0.1)
    raise SystemExit("The server didn't start.")


@contextlib.contextmanager
def running():
    global today
    with tempfile.TemporaryDirectory() as folder, open(f"{folder}/log", "w") as log:
        settings = {"DATA": f"{folder}/data", "ADMIN_EMAIL": "owner@example.com", "ADMIN_PASSWORD": "a-long-password"}
        server = subprocess.Popen([os.environ["PROGRAM"]], env=os.environ | settings, stdout=log, stderr=log)
        try:
            sign_in()
            today = datetime.date.fromisoformat(call("calendar/today"))
            yield
        finally:
            server.terminate()
            server.wait()


def ago(days):
    return str(today - datetime.timedelta(days))


def treat(subject, days_ago, wait_days):
    given = {"date": ago(days_ago), "subject": subject, "medicine": "Nuflor", "wait_days": wait_days}
    return call("treatments/record", given=given)


def feed(pen, first_days_ago, last_days_ago, wait_days):
    last = None if last_days_ago is None else ago(last_days_ago)
    return treat({"feed": {"pen_id": pen, "last": last}}, first_days_ago, wait_days)


def follow_up(load):
    seen = call("follow_ups/of_shipment", shipment_id=load)["open_causes"]
    call("follow_ups/add", shipment_id=load, seen=seen, action="Called the packer")


def print_slowest():
    for export, seconds in sorted(slowest.items()):
        print(f"{seconds * 1000:6.0f} ms  {export}")
