#!/usr/bin/env python3
"""Tries the built server on real sockets and files, at the largest sizes that it allows.

PROGRAM is the server, and PORT is a free port. It runs in an empty folder.
"""
import datetime
import hashlib
import http.client
import json
import os
import shutil
import subprocess
import time
from concurrent.futures import ThreadPoolExecutor

PORT = int(os.environ["PORT"])
WEEK = ["monday", "tuesday", "wednesday", "thursday", "friday", "saturday", "sunday"]
MAX_FILE_BYTES, MAX_EXHIBITS, MAX_VERSIONS, MAX_PERIOD = 200 << 20, 200, 100, 365
MAX_PROPOSAL_BYTES = 3 << 30


def start():
    settings = {**os.environ, "CLERK_NAME": "clerk", "CLERK_PASSWORD": "the clerk's password"}
    with open("server.log", "ab") as log:
        server = subprocess.Popen([os.environ["PROGRAM"]], env=settings, stdout=subprocess.PIPE, stderr=log)
    assert server.stdout.readline(), "the server didn't start"
    return server


def send(method, path, body=None, token=None, status=200, headers=()):
    headers = dict(headers)
    if token:
        headers["Authorization"] = f"Bearer {token}"
    if isinstance(body, dict):
        body, headers["Content-Type"] = json.dumps(body), "application/json"
    connection = http.client.HTTPConnection("127.0.0.1", PORT, timeout=120)
    connection.request(method, path, body, headers)
    reply = connection.getresponse()
    contents = reply.read()
    connection.close()
    assert reply.status == status, (method, path, reply.status, contents[:300])
    return contents


def call(*args, **options):
    return json.loads(send(*args, **options))


def open_proposal():
    clerk = call("POST", "/login", {"name": "clerk", "password": "the clerk's password"})["token"]
    ann = call("POST", "/join", {"name": "ann", "password": "a long password"})["token"]
    rules = {
        "time_zone": "UTC",
        "display_periods": {"plan": MAX_PERIOD},
        "display_weekdays": WEEK,
        "hearing_weekdays": WEEK,
        "holidays": [],
    }
    call("PUT", "/town", rules, clerk)
    path = "/proposals/" + call("POST", "/proposals", {"title": "Barn", "applicant": "ann"}, clerk, 201)["id"]
    return clerk, ann, rules, path


def fill_a_proposal(clerk, ann, largest):
    """Another proposal of the same applicant's takes 3 GiB to the byte, and no more."""
    if shutil.disk_usage(".").free < MAX_PROPOSAL_BYTES + (1 << 30):
        with open(os.environ["SKIP_FILE"], "w") as reason:
            reason.write("the rest passed, but filling a proposal needs 4 GiB of free disk")
        return

    path = "/proposals/" + call("POST", "/proposals", {"title": "Shed", "applicant": "ann"}, clerk, 201)["id"]
    new_exhibit = f"{path}/exhibits?title=Plan&kind=plan&filename=plan.pdf"
    whole_files, rest = divmod(MAX_PROPOSAL_BYTES, MAX_FILE_BYTES)
    for _ in range(whole_files):
        call("POST", new_exhibit, largest, ann, 201)
    replacement = f"{path}/exhibits/1/versions?filename=plan.pdf"
    call("POST", replacement, largest[:rest - 1], ann, 201)
    assert call("POST", replacement, b"12", ann, 403)["error"] == "over_quota"
    call("POST", replacement, b"1", ann, 201)
    assert call("POST", new_exhibit, b"2", ann, 403)["error"] == "over_quota"


def pile_up_revisions(clerk, rules, path):
    """Thousands of revisions, each nearly as large as a body may be, stop no read."""
    report = call("GET", f"{path}/hearing")
    holidays = [str(datetime.date(2000, 1, 1) + datetime.timedelta(day)) for day in range(4_600)]
    largest = json.dumps({**rules, "holidays": holidays})
    with ThreadPoolExecutor(4) as pool:
        as_json = {"Content-Type": "application/json"}
        list(pool.map(lambda _: send("PUT", "/town", largest, clerk, headers=as_json), range(3_000)))

    assert call("GET", f"{path}/hearing")["earliest_hearing"] == report["earliest_hearing"]
    call("GET", f"{path}/exhibits/1/days")
    assert len(call("GET", f"{path}/files/{report['today']}")["files"]) == MAX_EXHIBITS
    assert call("PUT", "/town", largest, clerk, 412, {**as_json, "If-Match": '"1"'})["error"] == "rules_changed"
    page = call("GET", "/town/revisions?limit=200")
    assert page["revisions"][0]["revision"] == 3_001 and page["revisions"][0]["rules"]["holidays"] == holidays


def set_the_farthest_hearing(clerk, path, days_lost=0):
    """Every exhibit's days are counted for ten years, inside one write."""
    today = datetime.date.fromisoformat(call("GET", f"{path}/hearing")["today"])
    date = today + datetime.timedelta(3_650)
    began = time.monotonic()
    hearing = call("POST", f"{path}/hearings", {"starts_at": f"{date}T19:00:00Z", "place": "a" * 500}, clerk, 201)
    print(f"the farthest hearing took {time.monotonic() - began:.3f} s to set")
    uploaded_on = datetime.date.fromisoformat(call("GET", f"{path}/exhibits/1")["versions"][0]["displayed_at"][:10])
    assert hearing["exhibits"][0]["days_by_hearing"] == (date - uploaded_on).days - 1 - days_lost
    assert hearing["notice_holds"] and len(hearing["exhibits"]) == MAX_EXHIBITS
    assert call("GET", f"{path}/hearings/1") == call("GET", f"{path}/hearing")["set_hearing"] == hearing
    for listing in ["/hearings", f"{path}/hearings"]:
        assert call("GET", f"{listing}?limit=200")["hearings"] == [hearing]
    assert call("POST", f"{path}/hearings/1/cancellation", {"reason": "a" * 2_000}, clerk)["status"] == "cancelled"


def refile_everything(clerk, rules, path):
    """Every exhibit leaves its kind, and the one with the most versions is refiled hundreds of times."""
    report = call("GET", f"{path}/hearing")
    kind = "k" * 64
    call("PUT", "/town", {**rules, "display_periods": {"plan": MAX_PERIOD, kind: MAX_PERIOD}}, clerk)
    for turn in range(200):
        call("POST", f"{path}/exhibits/2/refilings", {"kind": [kind, "plan"][turn % 2], "reason": "a" * 2_000}, clerk, 201)
    without_plan = {**rules, "display_periods": {kind: MAX_PERIOD}}
    for exhibit in range(1, MAX_EXHIBITS + 1):
        call("PUT", "/town", without_plan, clerk, 409)
        call("POST", f"{path}/exhibits/{exhibit}/refilings", {"kind": kind, "reason": "a" * 2_000}, clerk, 201)
    call("PUT", "/town", without_plan, clerk)

    listed = call("GET", f"{path}/exhibits")["exhibits"]
    assert all(exhibit["kind"] == kind for exhibit in listed) and len(listed[1]["refilings"]) == 201
    assert call("GET", f"{path}/hearing")["earliest_hearing"] == report["earliest_hearing"]
    call("PUT", "/town", {**rules, "display_periods": {"plan": MAX_PERIOD, kind: MAX_PERIOD}}, clerk)


def main():
    server = start()
    try:
        clerk, ann, rules, path = open_proposal()
        new_exhibit = f"{path}/exhibits?title=Plan&kind=plan&filename=plan.pdf"
        largest = os.urandom(1 << 20) * (MAX_FILE_BYTES >> 20)
        first_reply = call("POST", new_exhibit, largest, ann, 201, {"Idempotency-Key": "k1"})
        send("POST", new_exhibit, None, ann, 413, {"Content-Length": str(MAX_FILE_BYTES + 1)})
        with ThreadPoolExecutor(4) as pool:
            list(pool.map(lambda _: call("POST", new_exhibit, b"first", ann, 201), range(1, MAX_EXHIBITS)))
        for draft in range(1, MAX_VERSIONS):
            last = call("POST", f"{path}/exhibits/2/versions?filename=plan.pdf", b"%d" % draft, ann, 201)

        # It's all really on the disk.
        server.kill()
        server.wait()
        server = start()
        assert call("POST", new_exhibit, largest, ann, 201, {"Idempotency-Key": "k1"}) == first_reply
        uploaded_on = datetime.date.fromisoformat(last["versions"][-1]["displayed_at"][:10])
        files = call("GET", f"{path}/files/{uploaded_on}")["files"]
        assert len(files) == MAX_EXHIBITS and files[1]["version"] == MAX_VERSIONS
        assert send("GET", files[0]["url"]) == largest
        for file in files:
            assert hashlib.sha256(send("GET", file["url"])).hexdigest() == file["sha256"]

        report = call("GET", f"{path}/hearing")
        assert report["earliest_hearing"] == str(uploaded_on + datetime.timedelta(MAX_PERIOD + 1))

        pile_up_revisions(clerk, rules, path)
        refile_everything(clerk, rules, path)
        set_the_farthest_hearing(clerk, path)

        # An outage that ends too late, or never, makes it search the whole calendar for every exhibit.
        for until, cause in [("9999-01-01T00:00:00Z", "outage"), (None, "outage_with_no_end")]:
            call("POST", "/outages", {"from": "2000-01-01T00:00:00Z", "until": until, "reason": "Flood"}, clerk, 201)
            began = time.monotonic()
            report = call("GET", f"{path}/hearing")
            print(f"the longest search took {time.monotonic() - began:.3f} s")
            assert report["earliest_hearing"] is None
            assert [delay["cause"] for delay in report["delayed_by"]] == [cause] * MAX_EXHIBITS

        fill_a_proposal(clerk, ann, largest)

        server.terminate()
        assert server.wait(30) == 0, "the server didn't stop cleanly"
    finally:
        server.kill()
        server.wait()


if __name__ == "__main__":
    main()
