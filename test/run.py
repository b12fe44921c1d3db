#!/usr/bin/env python3
"""Tries the built server on real sockets and files, at the largest sizes that it allows.

Each check in `main` goes on from the record that those before it have left.
"""
import datetime
import hashlib
import json
import os
import shutil
import sys
import time
from concurrent.futures import ThreadPoolExecutor

sys.dont_write_bytecode = True
from harness import (
    MAX_EXHIBITS, MAX_FILE_BYTES, MAX_PERIOD, MAX_PROPOSAL_BYTES, MAX_VERSIONS, RULES, call, day_of_upload,
    open_proposal, running_server, send, set_the_farthest_hearing, set_up_town, skip,
)

LARGEST_FILE = os.urandom(1 << 20) * (MAX_FILE_BYTES >> 20)


def upload_the_largest_file(proposal):
    """It's sent under a key, so a second call is a retry."""
    return proposal.add_exhibit(LARGEST_FILE, headers={"Idempotency-Key": "k1"})


def refuse_a_larger_file(proposal):
    proposal.add_exhibit(None, 413, {"Content-Length": str(MAX_FILE_BYTES + 1)})


def add_the_most_exhibits_and_versions(proposal):
    """Exhibit 2 gets the versions. Returns the day of the last upload."""
    with ThreadPoolExecutor(4) as pool:
        list(pool.map(lambda _: proposal.add_exhibit(b"first"), range(1, MAX_EXHIBITS)))
    for draft in range(1, MAX_VERSIONS):
        last = proposal.replace(2, b"%d" % draft)
    return day_of_upload(last["versions"][-1])


def retry_the_largest_upload(proposal, first_reply):
    assert upload_the_largest_file(proposal) == first_reply


def download_every_file(proposal, day):
    files = proposal.read(f"/files/{day}")["files"]
    assert len(files) == MAX_EXHIBITS and files[1]["version"] == MAX_VERSIONS
    assert send("GET", files[0]["url"]) == LARGEST_FILE
    for file in files:
        assert hashlib.sha256(send("GET", file["url"])).hexdigest() == file["sha256"]


def forecast_the_longest_period(proposal, uploaded_on):
    assert proposal.read("/hearing")["earliest_hearing"] == str(uploaded_on + datetime.timedelta(MAX_PERIOD + 1))


def pile_up_revisions(proposal):
    """Thousands of revisions, each nearly as large as a body may be, stop no read."""
    clerk, report = proposal.clerk, proposal.read("/hearing")
    holidays = [str(datetime.date(2000, 1, 1) + datetime.timedelta(day)) for day in range(4_600)]
    largest = json.dumps({**RULES, "holidays": holidays})
    as_json = {"Content-Type": "application/json"}
    with ThreadPoolExecutor(4) as pool:
        list(pool.map(lambda _: send("PUT", "/town", largest, clerk, headers=as_json), range(3_000)))

    assert proposal.read("/hearing")["earliest_hearing"] == report["earliest_hearing"]
    proposal.read("/exhibits/1/days")
    assert len(proposal.read(f"/files/{report['today']}")["files"]) == MAX_EXHIBITS
    assert call("PUT", "/town", largest, clerk, 412, {**as_json, "If-Match": '"1"'})["error"] == "rules_changed"
    page = call("GET", "/town/revisions?limit=200")
    assert page["revisions"][0]["revision"] == 3_001 and page["revisions"][0]["rules"]["holidays"] == holidays


def refile_everything(proposal):
    """Every exhibit leaves its kind, and the one with the most versions is refiled hundreds of times."""
    clerk, report = proposal.clerk, proposal.read("/hearing")
    kind = "k" * 64
    with_both = {**RULES, "display_periods": {"plan": MAX_PERIOD, kind: MAX_PERIOD}}
    without_plan = {**RULES, "display_periods": {kind: MAX_PERIOD}}

    def refile(exhibit, to):
        call("POST", f"{proposal.path}/exhibits/{exhibit}/refilings", {"kind": to, "reason": "a" * 2_000}, clerk, 201)

    call("PUT", "/town", with_both, clerk)
    for turn in range(200):
        refile(2, [kind, "plan"][turn % 2])
    for exhibit in range(1, MAX_EXHIBITS + 1):
        call("PUT", "/town", without_plan, clerk, 409)
        refile(exhibit, kind)
    call("PUT", "/town", without_plan, clerk)

    listed = proposal.read("/exhibits")["exhibits"]
    assert all(exhibit["kind"] == kind for exhibit in listed) and len(listed[1]["refilings"]) == 201
    assert proposal.read("/hearing")["earliest_hearing"] == report["earliest_hearing"]
    call("PUT", "/town", with_both, clerk)


def search_the_whole_calendar(proposal):
    """An outage that ends too late, or never, makes it search ten years for every exhibit."""
    for until, cause in [("9999-01-01T00:00:00Z", "outage"), (None, "outage_with_no_end")]:
        outage = {"from": "2000-01-01T00:00:00Z", "until": until, "reason": "Flood"}
        call("POST", "/outages", outage, proposal.clerk, 201)
        began = time.monotonic()
        report = proposal.read("/hearing")
        print(f"the longest search took {time.monotonic() - began:.3f} s")
        assert report["earliest_hearing"] is None
        assert [delay["cause"] for delay in report["delayed_by"]] == [cause] * MAX_EXHIBITS


def fill_another_proposal(first):
    """Another proposal of the same applicant's takes 3 GiB to the byte, and no more."""
    if shutil.disk_usage(".").free < MAX_PROPOSAL_BYTES + (1 << 30):
        skip("the rest passed, but filling a proposal needs 4 GiB of free disk")
        return

    proposal = open_proposal(first.clerk, first.applicant, "Shed")
    whole_files, rest = divmod(MAX_PROPOSAL_BYTES, MAX_FILE_BYTES)
    for _ in range(whole_files):
        proposal.add_exhibit(LARGEST_FILE)
    proposal.replace(1, LARGEST_FILE[:rest - 1])
    assert proposal.replace(1, b"12", 403)["error"] == "over_quota"
    proposal.replace(1, b"1")
    assert proposal.add_exhibit(b"2", 403)["error"] == "over_quota"


def stop_cleanly(server):
    server.terminate()
    assert server.wait(30) == 0, "the server didn't stop cleanly"


def main():
    with running_server():
        proposal = set_up_town()
        first_reply = upload_the_largest_file(proposal)
        refuse_a_larger_file(proposal)
        uploaded_on = add_the_most_exhibits_and_versions(proposal)

    # That server was killed, so the next one has only what's really on the disk.
    with running_server() as server:
        retry_the_largest_upload(proposal, first_reply)
        download_every_file(proposal, uploaded_on)
        forecast_the_longest_period(proposal, uploaded_on)
        pile_up_revisions(proposal)
        refile_everything(proposal)
        set_the_farthest_hearing(proposal)
        search_the_whole_calendar(proposal)
        fill_another_proposal(proposal)
        stop_cleanly(server)


if __name__ == "__main__":
    main()
