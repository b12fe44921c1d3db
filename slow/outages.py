#!/usr/bin/env python3
"""Sets the farthest hearing of the largest proposal, past a thousand outages.

It needs a build that's optimized, so it isn't among the gate's scripts. Run it in an empty folder,
with PROGRAM and PORT as test/harness.py says.
"""
import datetime
import pathlib
import sys

sys.dont_write_bytecode = True
sys.path.insert(0, str(pathlib.Path(__file__).resolve().parent.parent / "test"))
from harness import MAX_EXHIBITS, call, running_server, set_the_farthest_hearing, set_up_town

OUTAGES = 1_000

with running_server():
    proposal = set_up_town()
    for _ in range(MAX_EXHIBITS):
        proposal.add_exhibit(b"first")
    for number in range(OUTAGES):
        day = datetime.date.today() + datetime.timedelta(10 + 3 * number)
        outage = {"from": f"{day}T10:00:00Z", "until": f"{day}T11:00:00Z", "reason": "Repairs"}
        call("POST", "/outages", outage, proposal.clerk, 201)
    set_the_farthest_hearing(proposal, days_lost=OUTAGES)
