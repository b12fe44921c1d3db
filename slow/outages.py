#!/usr/bin/env python3
"""Sets the farthest hearing of the largest proposal, past a thousand outages.

It needs a build that's optimized, so it isn't among the gate's scripts. Run it in an empty folder,
with PROGRAM and PORT as for test/run.py.
"""
import datetime
import pathlib
import sys

sys.dont_write_bytecode = True
sys.path.insert(0, str(pathlib.Path(__file__).resolve().parent.parent / "test"))
from run import MAX_EXHIBITS, call, open_proposal, set_the_farthest_hearing, start

OUTAGES = 1_000

server = start()
try:
    clerk, ann, _, path = open_proposal()
    for _ in range(MAX_EXHIBITS):
        call("POST", f"{path}/exhibits?title=Plan&kind=plan&filename=plan.pdf", b"first", ann, 201)
    for number in range(OUTAGES):
        day = datetime.date.today() + datetime.timedelta(10 + 3 * number)
        outage = {"from": f"{day}T10:00:00Z", "until": f"{day}T11:00:00Z", "reason": "Repairs"}
        call("POST", "/outages", outage, clerk, 201)
    set_the_farthest_hearing(clerk, path, days_lost=OUTAGES)
finally:
    server.kill()
    server.wait()
