"""What the scripts in test/ and slow/ share. It has no #! line, so it isn't run as one of them.

PROGRAM is the built server, and PORT is a free port. A script runs in an empty folder.
"""
import contextlib
import dataclasses
import datetime
import http.client
import json
import os
import pathlib
import re
import shutil
import subprocess
import time

PORT = int(os.environ["PORT"])
MAX_FILE_BYTES, MAX_EXHIBITS, MAX_VERSIONS, MAX_PERIOD = 200 << 20, 200, 100, 365
MAX_PROPOSAL_BYTES = 3 << 30
CLERK_PASSWORD = "a secret of your own"  # As in README.md's example.
WEEK = ["monday", "tuesday", "wednesday", "thursday", "friday", "saturday", "sunday"]
RULES = {
    "time_zone": "UTC",
    "display_periods": {"plan": MAX_PERIOD},
    "display_weekdays": WEEK,
    "hearing_weekdays": WEEK,
    "holidays": [],
}
README = (pathlib.Path(__file__).resolve().parent.parent / "README.md").read_text()


def from_readme(pattern):
    found = re.search(pattern, README, re.DOTALL)
    assert found, f"README.md has nothing like {pattern}"
    return found[1]


def can_run_readme():
    """If the commands can't be run here, this marks the script as skipped."""
    has_tools = all(map(shutil.which, ["curl", "jq", "sha256sum"]))
    if not has_tools:
        skip("README.md's commands need curl, jq and sha256sum")
    return has_tools


def skip(reason):
    pathlib.Path(os.environ["SKIP_FILE"]).write_text(reason)


@contextlib.contextmanager
def running_server():
    """The server is killed at the end of the block, and its data stays for the next one."""
    settings = {**os.environ, "CLERK_NAME": "clerk", "CLERK_PASSWORD": CLERK_PASSWORD}
    with open("server.log", "ab") as log:
        server = subprocess.Popen([os.environ["PROGRAM"]], env=settings, stdout=subprocess.PIPE, stderr=log)
    try:
        assert server.stdout.readline(), "the server didn't start"
        yield server
    finally:
        server.kill()
        server.wait()


def send(method, path, body=None, token=None, status=200, headers=()):
    headers = dict(headers)
    if token:
        headers["Authorization"] = f"Bearer {token}"
    if isinstance(body, dict):
        body, headers["Content-Type"] = json.dumps(body), "application/json"
    connection = http.client.HTTPConnection("127.0.0.1", PORT, timeout=120)
    connection.request(method, path, body, headers)
    reply = connection.getresponse()
    contents = reply.read()
    connection.close()
    assert reply.status == status, (method, path, reply.status, contents[:300])
    return contents


def call(*args, **options):
    return json.loads(send(*args, **options))


@dataclasses.dataclass
class Proposal:
    """A proposal's path, with the tokens of a clerk and of its applicant."""
    clerk: str
    applicant: str
    path: str

    def add_exhibit(self, contents, status=201, headers=(), filename="plan.pdf"):
        new_exhibit = f"{self.path}/exhibits?title=Plan&kind=plan&filename={filename}"
        return call("POST", new_exhibit, contents, self.applicant, status, headers)

    def replace(self, exhibit, contents, status=201):
        new_version = f"{self.path}/exhibits/{exhibit}/versions?filename=plan.pdf"
        return call("POST", new_version, contents, self.applicant, status)

    def read(self, path):
        return call("GET", self.path + path)


def open_proposal(clerk, applicant, title):
    opened = call("POST", "/proposals", {"title": title, "applicant": "ann"}, clerk, 201)
    return Proposal(clerk, applicant, f"/proposals/{opened['id']}")


def set_up_town():
    """Sets the rules, and returns Ann's first proposal."""
    clerk = call("POST", "/login", {"name": "clerk", "password": CLERK_PASSWORD})["token"]
    ann = call("POST", "/join", {"name": "ann", "password": "a long password"})["token"]
    call("PUT", "/town", RULES, clerk)
    return open_proposal(clerk, ann, "Barn")


def day_of_upload(version):
    return datetime.date.fromisoformat(version["displayed_at"][:10])


def set_the_farthest_hearing(proposal, days_lost=0):
    """Every exhibit's days are counted for ten years, inside one write."""
    hearings = f"{proposal.path}/hearings"
    date = datetime.date.fromisoformat(proposal.read("/hearing")["today"]) + datetime.timedelta(3_650)
    began = time.monotonic()
    hearing = call("POST", hearings, {"starts_at": f"{date}T19:00:00Z", "place": "a" * 500}, proposal.clerk, 201)
    print(f"the farthest hearing took {time.monotonic() - began:.3f} s to set")
    uploaded_on = day_of_upload(proposal.read("/exhibits/1")["versions"][0])
    assert hearing["exhibits"][0]["days_by_hearing"] == (date - uploaded_on).days - 1 - days_lost
    assert hearing["notice_holds"] and len(hearing["exhibits"]) == MAX_EXHIBITS
    assert proposal.read("/hearings/1") == proposal.read("/hearing")["set_hearing"] == hearing
    for listing in ["/hearings", hearings]:
        assert call("GET", f"{listing}?limit=200")["hearings"] == [hearing]
    assert call("POST", f"{hearings}/1/cancellation", {"reason": "a" * 2_000}, proposal.clerk)["status"] == "cancelled"
