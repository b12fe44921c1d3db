#!/usr/bin/env python3
"""Damages a stored file under the built server, and runs README.md's commands on it."""
import http.client
import os
import pathlib
import subprocess
import sys
import tempfile

sys.dont_write_bytecode = True
from harness import PORT, call, can_run_readme, from_readme, running_server, send, set_up_town


def run(command, path, folder="."):
    day = call("GET", f"{path}/hearing")["today"]
    settings = {**os.environ, "at": f"127.0.0.1:{PORT}", "proposal": f"127.0.0.1:{PORT}{path}", "day": day}
    return subprocess.run(["sh", "-c", command], env=settings, cwd=folder, capture_output=True, text=True, timeout=120)


def named_by_the_check(path):
    checked = run(from_readme(r"## A damaged file\n.*?```sh\n(.*?)```"), path)
    assert not checked.stderr, checked.stderr
    return checked.stdout.splitlines()


def saved_by_the_example(path):
    with tempfile.TemporaryDirectory(dir=".") as folder:
        run(from_readme(r"\n(for url in .*?)\n"), path, folder)
        return {file.name: file.read_bytes() for file in pathlib.Path(folder).iterdir()}


def how_it_fails(url):
    connection = http.client.HTTPConnection("127.0.0.1", PORT, timeout=120)
    connection.request("GET", url)
    reply = connection.getresponse()
    try:
        reply.read()
        return reply.status
    except http.client.IncompleteRead:
        return "broke off"
    finally:
        connection.close()


def flipped(contents, at):
    return contents[:at] + bytes([contents[at] ^ 1]) + contents[at + 1:]


def main():
    if not can_run_readme():
        return

    with running_server():
        proposal = set_up_town()
        path = proposal.path
        plan, study = os.urandom(3_000_000), b"Little traffic"
        for name, contents in [("site+plan", plan), ("study", study)]:
            proposal.add_exhibit(contents, filename=f"{name}.pdf")
        url = f"{path}/exhibits/1/versions/1/file"
        stored_study, stored = sorted(pathlib.Path("data/blobs").glob("[!-]*"), key=lambda file: file.stat().st_size)
        whole = stored.read_bytes()
        named = ["Bad: exhibit 1, site plan.pdf"]

        for at, failure in [(500, 503), (70_000, "broke off"), (2_500_000, "broke off")]:
            stored.write_bytes(flipped(whole, at))
            assert how_it_fails(url) == failure, at
            assert named_by_the_check(path) == named, at
            assert saved_by_the_example(path) == {"exhibit-2-v1-study.pdf": study}, at

            stored.write_bytes(whole)
            assert send("GET", url) == plan
            assert named_by_the_check(path) == []
            assert saved_by_the_example(path) == {"exhibit-1-v1-site plan.pdf": plan, "exhibit-2-v1-study.pdf": study}

        stored.write_bytes(whole[:-1])
        stored_study.unlink()
        for lost in [url, f"{path}/exhibits/2/versions/1/file"]:
            send("GET", lost, status=503)
            send("HEAD", lost, status=503)
        assert named_by_the_check(path) == named + ["Bad: exhibit 2, study.pdf"]


if __name__ == "__main__":
    main()
