#!/usr/bin/env python3
"""Runs README.md's example on the built server, and compares what it prints with what's shown."""
import re
import subprocess
import sys

sys.dont_write_bytecode = True
from harness import PORT, can_run_readme, from_readme, running_server


def without_dates(text):
    """They depend on the day that it's run."""
    return re.sub(r"\d{4}-\d\d-\d\d", "DATE", text)


def main():
    if not can_run_readme():
        return

    example = from_readme(r"## An example\n.*?```sh\n(.*?)```").replace(":8080", f":{PORT}")
    shown = from_readme(r"## An example\n.*?```text\n(.*?)```")
    with running_server():
        ran = subprocess.run(["sh", "-e", "-c", example], capture_output=True, text=True, timeout=120)

    assert (ran.returncode, ran.stderr) == (0, ""), ran
    assert without_dates(ran.stdout) == without_dates(shown), ran.stdout


if __name__ == "__main__":
    main()
