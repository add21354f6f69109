#!/usr/bin/env python3
"""Backs up and restores the built server's data, by the commands that README.md gives."""
import json
import os
import pathlib
import re
import subprocess

from bodies import HEAVY_STACK, bay, feeder, in_bay
from serving import call, server

README = (pathlib.Path(__file__).parent.parent / "README.md").read_text()
QUERY = in_bay(HEAVY_STACK, "gannet", 1)


def follow(heading, backup="monday"):
    """Runs the commands under one of README.md's headings, and returns whether they all worked."""
    section = re.search(f"^### {heading}\n(.*?)^#", README, re.M | re.S)
    assert section, f"README.md has no steps under {heading!r}"
    blocks = re.findall(r"```sh\n(.*?)```", section[1], re.S)
    assert blocks
    settings = {**os.environ, "BACKUP": backup}
    return all(subprocess.run(["sh", "-c", it], env=settings).returncode == 0 for it in blocks)


def stop_cleanly(process):
    process.terminate()
    assert process.wait(30) == 0


def file(replaces, racking_limit):
    return call("/vessels/gannet", feeder([bay(1, racking=racking_limit)], replaces), "PUT")


def usage(reply):
    return list(json.loads(reply)["usage"].values())


with server() as process:
    filed = file(0, 150)
    answer = call("/answers", QUERY)
    assert json.loads(filed)["revision"] == 1 and usage(answer) == [110, "racking", "fail"]
    stop_cleanly(process)

assert follow("Backing up")

with server() as process:
    assert json.loads(file(1, 200))["revision"] == 2
    assert usage(call("/answers", QUERY)) == [83, "racking", "pass"]
    stop_cleanly(process)

assert not follow("Backing up"), "an earlier backup was written over"
assert follow("Restoring")

with server(DATA_THERE="1"):
    assert call("/vessels/gannet") == filed
    assert call("/answers", QUERY) == answer

    # Revision 2 is given out again, as README.md warns. Then the server is killed.
    revised = file(1, 140)
    assert json.loads(revised)["revision"] == 2

# After a crash, the steps begin by starting the server and stopping it cleanly.
with server() as process:
    stop_cleanly(process)

assert follow("Backing up", "tuesday") and follow("Restoring", "tuesday")
with server(DATA_THERE="1") as process:
    assert call("/vessels/gannet") == revised
    stop_cleanly(process)

# That backup is refused if its last write is cut short, so revision 1 can't come back from it.
journal = max(pathlib.Path("tuesday").glob("state.[0-9]*"), key=lambda it: it.stat().st_size)
journal.write_bytes(journal.read_bytes().rstrip(b"\0")[:-60])
assert follow("Restoring", "tuesday")
started = subprocess.run([os.environ["PROGRAM"]], env={**os.environ, "DATA_THERE": "1"}, timeout=30)
assert started.returncode == 4, started

# Without the record of its clean stop, the server couldn't tell that, so it isn't restored at all.
pathlib.Path("tuesday/state.end").unlink()
assert not follow("Restoring", "tuesday") and pathlib.Path("data/state.end").exists()
