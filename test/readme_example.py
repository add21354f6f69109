#!/usr/bin/env python3
"""Runs README.md's example on the built server, and checks the reply that it shows."""
import json
import os
import pathlib
import re
import shutil
import subprocess

from serving import server

README = (pathlib.Path(__file__).parent.parent / "README.md").read_text()
EXAMPLE = re.search("^## Try it\n(.*?)^#", README, re.M | re.S)[1]
FILING, ASKING = re.findall(r"```sh\n(.*?)```", EXAMPLE, re.S)
[SHOWN] = re.findall(r"```json\n(.*?)```", EXAMPLE, re.S)


def run(command):
    here = command.replace("127.0.0.1:8080", os.environ["URL"])
    return subprocess.check_output(["sh", "-c", here], env={**os.environ, "no_proxy": "*"})


def without_id(reply):
    answer = json.loads(reply, parse_float=str)
    del answer["id"]
    return answer


if not shutil.which("curl"):
    pathlib.Path(os.environ["SKIP_FILE"]).write_text("the example needs curl")
    raise SystemExit

with server():
    assert json.loads(run(FILING))["revision"] == 1
    reply = run(ASKING)
    assert without_id(reply) == without_id(SHOWN), reply
