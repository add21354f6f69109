"""Runs and calls the built server, for the scripts beside this."""
import base64
import contextlib
import json
import os
import pathlib
import subprocess
import time
import urllib.error
import urllib.request
import zlib

opener = urllib.request.build_opener(urllib.request.ProxyHandler({}))


def call(path, body=None, method=None):
    data = None if body is None else json.dumps(body).encode()
    request = urllib.request.Request(
        os.environ["URL"] + path, data, {"content-type": "application/json"}, method=method
    )
    with opener.open(request, timeout=30) as response:
        return response.read()


def refusal(path, body):
    """Returns the status of a POST that has to be refused, and the field that it names."""
    try:
        reply = call(path, body)
    except urllib.error.HTTPError as error:
        return error.code, json.load(error).get("field")
    raise AssertionError(reply)


def unpack_old_build(name):
    """Makes data/ as an earlier build left it after one query, and returns that build's reply.

    Each file in old_builds/ has the reply, and the data folder's files, packed by zlib and base64.
    It leaves out those that only reserve room.
    """
    build = json.loads((pathlib.Path(__file__).parent / "old_builds" / f"{name}.json").read_text())
    for file_name, packed in build["files"].items():
        path = pathlib.Path("data", file_name)
        path.parent.mkdir(parents=True, exist_ok=True)
        path.write_bytes(zlib.decompress(base64.b64decode(packed)))
    return build["reply"].encode()


def wait_until_ready():
    for _ in range(300):
        try:
            return call("/healthz")
        except (urllib.error.URLError, ConnectionError):
            time.sleep(0.1)
    raise SystemExit("the server didn't start")


@contextlib.contextmanager
def server(**settings):
    """Yields the server's process, and kills it afterwards if it's still running."""
    process = subprocess.Popen([os.environ["PROGRAM"]], env={**os.environ, **settings})
    try:
        wait_until_ready()
        yield process
    finally:
        process.kill()
        process.wait()
