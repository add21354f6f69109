"""Runs and calls the built server, for the scripts beside this."""
import contextlib
import json
import os
import subprocess
import time
import urllib.error
import urllib.request

opener = urllib.request.build_opener(urllib.request.ProxyHandler({}))


def call(path, body=None, method=None):
    data = None if body is None else json.dumps(body).encode()
    request = urllib.request.Request(
        os.environ["URL"] + path, data, {"content-type": "application/json"}, method=method
    )
    with opener.open(request, timeout=30) as response:
        return response.read()


def wait_until_ready():
    for _ in range(300):
        try:
            return call("/healthz")
        except (urllib.error.URLError, ConnectionError):
            time.sleep(0.1)
    raise SystemExit("the server didn't start")


@contextlib.contextmanager
def server():
    process = subprocess.Popen([os.environ["PROGRAM"]])
    try:
        wait_until_ready()
        yield
    finally:
        process.kill()
        process.wait()
