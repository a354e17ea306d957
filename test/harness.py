"""What the scripts share: running the built server, and reaching it and its database."""
import contextlib
import json
import os
import subprocess
import time
import urllib.request

TOKEN = "the owner's token for this script"


def sql(statement):
    command = ["psql", os.environ["DATABASE_URL"], "-XAtq", "-v", "ON_ERROR_STOP=1", "-c", statement]
    return [line.split("|") for line in subprocess.check_output(command, text=True).splitlines()]


def call(method, path, body=None, token=TOKEN):
    request = urllib.request.Request(
        os.environ["URL"] + path,
        method=method,
        data=None if body is None else json.dumps(body).encode(),
        headers={"authorization": f"Bearer {token}", "content-type": "application/json"},
    )
    began = time.monotonic()
    with urllib.request.urlopen(request, timeout=60) as reply:
        text = reply.read()
    print(f"{method} {path}: {len(text)} bytes in {time.monotonic() - began:.2f} s")
    return json.loads(text) if text and path != "/healthz" else None


def wait_until_up():
    for _ in range(300):
        try:
            return call("GET", "/healthz")
        except OSError:
            time.sleep(0.1)
    raise SystemExit("the server didn't start")


@contextlib.contextmanager
def running_server(**settings):
    environment = {**os.environ, "OWNER_TOKEN": TOKEN, **settings}
    server = subprocess.Popen([os.environ["PROGRAM"]], env=environment)
    try:
        wait_until_up()
        yield
    finally:
        server.terminate()
        server.wait()
