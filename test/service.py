"""Runs the built program for a script, and sends it the owner's requests."""
import contextlib
import json
import os
import subprocess
import time
import urllib.error
import urllib.parse
import urllib.request
from concurrent.futures import ThreadPoolExecutor

TOKEN = "the-owners-token-for-this-script"


def send(method, path, body=None, **query):
    """Returns the reply's status and JSON, and how many seconds it took."""
    request = urllib.request.Request(
        f"{os.environ['URL']}{path}?{urllib.parse.urlencode(query, doseq=True)}",
        method=method,
        data=None if body is None else json.dumps(body).encode(),
        headers={"Authorization": f"Bearer {TOKEN}", "Content-Type": "application/json"},
    )
    started = time.monotonic()
    try:
        response = urllib.request.urlopen(request, timeout=120)
    except urllib.error.HTTPError as refusal:
        response = refusal
    text = response.read()
    return response.status, json.loads(text), time.monotonic() - started


def call(expected, method, path, body=None, within=None, **query):
    """Returns the reply's JSON, once it has checked that it came within that many seconds.

    `expected` is its status or its code, or a tuple of those that are allowed.
    """
    status, reply, seconds = send(method, path, body, **query)
    if seconds >= 0.1:
        print(f"{seconds:6.2f} s  {status} {method} {path}", flush=True)

    allowed = expected if isinstance(expected, tuple) else (expected,)
    assert status in allowed or reply.get("code") in allowed, (path, body, query, status, str(reply)[:300])
    assert within is None or seconds < within, (path, body, query, seconds)
    return reply


def post_ahead_of_withdrawal(expected, path, body, withdrawn):
    """Sends an entry that has 20 seconds to be answered, and a withdrawal that has to wait behind it."""
    with ThreadPoolExecutor() as pool:
        entry = pool.submit(call, expected, "POST", path, body, within=20)
        time.sleep(0.1)
        call(200, "DELETE", withdrawn)
        reply = entry.result()

    assert call(200, "GET", withdrawn)["withdrawn_by"] == "the owner"
    return reply


def sql(statements):
    command = ["psql", "-q", "-v", "ON_ERROR_STOP=1", os.environ["DATABASE_URL"]]
    subprocess.run(command, input=statements.encode(), check=True)


def wait_for_server():
    for _ in range(300):
        try:
            return send("GET", "/objects")
        except urllib.error.URLError:
            time.sleep(0.1)
    raise SystemExit("the server didn't start")


@contextlib.contextmanager
def running():
    server = subprocess.Popen([os.environ["PROGRAM"]], env=os.environ | {"OWNER_TOKEN": TOKEN})
    try:
        wait_for_server()
        yield
    finally:
        server.terminate()
        server.wait()
