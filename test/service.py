"""Runs the built program for a script, and sends it the owner's requests."""
import contextlib
import json
import os
import subprocess
import time
import urllib.error
import urllib.parse
import urllib.request

TOKEN = "the-owners-token-for-this-script"


def send(method, path, body=None, **query):
    """Returns the reply's status and JSON, and how many seconds it took."""
    request = urllib.request.Request(
        f"{os.environ['URL']}{path}?{urllib.parse.urlencode(query, doseq=True)}",
        method=method,
        data=None if body is None else json.dumps(body).encode(),
        headers={"Authorization": f"Bearer {TOKEN}", "Content-Type": "application/json"},
    )
    started = time.monotonic()
    try:
        response = urllib.request.urlopen(request, timeout=120)
    except urllib.error.HTTPError as refusal:
        response = refusal
    text = response.read()
    return response.status, json.loads(text), time.monotonic() - started


def call(expected, method, path, body=None, **query):
    status, reply, seconds = send(method, path, body, **query)
    print(f"{seconds:6.2f} s  {status} {method} {path}", flush=True)
    assert status == expected, (status, str(reply)[:300])
    return reply


def sql(statements):
    command = ["psql", "-q", "-v", "ON_ERROR_STOP=1", os.environ["DATABASE_URL"]]
    subprocess.run(command, input=statements.encode(), check=True)


def wait_for_server():
    for _ in range(300):
        try:
            return send("GET", "/objects")
        except urllib.error.URLError:
            time.sleep(0.1)
    raise SystemExit("the server didn't start")


@contextlib.contextmanager
def running():
    server = subprocess.Popen([os.environ["PROGRAM"]], env=os.environ | {"OWNER_TOKEN": TOKEN})
    try:
        wait_for_server()
        yield
    finally:
        server.terminate()
        server.wait()
