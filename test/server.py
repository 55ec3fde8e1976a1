"""How the scripts in this folder start the built program, and call it."""
import contextlib
import json
import os
import subprocess
import time
import urllib.error
import urllib.request

START_SECONDS = 60


@contextlib.contextmanager
def running(**settings):
    """Runs the server, with these added to its environment, and kills it at the end."""
    with open("server.log", "a") as log:
        process = subprocess.Popen([os.environ["PROGRAM"]], env=os.environ | settings, stderr=log)
    try:
        await_health(200, START_SECONDS)
        yield
    finally:
        process.kill()
        process.wait()


def call(method, path, body=None, token=None):
    """Returns the status and the body, which is decoded if it's JSON. With no reply, the status is
    None, and the body says why."""
    data = None if body is None else json.dumps(body).encode()
    request = urllib.request.Request(os.environ["URL"] + path, data, method=method)
    request.add_header("content-type", "application/json")
    if token:
        request.add_header("authorization", f"Bearer {token}")
    try:
        try:
            response = urllib.request.urlopen(request, timeout=60)
        except urllib.error.HTTPError as refusal:
            response = refusal
        with response:
            text = response.read()
    except OSError as failure:
        return None, failure
    is_json = response.headers.get_content_type() == "application/json"
    return response.status, json.loads(text) if is_json else text


def sign_up(name):
    """Returns the new family's path, and its parent's token."""
    status, reply = call("POST", "/families", {"name": name, "parent_name": name})
    assert status == 201, reply
    return f"/families/{reply['family_id']}", reply["token"]


def health():
    return call("GET", "/healthz")[0]


def await_health(status, seconds):
    """Returns how long it took."""
    began = time.monotonic()
    while health() != status and time.monotonic() - began < seconds:
        time.sleep(0.1)
    waited = time.monotonic() - began
    assert waited < seconds, f"no {status} in {seconds} s"
    return waited
