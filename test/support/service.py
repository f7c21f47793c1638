"""Starts the built program, and calls it."""
import contextlib
import http.client
import json
import os
import subprocess
import time

ADMIN = "the-admin-token-for-scripts"
PORT = int(os.environ["PORT"])


def call(token, method, path, body=None, port=PORT):
    """Returns the reply's JSON, if it has any, and raises if the request is refused."""
    headers = {"authorization": f"Bearer {token}", "content-type": "application/json"}
    with contextlib.closing(http.client.HTTPConnection("127.0.0.1", port, timeout=60)) as link:
        link.request(method, path, None if body is None else json.dumps(body), headers)
        reply = link.getresponse()
        text = reply.read()
    assert reply.status < 300, f"{method} {path}: {reply.status} {text[:300]}"
    return json.loads(text) if "json" in reply.getheader("content-type", "") else None


def account(role):
    added = call(ADMIN, "POST", "/accounts", {"name": role, "role": role})
    return call(ADMIN, "POST", f"/accounts/{added['id']}/token")["token"]


@contextlib.contextmanager
def running(port=PORT, **changed_settings):
    settings = dict(os.environ, PORT=str(port), ADMIN_TOKEN=ADMIN, **changed_settings)
    server = subprocess.Popen([os.environ["PROGRAM"]], env=settings)
    try:
        deadline = time.monotonic() + 60
        while True:
            try:
                call(ADMIN, "GET", "/healthz", port=port)
                break
            except ConnectionError:
                assert server.poll() is None and time.monotonic() < deadline, "it didn't start"
                time.sleep(0.1)
        yield
    finally:
        server.terminate()
        server.wait()
