"""What the scripts share: the largest venue's size, and ways to run and call the built server."""
import contextlib
import json
import os
import subprocess
import time
import urllib.error
import urllib.request

PASSWORD = "a password for this script"
EACH_KIND = 2000
FEEDS = 2000
MONITORS_PER_FEED = 64

# Each mode is better than the last, which is the most work for the negotiation.
MODES = [{"width": 1000 + 8 * i, "height": 1000, "refresh_hz": 59.94} for i in range(256)]


def call(method, path, token=None, body=None):
    headers = {"content-type": "application/json"}
    if token:
        headers["authorization"] = "Bearer " + token
    data = None if body is None else json.dumps(body).encode()
    request = urllib.request.Request(os.environ["URL"] + path, data, headers, method=method)
    with urllib.request.urlopen(request, timeout=90) as reply:
        return json.loads(reply.read() or "null")


def run_sql(statements):
    subprocess.run(["psql", os.environ["DATABASE_URL"], "-qc", statements], check=True)


def log_in_when_ready():
    for _ in range(600):
        try:
            return call("POST", "/login", body={"name": "installer", "password": PASSWORD})["token"]
        except urllib.error.HTTPError:
            raise
        except urllib.error.URLError:
            time.sleep(0.1)
    raise TimeoutError("the server didn't start")


@contextlib.contextmanager
def running_server(**settings):
    """Gives the installer's token."""
    installer = {"INSTALLER_NAME": "installer", "INSTALLER_PASSWORD": PASSWORD}
    server = subprocess.Popen([os.environ["PROGRAM"]], env={**os.environ, **installer, **settings})
    try:
        yield log_in_when_ready()
    finally:
        server.terminate()
        server.wait()
