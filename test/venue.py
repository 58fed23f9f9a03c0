"""What the scripts share: ways to run and call the built server, and the largest venue it allows."""
import contextlib
import json
import os
import subprocess
import time
import urllib.error
import urllib.request

PASSWORD = "choose a password"  # README.md's examples log in with it.
EACH_KIND = 2000
FEEDS = 2000
MONITORS_PER_FEED = 64

# Each mode is better than the last, which is the most work for the negotiation.
MODES = [{"width": 1000 + 8 * i, "height": 1000, "refresh_hz": 59.94} for i in range(256)]
PLAIN_SET = {"modes": MODES, "accepts_reduced_blanking": True, "max_pixel_clock_khz": 600000}

# Its clocks have the most digits, so it's the most work to read.
TOP_KHZ = 2**63 - 1
LONGEST_SET = {
    "modes": [{**mode, "pixel_clock_khz": TOP_KHZ, "reduced_pixel_clock_khz": TOP_KHZ - 1} for mode in MODES],
    "accepts_reduced_blanking": True,
    "max_pixel_clock_khz": TOP_KHZ}


def call(method, path, token=None, body=None):
    headers = {"content-type": "application/json"}
    if token:
        headers["authorization"] = "Bearer " + token
    data = None if body is None else json.dumps(body).encode()
    request = urllib.request.Request(os.environ["URL"] + path, data, headers, method=method)
    with urllib.request.urlopen(request, timeout=90) as reply:
        return json.loads(reply.read() or "null")


def run_sql(statements):
    subprocess.run(["psql", os.environ["DATABASE_URL"], "-qc", statements], check=True)


def log_in_when_ready():
    for _ in range(600):
        try:
            return call("POST", "/login", body={"name": "installer", "password": PASSWORD})["token"]
        except urllib.error.HTTPError:
            raise
        except urllib.error.URLError:
            time.sleep(0.1)
    raise TimeoutError("the server didn't start")


@contextlib.contextmanager
def running_server(**settings):
    """Gives the installer's token."""
    installer = {"INSTALLER_NAME": "installer", "INSTALLER_PASSWORD": PASSWORD}
    server = subprocess.Popen([os.environ["PROGRAM"]], env={**os.environ, **installer, **settings})
    try:
        yield log_in_when_ready()
    finally:
        server.terminate()
        server.wait()


def fill_venue():
    """Adds devices and feeds up to the venue's limits, and gives every device PLAIN_SET. Feed n gets
    the nth source, and the nth run of 64 monitors, so a page of feeds reaches every monitor."""
    run_sql(f"""
        insert into device (name, kind)
        select wanted || ' ' || n, wanted
        from unnest(array['source', 'monitor']) wanted,
          generate_series((select count(*) from device where kind = wanted), {EACH_KIND - 1}) n;
        insert into feed (name, source_id)
        select 'feed ' || n, (select min(id) from device where kind = 'source')
        from generate_series((select count(*) from feed), {FEEDS - 1}) n;
        create temporary table numbered as
        select id, kind, row_number() over (partition by kind order by id) - 1 as n from device
        union all select id, 'feed', row_number() over (order by id) - 1 from feed;
        update feed set source_id = source.id from numbered own join numbered source using (n)
        where own.kind = 'feed' and own.id = feed.id and source.kind = 'source';
        delete from feed_monitor;
        insert into feed_monitor
        select own.id, place, monitor.id
        from numbered own, generate_series(0, {MONITORS_PER_FEED - 1}) place, numbered monitor
        where own.kind = 'feed' and monitor.kind = 'monitor'
          and monitor.n = (own.n * {MONITORS_PER_FEED} + place) % {EACH_KIND};
        analyze device, feed, feed_monitor""")
    give_every_device(PLAIN_SET)


def give_every_device(capabilities):
    run_sql(f"""
        truncate capability_set;
        insert into capability_set
        select id, '{json.dumps(capabilities["modes"])}', {capabilities["accepts_reduced_blanking"]},
          {capabilities["max_pixel_clock_khz"]}, now()
        from device;
        analyze capability_set""")
