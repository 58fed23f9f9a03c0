#!/usr/bin/env python3
"""Runs the built server with the largest venue that it allows: 2,000 sources and 2,000 monitors,
each with 256 modes, which it tries without clocks and then with the longest that can be given. Some
enroll and register over HTTP, all at once, and the rest are added by SQL. It also has 2,000 feeds of
64 monitors, which are made in the same two ways."""
import time
import urllib.parse
from collections import namedtuple
from concurrent.futures import ThreadPoolExecutor

from venue import LONGEST_SET, MODES, MONITORS_PER_FEED, PASSWORD, PLAIN_SET, TOP_KHZ
from venue import call, fill_venue, give_every_device, running_server

OVER_HTTP = 50
SLOW_KHZ = 100000

Device = namedtuple("Device", ["id", "key"])


def timed_get(token, path, **query):
    started = time.monotonic()
    reply = call("GET", path + "?" + urllib.parse.urlencode(query), token)
    print(f"{time.monotonic() - started:6.2f} s  {path} {query}", flush=True)
    return reply


def enroll(token, name, kind):
    device_id = call("POST", "/devices", token, {"name": name, "kind": kind})["id"]
    return Device(device_id, call("POST", f"/devices/{device_id}/key", token, {"password": PASSWORD})["key"])


def register(token, device, capabilities):
    """The device has to be shown with the whole set."""
    call("PUT", "/capabilities", device.key, capabilities)
    shown = call("GET", f"/devices/{device.id}", token)
    assert {field: shown[field] for field in capabilities} == capabilities


def register_at_once(token, devices):
    """As when the venue's power comes on."""
    with ThreadPoolExecutor(len(devices)) as pool:
        list(pool.map(lambda device: register(token, device, PLAIN_SET), devices * 3))


def add_feeds_at_once(token, source, monitors):
    def add_feed(n):
        outputs = [{"monitor_id": monitor.id} for monitor in monitors[n:] + monitors[:n]]
        call("POST", "/feeds", token, {"name": f"feed {n}", "source_id": source.id, "monitors": outputs})

    with ThreadPoolExecutor(8) as pool:
        list(pool.map(add_feed, range(OVER_HTTP)))


def check_searches(token):
    assert timed_get(token, "/devices", filter="modes.refresh_hz >= 60")["items"] == []
    assert len(timed_get(token, "/devices", sort="-modes.width")["items"]) == 100
    assert len(timed_get(token, "/pairings", monitor_filter="modes.width = 3040")["items"]) == 1000


def check_pairings_with_calculated_clocks(token, source, monitor):
    """One other monitor has a ceiling of SLOW_KHZ, so each of the 50 sources in a request has one
    pairing below the target."""
    assert timed_get(token, f"/pairings/{source.id}/{monitor.id}")["result"]["mode"] == MODES[-1]
    page = timed_get(token, "/pairings", below="3040x1000")
    assert [item["source"]["id"] for item in page["items"]] == list(range(1, 51))
    assert all(item["result"]["pixel_clock_khz"] <= SLOW_KHZ for item in page["items"])
    assert len(timed_get(token, "/pairings", below="3040x1000", after=page["next"])["items"]) == 49


def check_pairings_with_given_clocks(token, source, monitor):
    """One other monitor's ceiling is below every clock."""
    result = timed_get(token, f"/pairings/{source.id}/{monitor.id}")["result"]
    assert (result["mode"], result["pixel_clock_khz"]) == (MODES[-1], TOP_KHZ - 1)
    page = timed_get(token, "/pairings", below="3040x1000")
    assert [item["result"]["reason"] for item in page["items"]] == ["over_ceiling"] * 50


def check_feeds(token, slow_monitor_id):
    """One monitor can't carry the best mode, and every other device can."""
    first = timed_get(token, "/feeds")["items"]
    assert [len(feed["monitors"]) for feed in first] == [MONITORS_PER_FEED] * 100
    held_back = []
    for feed in first:
        slow = [each["monitor_id"] for each in feed["monitors"] if each["alone"].get("mode") != MODES[-1]]
        assert slow in ([], [slow_monitor_id])
        assert (feed["result"].get("mode") == MODES[-1]) == (slow == [])
        if slow:
            held_back.append(feed)

    page = timed_get(token, "/feeds", below="3040x1000")
    assert len(page["items"]) == 16 and page["items"][:4] == held_back and "next" in page

    feed = timed_get(token, f"/feeds/{held_back[0]['id']}")
    assert feed == held_back[0]
    monitors = [{"monitor_id": each["monitor_id"]} for each in feed["monitors"]]
    call("PUT", f"/feeds/{feed['id']}", token, {"name": feed["name"], "source_id": 1, "monitors": monitors})
    assert call("GET", f"/feeds/{feed['id']}", token) == {**feed, "source_id": 1}


def check_undo(token):
    """Many feeds swap two of the longest patches at once, as when a show ends."""
    feeds = call("GET", "/feeds", token)["items"]

    def repatch(feed, mark):
        monitors = [{"monitor_id": each["monitor_id"], "max_pixel_clock_khz": TOP_KHZ} for each in feed["monitors"]]
        call("PUT", f"/feeds/{feed['id']}", token, {
            "name": str(feed["id"]).ljust(100, mark),
            "source_id": feed["source_id"],
            "max_pixel_clock_khz": TOP_KHZ,
            "monitors": monitors[::-1] if mark == "🎭" else monitors})

    def for_every_feed(label, step):
        started = time.monotonic()
        with ThreadPoolExecutor(8) as pool:
            list(pool.map(step, feeds))
        print(f"{time.monotonic() - started:6.2f} s  {len(feeds)} {label}", flush=True)
        return call("GET", "/feeds", token)["items"]

    house = for_every_feed("replacements", lambda feed: repatch(feed, "🏠"))
    show = for_every_feed("replacements", lambda feed: repatch(feed, "🎭"))
    assert house != show
    for expected in [house, show]:
        assert for_every_feed("undos", lambda feed: call("POST", f"/feeds/{feed['id']}/undo", token)) == expected


with running_server() as session:
    sources = [enroll(session, f"source {n}", "source") for n in range(OVER_HTTP)]
    monitors = [enroll(session, f"monitor {n}", "monitor") for n in range(OVER_HTTP)]
    slow_monitor = monitors[-1]
    register_at_once(session, sources + monitors)
    add_feeds_at_once(session, sources[0], monitors)
    fill_venue()
    check_searches(session)

    register(session, slow_monitor, {**PLAIN_SET, "max_pixel_clock_khz": SLOW_KHZ})
    check_pairings_with_calculated_clocks(session, sources[0], monitors[0])
    check_feeds(session, slow_monitor.id)

    give_every_device(LONGEST_SET)
    check_searches(session)

    register(session, slow_monitor, {**LONGEST_SET, "max_pixel_clock_khz": TOP_KHZ - 2})
    check_pairings_with_given_clocks(session, sources[0], monitors[0])
    check_feeds(session, slow_monitor.id)
    check_undo(session)
