#!/usr/bin/env python3
"""Runs the built server with the largest venue that it allows: 2,000 sources and 2,000 monitors,
each with 256 modes, which it tries without clocks and then with the longest that can be given. Some
enroll and register over HTTP, all at once, and the rest are copies. It also has 2,000 feeds of 64
monitors, which are made in the same two ways."""
import time
import urllib.parse
from concurrent.futures import ThreadPoolExecutor

from venue import EACH_KIND, FEEDS, MODES, MONITORS_PER_FEED, PASSWORD, call, run_sql, running_server

OVER_HTTP = 50
CAPABILITIES = {"modes": MODES, "accepts_reduced_blanking": True, "max_pixel_clock_khz": 600000}


def timed_get(token, path, **query):
    started = time.monotonic()
    reply = call("GET", path + "?" + urllib.parse.urlencode(query), token)
    print(f"{time.monotonic() - started:6.2f} s  {path} {query}", flush=True)
    return reply


def fill_venue(token):
    keys = []
    for kind in ["source", "monitor"]:
        for i in range(OVER_HTTP):
            device = call("POST", "/devices", token, {"name": f"{kind} {i}", "kind": kind})
            keys.append(call("POST", f"/devices/{device['id']}/key", token, {"password": PASSWORD})["key"])

    # As when the venue's power comes on.
    with ThreadPoolExecutor(len(keys)) as pool:
        list(pool.map(lambda key: call("PUT", "/capabilities", key, CAPABILITIES), keys * 3))

    copies = f"""
        insert into device (name, kind)
        select kind || ' ' || n, kind
        from unnest(array['source', 'monitor']) kind, generate_series({OVER_HTTP}, {EACH_KIND - 1}) n;
        insert into capability_set
        select id, modes, accepts_reduced_blanking, max_pixel_clock_khz, registered_at
        from device, capability_set where device_id = 1 and id > {len(keys)};
        analyze device, capability_set"""
    run_sql(copies)
    return keys


def fill_feeds(token):
    """Feed n has the nth source, and the nth run of 64 monitors, so a page reaches every monitor."""
    def new_feed(n):
        monitors = [{"monitor_id": OVER_HTTP + 1 + (n + i) % OVER_HTTP} for i in range(OVER_HTTP)]
        return {"name": f"feed {n}", "source_id": 1, "monitors": monitors}

    with ThreadPoolExecutor(8) as pool:
        list(pool.map(lambda n: call("POST", "/feeds", token, new_feed(n)), range(OVER_HTTP)))

    copies = f"""
        insert into feed (name, source_id) select n, 1 from generate_series({OVER_HTTP}, {FEEDS - 1}) n;
        create temporary table numbered as
        select id, kind, row_number() over (partition by kind order by id) - 1 as n from device
        union all select id, 'feed', row_number() over (order by id) - 1 from feed;
        update feed set source_id = source.id from numbered own join numbered source using (n)
        where own.kind = 'feed' and own.id = feed.id and source.kind = 'source';
        delete from feed_monitor;
        insert into feed_monitor
        select own.id, place, monitor.id
        from numbered own, generate_series(0, {MONITORS_PER_FEED - 1}) place, numbered monitor
        where own.kind = 'feed' and monitor.kind = 'monitor'
          and monitor.n = (own.n * {MONITORS_PER_FEED} + place) % {EACH_KIND};
        analyze feed, feed_monitor"""
    run_sql(copies)


def check_feeds(token, slow_monitor_id):
    """One monitor can't carry the best mode, and every other device can."""
    first = timed_get(token, "/feeds")["items"]
    assert [len(feed["monitors"]) for feed in first] == [MONITORS_PER_FEED] * 100
    held_back = []
    for feed in first:
        slow = [each["monitor_id"] for each in feed["monitors"] if each["alone"].get("mode") != MODES[-1]]
        assert slow in ([], [slow_monitor_id])
        assert (feed["result"].get("mode") == MODES[-1]) == (slow == [])
        if slow:
            held_back.append(feed)

    page = timed_get(token, "/feeds", below="3040x1000")
    assert len(page["items"]) == 16 and page["items"][:4] == held_back and "next" in page

    feed = timed_get(token, f"/feeds/{held_back[0]['id']}")
    assert feed == held_back[0]
    monitors = [{"monitor_id": each["monitor_id"]} for each in feed["monitors"]]
    call("PUT", f"/feeds/{feed['id']}", token, {"name": feed["name"], "source_id": 1, "monitors": monitors})
    assert call("GET", f"/feeds/{feed['id']}", token) == {**feed, "source_id": 1}


def check_undo(token):
    """Many feeds swap two of the longest patches at once, as when a show ends."""
    feeds = call("GET", "/feeds", token)["items"]
    top = 2**63 - 1

    def repatch(feed, mark):
        monitors = [{"monitor_id": each["monitor_id"], "max_pixel_clock_khz": top} for each in feed["monitors"]]
        call("PUT", f"/feeds/{feed['id']}", token, {
            "name": str(feed["id"]).ljust(100, mark),
            "source_id": feed["source_id"],
            "max_pixel_clock_khz": top,
            "monitors": monitors[::-1] if mark == "🎭" else monitors})

    def for_every_feed(label, step):
        started = time.monotonic()
        with ThreadPoolExecutor(8) as pool:
            list(pool.map(step, feeds))
        print(f"{time.monotonic() - started:6.2f} s  {len(feeds)} {label}", flush=True)
        return call("GET", "/feeds", token)["items"]

    house = for_every_feed("replacements", lambda feed: repatch(feed, "🏠"))
    show = for_every_feed("replacements", lambda feed: repatch(feed, "🎭"))
    assert house != show
    for expected in [house, show]:
        assert for_every_feed("undos", lambda feed: call("POST", f"/feeds/{feed['id']}/undo", token)) == expected


def check(token, keys):
    assert len(timed_get(token, "/devices/1")["modes"]) == 256
    assert timed_get(token, f"/pairings/1/{OVER_HTTP + 1}")["result"]["mode"] == MODES[-1]
    assert timed_get(token, "/devices", filter="modes.refresh_hz >= 60")["items"] == []
    assert len(timed_get(token, "/devices", sort="-modes.width")["items"]) == 100
    assert len(timed_get(token, "/pairings", monitor_filter="modes.width = 3040")["items"]) == 1000

    # One monitor falls back, so each of the 50 sources in a request has one pairing below the target.
    call("PUT", "/capabilities", keys[-1], {**CAPABILITIES, "max_pixel_clock_khz": 100000})
    page = timed_get(token, "/pairings", below="3040x1000")
    assert [item["source"]["id"] for item in page["items"]] == list(range(1, 51))
    assert all(item["result"]["pixel_clock_khz"] <= 100000 for item in page["items"])
    assert len(timed_get(token, "/pairings", below="3040x1000", after=page["next"])["items"]) == 49


def check_with_clocks(token, keys):
    top = 2**63 - 1
    modes = [{**mode, "pixel_clock_khz": top, "reduced_pixel_clock_khz": top - 1} for mode in MODES]
    capabilities = {**CAPABILITIES, "modes": modes, "max_pixel_clock_khz": top}
    call("PUT", "/capabilities", keys[0], capabilities)
    copies = """
        update capability_set set (modes, max_pixel_clock_khz) =
          (select modes, max_pixel_clock_khz from capability_set where device_id = 1)"""
    run_sql(copies)

    assert timed_get(token, "/devices/1")["modes"] == modes
    result = timed_get(token, f"/pairings/1/{OVER_HTTP + 1}")["result"]
    assert (result["mode"], result["pixel_clock_khz"]) == (MODES[-1], top - 1)
    assert timed_get(token, "/devices", filter="modes.refresh_hz >= 60")["items"] == []

    call("PUT", "/capabilities", keys[-1], {**capabilities, "max_pixel_clock_khz": top - 2})
    page = timed_get(token, "/pairings", below="3040x1000")
    assert [item["result"]["reason"] for item in page["items"]] == ["over_ceiling"] * 50


with running_server() as session:
    device_keys = fill_venue(session)
    fill_feeds(session)
    check(session, device_keys)
    check_feeds(session, len(device_keys))
    check_with_clocks(session, device_keys)
    check_feeds(session, len(device_keys))
    check_undo(session)
