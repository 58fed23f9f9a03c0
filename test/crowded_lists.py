#!/usr/bin/env python3
"""Checks that a list in the largest venue gets its page, however busy the server is. An argument
says how many pages of feeds the crowd asks for."""
import json
import os
import socket
import sys
import threading
import time
import urllib.error
import urllib.parse
from concurrent.futures import ThreadPoolExecutor

from venue import LONGEST_SET, PASSWORD, call, fill_venue, give_every_device, running_server

EVERY_LIST = ["/feeds?below=9000x9000", "/pairings?below=1x1", "/pairings", "/devices?sort=modes.width", "/searches"]
TECHNICIANS = 4
AT_ONCE_EACH = 3


class Relay:
    """Stands between the server and its database. On a crowded machine, reading a page's rows now
    and then takes many times the usual CPU time. Passing them on a byte at a time has that effect
    whenever it's wanted."""

    def __init__(self):
        self.trickle_until = 0
        self.database = urllib.parse.urlsplit(os.environ["DATABASE_URL"])
        self.listener = socket.create_server((self.database.hostname, 0))
        self.url = self.database.geturl().replace(f":{self.database.port}/", f":{self.listener.getsockname()[1]}/")
        threading.Thread(target=self.accept, daemon=True).start()

    def trickle_for(self, seconds):
        self.trickle_until = time.monotonic() + seconds

    def accept(self):
        while True:
            server, _ = self.listener.accept()
            database = socket.create_connection((self.database.hostname, self.database.port))
            for ends in [(server, database), (database, server)]:
                threading.Thread(target=self.pass_on, args=ends, daemon=True).start()

    def pass_on(self, source, target):
        target.setsockopt(socket.IPPROTO_TCP, socket.TCP_NODELAY, 1)
        while chunk := source.recv(1 << 20):
            sent = 0
            while sent < len(chunk) and time.monotonic() < self.trickle_until:
                sent += target.send(chunk[sent:sent + 1])
            target.sendall(chunk[sent:])


def add_technician(installer, name):
    account = {"name": name, "password": PASSWORD}
    call("POST", "/technicians", installer, account)
    return call("POST", "/login", body=account)["token"]


def check_costly_read(token, relay, path):
    usual = call("GET", path, token)
    relay.trickle_for(1.5)
    assert call("GET", path, token) == usual


def check_crowd(technicians, paths):
    alone = {path: call("GET", path, technicians[0]) for path in set(paths)}
    callers = technicians * AT_ONCE_EACH

    def take_share(n):
        for path in paths[n::len(callers)]:
            started = time.monotonic()
            try:
                assert call("GET", path, callers[n]) == alone[path]
            except urllib.error.HTTPError as refusal:
                reply = json.load(refusal)
                assert (refusal.code, reply.get("code")) == (429, "busy"), (path, refusal.code, reply)
                assert time.monotonic() - started >= 20

    with ThreadPoolExecutor(len(callers)) as pool:
        list(pool.map(take_share, range(len(callers))))


relay = Relay()
with running_server(DATABASE_URL=relay.url) as session:
    fill_venue()
    for costly in ["/feeds?below=1x1", "/pairings?below=1x1"]:
        check_costly_read(session, relay, costly)

with running_server() as session:
    crowd = [add_technician(session, f"technician {n}") for n in range(TECHNICIANS)]
    check_crowd(crowd, ["/feeds"] * int(sys.argv[1] if len(sys.argv) > 1 else 36))
    give_every_device(LONGEST_SET)
    check_crowd(crowd, EVERY_LIST * 5)
