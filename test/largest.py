#!/usr/bin/env python3
"""Sends the built server the largest requests that its limits allow, and checks the answers."""
import datetime
import json
import os
import subprocess
import time
import urllib.error
import urllib.request
from decimal import Decimal

MAX_IN_FORCE, MAX_RECORDED, MAX_LINES, MAX_DAYS = 2_000, 4_000, 10_000, 3_660
FIRST_DAY = datetime.date(2016, 1, 1)
SONG, SELLER, BUYER = (letter * 64 for letter in "sab")


def start(admin="admin"):
    settings = dict(os.environ, ADMIN_NAME=admin, ADMIN_PASSWORD="a long password")
    server = subprocess.Popen([os.environ["PROGRAM"]], env=settings, stdout=subprocess.PIPE)
    assert server.stdout.readline(), "the server didn't start"
    return server


class Refused(AssertionError):
    def __init__(self, request, status, body):
        super().__init__(f"{request}: {status} {body}")
        self.status = status


def call(token, method, path, body=None, label=None):
    headers = {"content-type": "application/json"}
    if token:
        headers["authorization"] = f"Bearer {token}"
    data = None if body is None else json.dumps(body, separators=(",", ":")).encode()
    began = time.monotonic()
    request = urllib.request.Request(os.environ["URL"] + path, data, headers, method=method)
    try:
        with urllib.request.urlopen(request) as response:
            text = response.read()
    except urllib.error.HTTPError as refusal:
        raise Refused(f"{method} {path}", refusal.code, refusal.read()) from None
    if label:
        print(f"{label}: {time.monotonic() - began:.2f} s, {len(text):,} bytes")
    return json.loads(text, parse_float=Decimal) if text else None


def day(offset):
    return str(FIRST_DAY + datetime.timedelta(days=offset))


def all_territories():
    path = os.path.join(os.path.dirname(os.path.abspath(__file__)), "..", "src", "territories.stet")
    with open(path) as source:
        return source.read().split('"""')[1].split()


def sale(offset, territories):
    return {"kind": "sale", "from": SELLER, "to": BUYER, "share": "0.01%",
            "territories": territories, "effective": day(offset)}


def load_largest(clerk):
    """A song whose share changes every day, one transfer short of both limits, and a full batch."""
    call(clerk, "PUT", f"/songs/{SONG}", {"title": "t" * 500})
    for party in SELLER, BUYER:
        call(clerk, "PUT", f"/parties/{party}", {"name": "n" * 500})

    everywhere = {"only": all_territories()}
    chain = [{"kind": "claim", "to": SELLER, "share": "1/1", "territories": everywhere,
              "effective": day(0)}]
    chain += [sale(offset, everywhere) for offset in range(1, MAX_IN_FORCE)]
    call(clerk, "POST", f"/songs/{SONG}/transfers", {"record": chain}, "a whole chain")
    correction = {"void": list(range(1, MAX_IN_FORCE + 1)), "record": chain[:-1]}
    call(clerk, "POST", f"/songs/{SONG}/transfers", correction, "a correction of all of it")

    lines = [{"id": f"{number:064}", "song": SONG, "territory": "ZW", "first_day": day(0),
              "last_day": day(MAX_DAYS - 1), "amount": 100_000_000_000, "currency": "USD"}
             for number in range(MAX_LINES)]
    assert call(clerk, "POST", "/lines", {"lines": lines}, "a full batch")["added"] == MAX_LINES


def main():
    server = start()
    try:
        clerk = call(None, "POST", "/login", {"name": "admin", "password": "a long password"})["token"]
        load_largest(clerk)

        split = call(clerk, "GET", f"/lines/{0:064}", label="a line's split")
        total = sum(party["owned"]["amount"] for party in split["parties"])
        assert 0 <= 100_000_000_000 - total < Decimal("0.000002")

        ann = call(None, "POST", "/join", {"name": "ann", "password": "another password"})
        call(clerk, "PUT", f"/parties/{SELLER}/owners/{ann['id']}")
        shown, cursor = [], ""
        for number in range(25):
            path = f"/parties/{SELLER}/statement?limit=200&from={cursor}"
            page = call(ann["token"], "POST", path, {}, "a statement" if number == 0 else None)
            shown += [item["line"] for item in page["items"]]
            cursor = page["next"]
        assert len(shown) >= 25 and shown == [f"{number:064}" for number in range(len(shown))]

        # What was shown is really on the disk.
        server.kill()
        server.wait()
        server = start()

        late = {"record": [sale(0, "world")]}
        page = call(clerk, "POST", f"/songs/{SONG}/transfers", late, "a backdated sale")["exposures"]
        listed = [item["line"] for item in page["items"]]
        while page["next"]:
            path = f"/songs/{SONG}/exposures?revision=3&limit=200&from={page['next']}"
            page = call(clerk, "GET", path, label="more exposures")
            listed += [item["line"] for item in page["items"]]
        assert listed == shown

        history = call(clerk, "GET", f"/songs/{SONG}/history", label="the history")
        assert len(history["transfers"]) == MAX_RECORDED
    finally:
        server.kill()
        server.wait()


if __name__ == "__main__":
    main()
