#!/usr/bin/env python3
"""Checks that the lines which a statement passes over take little time each."""
import time

from largest import all_territories, call, day, start

LINES = 100_000
TERRITORIES = all_territories()

# Each time is compared with that of the plainest song, so the machine's speed doesn't matter.
MAX_RATIO = 10


def deal(kind, giver, taker, share, offset, territories="world"):
    return {"kind": kind, "from": giver, "to": taker, "share": share,
            "territories": territories, "effective": day(offset)}


def line(song, name, territory, first, days):
    return {"id": f"{song}-{name}", "song": song, "territory": territory, "first_day": day(first),
            "last_day": day(first + days - 1), "amount": 1, "currency": "USD"}


def time_statement(clerk, viewer, song, deals=(), wanted=None):
    """The song's first owner sold it on day 100, and has one line. Many more begin on day 5,000."""
    call(clerk, "PUT", f"/songs/{song}", {"title": "t"})
    call(clerk, "PUT", f"/parties/{song}", {"name": "n"})
    call(clerk, "PUT", f"/parties/{song}/owners/{viewer['id']}")
    sold = [deal("claim", None, song, "1/1", 0), deal("sale", song, "buyer", "1/1", 100)]
    call(clerk, "POST", f"/songs/{song}/transfers", {"record": sold + list(deals)})

    call(clerk, "POST", "/lines", {"lines": [line(song, "own", "US", 0, 30)]})
    for first in range(0, LINES, 10_000):
        batch = [line(song, at, TERRITORIES[at % len(TERRITORIES)], 5_000, 30)
                 for at in range(first, first + 10_000)]
        call(clerk, "POST", "/lines", {"lines": batch})

    times = []
    for _ in range(5):
        began = time.monotonic()
        page = call(viewer["token"], "POST", f"/parties/{song}/statement", wanted or {})
        times.append(time.monotonic() - began)
        assert [item["line"] for item in page["items"]] == [f"{song}-own"] and page["next"] is None
    print(f"{song}: {min(times):.3f} s")
    return min(times)


def main():
    server = start()
    try:
        clerk = call(None, "POST", "/login", {"name": "admin", "password": "a long password"})["token"]
        viewer = call(None, "POST", "/join", {"name": "ann", "password": "another password"})
        for party in "buyer", "other":
            call(clerk, "PUT", f"/parties/{party}", {"name": "n"})

        plain = time_statement(clerk, viewer, "plain")
        resales = [deal("sale", "buyer", "other", "1/10", 101 + at, {"only": [territory]})
                   for territory in TERRITORIES for at in range(7)]
        times = [
            time_statement(clerk, viewer, "resold", deals=resales),
            time_statement(clerk, viewer, "listed", wanted={"songs": ["x"] * 12_000 + ["listed"]}),
        ]
        assert max(times) <= MAX_RATIO * plain, "a statement is slow to pass over lines"
    finally:
        server.kill()
        server.wait()


if __name__ == "__main__":
    main()
