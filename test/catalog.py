#!/usr/bin/env python3
"""Sells a catalog of 2,000 songs and voids the sale, against the clock and then through crashes."""
import http.client
import threading
import time

from support.books import add_owner, load_lines, log_in_admin, month, read_statement, revise
from support.client import all_items, call
from support.server import Server

SONGS = [f"song-{at:04}" for at in range(2_000)]
COUNTRIES = ["US", "GB", "FR", "DE", "JP", "BR", "CA", "AU", "IN", "MX"]
SALE = {"kind": "sale", "from": "ann", "to": "fund", "part": "1/1", "territories": "world",
        "effective": "2026-07-01"}


def load_catalog(clerk):
    chain = [{"kind": "claim", "to": "ann", "share": "1/2", "effective": "2020-01-01"}]
    for at, country in enumerate(COUNTRIES[:9]):
        kind, to = ("loan", "pub") if at % 2 else ("sale", "bob")
        chain.append({"kind": kind, "from": "ann", "to": to, "share": f"1/{4 + at}",
                      "territories": {"only": [country]}, "effective": "2024-01-01"})
    for song in SONGS:
        call(clerk, "PUT", f"/songs/{song}", {"title": song})
        revise(clerk, song, chain)

    lines = [{"id": f"{song}-{number:02}-{country}", "song": song, "territory": country,
              "amount": 310, "currency": "USD", **month(number)}
             for song in SONGS for number in range(1, 13) for country in COUNTRIES]
    load_lines(clerk, lines)
    return lines


def timed(clerk, method, path, body):
    """Returns how long the request took."""
    began = time.monotonic()
    deal = call(clerk, method, path, body, label=f"{method} {path}")
    seconds = time.monotonic() - began
    assert seconds < 5 and [change["song"] for change in deal["changes"]] == SONGS
    return seconds


def crash_during(server, delay, *request):
    """Kills the server and starts it again. Returns whether the request was answered."""
    killer = threading.Timer(delay, server.kill)
    killer.start()
    try:
        was_answered = call(*request) is not None
    except (OSError, http.client.HTTPException):
        was_answered = False
    killer.join()
    server.start()
    return was_answered


def revisions_by(clerk, deal):
    """How many revisions the deal has made in each song. They all have to agree with its own record."""
    histories = (call(clerk, "GET", f"/songs/{song}/history") for song in SONGS)
    [count] = {sum(made.get("deal") == deal for made in history["revisions"]) for history in histories}
    if deal in [item["id"] for item in all_items(clerk, "GET", "/deals?")]:
        assert count == 1 + call(clerk, "GET", f"/deals/{deal}")["voided"]
    else:
        assert count == 0
    return count


def main():
    with Server() as server:
        clerk = log_in_admin()
        ann, *_ = [add_owner(clerk, party) for party in ["ann", "bob", "pub", "fund"]]
        lines = load_catalog(clerk)
        assert len(read_statement(ann, "ann")) == 240_000

        seconds = timed(clerk, "PUT", "/deals/d1", SALE)
        exposed = [item["line"] for item in all_items(clerk, "GET", "/deals/d1/exposures?")]
        assert len(exposed) == 120_000
        assert set(exposed) == {line["id"] for line in lines if line["first_day"] >= "2026-07-01"}
        timed(clerk, "POST", "/deals/d1/void", None)

        # Each crash comes later than the last, until the request gets through.
        for done, request in enumerate([("PUT", "/deals/d2", SALE), ("POST", "/deals/d2/void", {})]):
            delay, count = seconds / 8, done
            while count == done:
                was_answered = crash_during(server, delay, clerk, *request)
                count = revisions_by(clerk, "d2")
                print(f"killed {delay:.2f} s into {request[1]}: {count - done} revision saved")
                assert count == done + 1 or (count == done and not was_answered)
                delay *= 1.5


if __name__ == "__main__":
    main()
