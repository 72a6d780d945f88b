#!/usr/bin/env python3
"""Times the warnings about deals to check, when a party has a deal in each of 4,000 songs."""
import time

from support.books import add_owner, add_song, log_in_admin, sale
from support.client import call
from support.server import Server

SONGS = [f"song-{at:04}" for at in range(4_000)]


def terms(effective, **more):
    return {"kind": "sale", "from": "ann", "to": "bob", "part": "1/2", "territories": "world",
            "effective": effective, **more}


def deals_to_check(clerk, method, path, body):
    began = time.monotonic()
    listed = call(clerk, method, path, body, label=f"{method} {path}")["deals_to_check"]
    assert time.monotonic() - began < 5
    return listed


def main():
    with Server() as server:
        clerk = log_in_admin()
        for party in "ann", "bob":
            add_owner(clerk, party)
        for song in SONGS:
            add_song(clerk, song, "ann")
            call(clerk, "PUT", f"/deals/{song}", terms("2026-02-01", songs=[song]))

        # The deals are found after a restart too.
        server.restart()

        assert deals_to_check(clerk, "PUT", "/deals/later", terms("2026-03-01")) == []
        assert deals_to_check(clerk, "POST", "/deals/later/void", {}) == []
        assert deals_to_check(clerk, "PUT", "/deals/earlier", terms("2026-01-01")) == SONGS
        assert deals_to_check(clerk, "POST", "/deals/earlier/void", {}) == SONGS

        late = {"record": [{**sale("0.01%", "2020-01-01"), "territories": "world"}] * 1_998}
        assert deals_to_check(clerk, "POST", f"/songs/{SONGS[7]}/transfers", late) == [SONGS[7]]


if __name__ == "__main__":
    main()
