#!/usr/bin/env python3
"""Corrects a song that has 2,000 transfers, one revision at a time, until it has had 4,000:

    stet build && PROGRAM=tmp/main slow/many_corrections.py
"""
import os
import sys
import tempfile

sys.path.insert(0, os.path.join(os.path.dirname(os.path.abspath(__file__)), "..", "test"))
from books import add_owner, add_song, log_in_admin, revise
from largest import call, start

LOAN = {"kind": "loan", "from": "ann", "to": "bob", "share": "1/2", "effective": "2011-01-01"}
RETURN = {**LOAN, "kind": "return", "from": "bob", "to": "ann"}
SALE = {"kind": "sale", "from": "ann", "to": "cy", "share": "1/4", "territories": "world",
        "effective": "2026-01-16"}


def replace(clerk, number, transfers):
    revision = {"void": [number], "record": transfers}
    return call(clerk, "POST", "/songs/blue/transfers", revision)["numbers"]


def main():
    server = start()
    try:
        clerk = log_in_admin()
        for party in "ann", "bob", "cy":
            add_owner(clerk, party)
        add_song(clerk, "blue", "ann")
        revise(clerk, "blue", [LOAN, RETURN] * 999 + [LOAN])

        for number in range(2_000, 4_000):
            assert replace(clerk, number, [SALE]) == [number + 1]

        try:
            outcome = replace(clerk, 4_000, [SALE])
        except AssertionError as refusal:
            outcome = refusal
        assert "409" in str(outcome) and "too_many_transfers" in str(outcome), outcome
        assert replace(clerk, 4_000, []) == []
    finally:
        server.kill()
        server.wait()


if __name__ == "__main__":
    port = os.environ.setdefault("PORT", "8080")
    with tempfile.TemporaryDirectory() as folder:
        os.environ.update(URL=f"http://127.0.0.1:{port}", DATA=folder, STET_MEMORY="256M")
        main()
    print("passed")
