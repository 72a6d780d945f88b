#!/usr/bin/env python3
"""Corrects a song that has 2,000 transfers, one revision at a time, until it has had 4,000:

    stet build && PROGRAM=tmp/main slow/many_corrections.py
"""
# This has to come first, since it finds the others.
from standalone import fresh_server
from support.books import add_owner, add_song, log_in_admin, revise
from support.client import call, refusal_of

LOAN = {"kind": "loan", "from": "ann", "to": "bob", "share": "1/2", "effective": "2011-01-01"}
RETURN = {**LOAN, "kind": "return", "from": "bob", "to": "ann"}
SALE = {"kind": "sale", "from": "ann", "to": "cy", "share": "1/4", "territories": "world",
        "effective": "2026-01-16"}


def replacing(number, transfers):
    return "POST", "/songs/blue/transfers", {"void": [number], "record": transfers}


def main():
    with fresh_server("256M"):
        clerk = log_in_admin()
        for party in "ann", "bob", "cy":
            add_owner(clerk, party)
        add_song(clerk, "blue", "ann")
        revise(clerk, "blue", [LOAN, RETURN] * 999 + [LOAN])

        for number in range(2_000, 4_000):
            assert call(clerk, *replacing(number, [SALE]))["numbers"] == [number + 1]

        assert refusal_of(clerk, *replacing(4_000, [SALE])) == (409, "too_many_transfers")
        assert call(clerk, *replacing(4_000, []))["numbers"] == []


if __name__ == "__main__":
    main()
    print("passed")
