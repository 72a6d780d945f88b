#!/usr/bin/env python3
"""Asks for the totals of a year of 240,000 lines, and compares them and their time with paging."""
import time
from decimal import Decimal

from support.books import (add_manager, add_owner, add_song, list_exposures, load_lines, log_in_admin,
                           month, revise, sale)
from support.client import all_items, call
from support.server import Server

SONGS = [f"song-{at:04}" for at in range(2_000)]
TOTAL = {"currency": "USD", "lines": 240_000, "owned": "987654.240000", "administered": "0.000000"}


def load_year(clerk):
    for song in SONGS:
        add_song(clerk, song, "ann", "1/3")

    load_lines(clerk, [{"id": f"{song}-{number:02}-{at}", "song": song, "territory": "US",
                        "amount": 12.345678, "currency": "USD", **month(number)}
                       for song in SONGS for number in range(1, 13) for at in range(10)])


def time_totals(viewer):
    began = time.monotonic()
    assert call(viewer["token"], "POST", "/parties/ann/totals", {}) == {"totals": [TOTAL]}
    return time.monotonic() - began


def time_pages(viewer):
    began = time.monotonic()
    items = all_items(viewer["token"], "POST", "/parties/ann/statement?", {})
    amounts = [item["owned"]["amount"] for item in items]
    assert (len(amounts), sum(amounts)) == (TOTAL["lines"], Decimal(TOTAL["owned"]))
    return time.monotonic() - began


def main():
    with Server() as server:
        clerk = log_in_admin()
        ann, _ = add_owner(clerk, "ann"), add_owner(clerk, "bob")
        manager = add_manager(ann, "ann", "max")
        load_year(clerk)

        # Ann never reads a page. The first round records every line, and the second none.
        for when in "first", "again":
            totals, pages = time_totals(ann), time_pages(manager)
            print(f"{when}: {totals:.2f} s for the totals, and {pages:.2f} s for the pages")
            assert totals < 2 * pages
            server.restart()

        for song in SONGS[0], SONGS[-1]:
            listed = list_exposures(clerk, song, revise(clerk, song, [sale("1/3", "2026-12-01")]))
            assert sorted(listed) == [(f"{song}-12-{at}", name)
                                      for at in range(10) for name in ("ann", "max")]


if __name__ == "__main__":
    main()
