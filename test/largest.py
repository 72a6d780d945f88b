#!/usr/bin/env python3
"""Sends the built server the largest requests that its limits allow, and checks the answers."""
from decimal import Decimal

from support.books import join, log_in_admin
from support.client import call
from support.limits import MAX_RECORDED, SELLER, SONG, load_largest, small_sale
from support.server import Server


def main():
    with Server() as server:
        clerk = log_in_admin()
        load_largest(clerk)

        split = call(clerk, "GET", f"/lines/{0:064}", label="a line's split")
        total = sum(party["owned"]["amount"] for party in split["parties"])
        assert 0 <= 100_000_000_000 - total < Decimal("0.000002")

        ann = join("ann")
        call(clerk, "PUT", f"/parties/{SELLER}/owners/{ann['id']}")
        shown, cursor = [], ""
        for number in range(25):
            path = f"/parties/{SELLER}/statement?limit=200&from={cursor}"
            page = call(ann["token"], "POST", path, {}, "a statement" if number == 0 else None)
            shown += [item["line"] for item in page["items"]]
            cursor = page["next"]
        assert len(shown) >= 25 and shown == [f"{number:064}" for number in range(len(shown))]

        # What was shown is really on the disk.
        server.restart()

        late = {"record": [small_sale(0, "world")]}
        page = call(clerk, "POST", f"/songs/{SONG}/transfers", late, "a backdated sale")["exposures"]
        listed = [item["line"] for item in page["items"]]
        while page["next"]:
            path = f"/songs/{SONG}/exposures?revision=3&limit=200&from={page['next']}"
            page = call(clerk, "GET", path, label="more exposures")
            listed += [item["line"] for item in page["items"]]
        assert listed == shown

        history = call(clerk, "GET", f"/songs/{SONG}/history", label="the history")
        assert len(history["transfers"]) == MAX_RECORDED


if __name__ == "__main__":
    main()
