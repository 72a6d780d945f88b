#!/usr/bin/env python3
"""Asks for the totals of 60,000 of the largest lines, whose share changes 2,000 times in each. It
takes about two minutes, which is far past a request's usual limits:

    stet build && PROGRAM=tmp/main slow/largest_totals.py
"""
# This has to come first, since it finds the others.
from standalone import fresh_server
from support.books import join, load_lines, log_in_admin
from support.client import call
from support.limits import MAX_LINES, SELLER, SONG, load_largest

BATCHES = 6


def main():
    with fresh_server("256M"):
        clerk, ann = log_in_admin(), join("ann")
        load_largest(clerk)
        line = call(clerk, "GET", f"/songs/{SONG}/lines?limit=1")["items"][0]
        for batch in range(1, BATCHES):
            load_lines(clerk, [{**line, "id": f"{batch}{at:063}", "amount": int(line["amount"])}
                               for at in range(MAX_LINES)])

        call(clerk, "PUT", f"/parties/{SELLER}/owners/{ann['id']}")
        [item] = call(ann["token"], "POST", f"/parties/{SELLER}/statement?limit=1", {})["items"]
        [total] = call(ann["token"], "POST", f"/parties/{SELLER}/totals", {}, "the totals")["totals"]
        count = BATCHES * MAX_LINES
        assert total == {"currency": "USD", "lines": count, "administered": "0.000000",
                         "owned": str(count * item["owned"]["amount"])}


if __name__ == "__main__":
    main()
    print("passed")
