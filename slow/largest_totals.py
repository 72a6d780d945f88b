#!/usr/bin/env python3
"""Asks for the totals of 60,000 of the largest lines, whose share changes 2,000 times in each. It
takes about two minutes, which is far past a request's usual limits:

    stet build && PROGRAM=tmp/main slow/largest_totals.py
"""
import os
import sys
import tempfile

sys.path.insert(0, os.path.join(os.path.dirname(os.path.abspath(__file__)), "..", "test"))
from books import join, log_in_admin
from largest import MAX_LINES, SELLER, SONG, call, load_largest, start

BATCHES = 6


def main():
    server = start()
    try:
        clerk, ann = log_in_admin(), join("ann")
        load_largest(clerk)
        line = call(clerk, "GET", f"/songs/{SONG}/lines?limit=1")["items"][0]
        for batch in range(1, BATCHES):
            lines = [{**line, "id": f"{batch}{at:063}", "amount": int(line["amount"])}
                     for at in range(MAX_LINES)]
            assert call(clerk, "POST", "/lines", {"lines": lines})["added"] == MAX_LINES

        call(clerk, "PUT", f"/parties/{SELLER}/owners/{ann['id']}")
        [item] = call(ann["token"], "POST", f"/parties/{SELLER}/statement?limit=1", {})["items"]
        [total] = call(ann["token"], "POST", f"/parties/{SELLER}/totals", {}, "the totals")["totals"]
        count = BATCHES * MAX_LINES
        assert total == {"currency": "USD", "lines": count, "administered": "0.000000",
                         "owned": str(count * item["owned"]["amount"])}
    finally:
        server.kill()
        server.wait()


if __name__ == "__main__":
    port = os.environ.setdefault("PORT", "8080")
    with tempfile.TemporaryDirectory() as folder:
        os.environ.update(URL=f"http://127.0.0.1:{port}", DATA=folder, STET_MEMORY="256M")
        main()
    print("passed")
