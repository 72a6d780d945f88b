#!/usr/bin/env python3
"""Forty managers each read 100,000 lines from a server that has 256 MB. It takes a few minutes:

    stet build && PROGRAM=tmp/main slow/many_readers.py
"""
import os
import sys
import tempfile

sys.path.insert(0, os.path.join(os.path.dirname(os.path.abspath(__file__)), "..", "test"))
from books import (add_manager, add_owner, add_song, join, list_exposures, load, log_in_admin,
                   read_statement, revise, sale)
from largest import start

LINES = 100_000
MANAGERS = [f"manager-{at:02}" for at in range(40)]


def main():
    server = start()
    try:
        clerk = log_in_admin()
        ann, bob = add_owner(clerk, "ann"), add_owner(clerk, "bob")
        add_song(clerk, "blue", "ann")
        load(clerk, "blue", [f"jan-{at}" for at in range(LINES - 1)])
        load(clerk, "blue", ["feb"], {"first_day": "2026-02-01", "last_day": "2026-02-28"})
        add_song(clerk, "green", "bob")
        load(clerk, "green", ["bobs"])

        for name in MANAGERS:
            assert len(read_statement(add_manager(ann, "ann", name), "ann")) == LINES

        assert read_statement(bob, "bob") == ["bobs"]
        load(clerk, "green", [f"more-{at}" for at in range(10_000)])
        join("newcomer")

        server.kill()
        server.wait()
        server = start()

        revision = revise(clerk, "blue", [sale("1/1", "2026-02-01")])
        assert sorted(list_exposures(clerk, "blue", revision)) == [("feb", name) for name in MANAGERS]
    finally:
        server.kill()
        server.wait()


if __name__ == "__main__":
    port = os.environ.setdefault("PORT", "8080")
    with tempfile.TemporaryDirectory() as folder:
        os.environ.update(URL=f"http://127.0.0.1:{port}", DATA=folder, STET_MEMORY="256M")
        main()
    print("passed")
