#!/usr/bin/env python3
"""Forty managers each read 100,000 lines from a server that has 256 MB. It takes a few minutes:

    stet build && PROGRAM=tmp/main slow/many_readers.py
"""
# This has to come first, since it finds the others.
from standalone import fresh_server
from support.books import (add_manager, add_owner, add_song, join, list_exposures, load, log_in_admin,
                           month, read_statement, revise, sale)

LINES = 100_000
MANAGERS = [f"manager-{at:02}" for at in range(40)]


def main():
    with fresh_server("256M") as server:
        clerk = log_in_admin()
        ann, bob = add_owner(clerk, "ann"), add_owner(clerk, "bob")
        add_song(clerk, "blue", "ann")
        load(clerk, "blue", [f"jan-{at}" for at in range(LINES - 1)])
        load(clerk, "blue", ["feb"], month(2))
        add_song(clerk, "green", "bob")
        load(clerk, "green", ["bobs"])

        for name in MANAGERS:
            assert len(read_statement(add_manager(ann, "ann", name), "ann")) == LINES

        assert read_statement(bob, "bob") == ["bobs"]
        load(clerk, "green", [f"more-{at}" for at in range(10_000)])
        join("newcomer")

        server.restart()

        revision = revise(clerk, "blue", [sale("1/1", "2026-02-01")])
        assert sorted(list_exposures(clerk, "blue", revision)) == [("feb", name) for name in MANAGERS]


if __name__ == "__main__":
    main()
    print("passed")
