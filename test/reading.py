#!/usr/bin/env python3
"""Checks that no kind of reading uses up the server's memory. Ann's people are shown more than
would fit in it, in each way that showings can pile up. Everyone else can then still work, before a
restart and after it, and every showing is still on record."""
import time
from concurrent.futures import ThreadPoolExecutor

from support.books import (add_manager, add_owner, add_song, join, list_exposures, load, log_in_admin,
                           read_statement, revise, sale)
from support.client import Refused, call
from support.limits import MAX_DAYS, day
from support.server import Server

MEMORY = "64M"


def ids(song, count):
    """The longest ids, so that fewer showings fill the memory."""
    return [f"{song}-{at}".ljust(64, "x") for at in range(count)]


def read_at_once(ann, names):
    """Returns each line and reader."""
    managers = [add_manager(ann, "ann", name) for name in names]
    with ThreadPoolExecutor(8) as pool:
        statements = pool.map(lambda manager: read_statement(manager, "ann"), managers)
        return [(line, name) for name, lines in zip(names, statements) for line in lines]


def managers(count):
    return [f"manager-{at}".ljust(32, "x") for at in range(count)]


def many_readers(clerk, ann, song):
    load(clerk, song, ids("line", 5_000))
    return read_at_once(ann, managers(48))


def many_corrections(clerk, ann, song):
    """One reader is shown another portion of the same lines each time."""
    load(clerk, song, ids("line", 5_000))
    shown = []
    for _ in range(48):
        revise(clerk, song, [sale("1%", day(0))])
        shown += [(line, "ann") for line in read_statement(ann, "ann")]
    return shown


def long_portions(clerk, ann, song):
    """The share changes on most of each line's days."""
    revise(clerk, song, [sale("0.01%", day(at)) for at in range(1_998)])
    load(clerk, song, ids("line", 100), {"first_day": day(0), "last_day": day(MAX_DAYS - 1)})
    return read_at_once(ann, managers(12))


def totals_when_allowed(reader):
    while True:
        try:
            return call(reader["token"], "POST", "/parties/ann/totals", {})
        except Refused as refusal:
            if refusal.status != 429:
                raise
            time.sleep(0.2)


def many_totals(clerk, ann, song):
    """So many are asked for at once that a page for each wouldn't fit."""
    call(clerk, "PUT", f"/songs/{song}", {"title": "\U0001F3B5" * 125})
    lines, names = ids("line", 5_000), managers(45)
    load(clerk, song, lines)
    readers = [add_manager(ann, "ann", name) for name in names] * 4
    with ThreadPoolExecutor(len(readers)) as pool:
        for reply in pool.map(totals_when_allowed, readers):
            assert [total["owned"] for total in reply["totals"]] == ["1550000.000000"]
    return [(line, name) for name in names for line in lines]


def check_others_can_work(clerk, bob, when):
    load(clerk, "green", ids(when, 1_000))
    assert set(ids(when, 1_000)) <= set(read_statement(bob, "bob"))
    join(when)


def check(read):
    with Server(STET_MEMORY=MEMORY, DATA=f"data/{read.__name__}") as server:
        clerk, song = log_in_admin(), "s" * 64
        ann, bob = add_owner(clerk, "ann"), add_owner(clerk, "bob")
        add_song(clerk, song, "ann")
        add_song(clerk, "green", "bob")
        shown = read(clerk, ann, song)
        check_others_can_work(clerk, bob, "before")

        server.restart()
        check_others_can_work(clerk, bob, "after")

        revision = revise(clerk, song, [sale("1%", day(0))])
        assert shown and sorted(list_exposures(clerk, song, revision)) == sorted(shown)


if __name__ == "__main__":
    for read in many_readers, many_corrections, long_portions, many_totals:
        check(read)
