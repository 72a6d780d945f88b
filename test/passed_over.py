#!/usr/bin/env python3
"""Checks that a statement passes over a line that isn't the viewer's in about the same short time,
whatever the song's history, the line's length, the request's filter and the viewer's scope."""
import itertools
import time

from support.books import join, load_lines, log_in_admin
from support.client import call
from support.limits import MAX_DAYS, all_territories, day
from support.server import Server

LINES = 200_000
TERRITORIES = all_territories()

# Each time is compared with that of the plainest song, so the machine's speed doesn't matter.
MAX_RATIO = 10


def transfer(kind, giver, taker, share, offset, territories="world"):
    return {"kind": kind, "from": giver, "to": taker, "share": share,
            "territories": territories, "effective": day(offset)}


def line(song, name, territory, first, days):
    return {"id": f"{song}-{name}", "song": song, "territory": territory, "first_day": day(first),
            "last_day": day(first + days - 1), "amount": 1, "currency": "USD"}


def sold(party):
    return [transfer("sale", party, "buyer", "1/1", 100)]


def resold(party):
    return sold(party) + [transfer("sale", "buyer", "other", "1/10", 101 + at, {"only": [territory]})
                          for territory in TERRITORIES for at in range(7)]


def piecemeal(party):
    return [transfer("sale", party, "buyer", "1/7", 100 + at, {"only": [territory]})
            for territory in TERRITORIES for at in range(7)]


def borrowed(party):
    """The party has the song on loan for many single days, before the hidden lines and after."""
    days = [*range(200, 1_198, 2), *range(10_000, 10_998, 2)]
    return sold(party) + [move for at in days for move in (
        transfer("loan", "buyer", party, "1/1", at), transfer("return", party, "buyer", "1/1", at + 1))]


def add_party(clerk, owner, history, days, song_count):
    """The party is its songs' first owner, and has only one of their lines."""
    party = f"{history.__name__}-{days}-{song_count}"
    call(clerk, "PUT", f"/parties/{party}", {"name": "n"})
    call(clerk, "PUT", f"/parties/{party}/owners/{owner['id']}")
    songs = [f"{party}.{at}" for at in range(song_count)]
    chain = [transfer("claim", None, party, "1/1", 0)] + history(party)
    lines = [line(songs[0], "own", "US", 0, 30)]
    for song in songs:
        call(clerk, "PUT", f"/songs/{song}", {"title": "t"})
        call(clerk, "POST", f"/songs/{song}/transfers", {"record": chain})
        lines += [line(song, at, TERRITORIES[at % len(TERRITORIES)], 5_000, days)
                  for at in range(LINES // song_count)]

    load_lines(clerk, lines)
    return party, songs


def time_statement(viewer, party, wanted):
    began = time.monotonic()
    page = call(viewer["token"], "POST", f"/parties/{party}/statement", wanted)
    assert [item["line"] for item in page["items"]] == [f"{party}.0-own"] and page["next"] is None
    return time.monotonic() - began


def main():
    with Server():
        clerk, owner, manager = log_in_admin(), join("ann"), join("max")
        for party in "buyer", "other":
            call(clerk, "PUT", f"/parties/{party}", {"name": "n"})
        catalogs = [add_party(clerk, owner, history, days, 1)
                    for history in (sold, resold, piecemeal, borrowed) for days in (30, MAX_DAYS)]
        catalogs.append(add_party(clerk, owner, resold, 30, 200))
        plainest, _ = catalogs[0]

        slow = []
        for party, songs in catalogs:
            size = len(songs[0])
            unknown = [f"{at:0{size}}" for at in range(55_000 // (size + 3))]
            scopes = {"plain": {},
                      "long": {"songs": unknown + songs, "territories": {"only": TERRITORIES}}}
            for scope, wanted in itertools.product(scopes, scopes):
                call(owner["token"], "PUT", f"/parties/{party}/delegates/{manager['id']}",
                     {"role": "manager", "scope": scopes[scope]})

                # The two take turns, so that a busy spell slows both.
                plain, taken = map(min, zip(*(
                    (time_statement(owner, plainest, {}), time_statement(manager, party, scopes[wanted]))
                    for _ in range(5))))
                case = f"{party}, {scope} scope, {wanted} filter: {taken / plain:.1f} times {plain:.3f} s"
                print(case)
                if taken > MAX_RATIO * plain:
                    slow.append(case)
        assert not slow, f"{len(slow)} statements are slow to pass over lines, such as {slow[0]}"


if __name__ == "__main__":
    main()
