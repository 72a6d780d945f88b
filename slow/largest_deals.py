#!/usr/bin/env python3
"""Records and voids the largest deals of several shapes, and sees that one more song is refused:

    stet build && PROGRAM=tmp/main slow/largest_deals.py
"""
# This has to come first, since it finds the others.
from standalone import fresh_server
from support.books import log_in_admin
from support.client import all_items, call, refusal_of
from support.limits import BUYER, SELLER, all_territories

MAX_SIZE = 50_000_000
NOTE = "n" * 500
DEAL = "d" * 64
AGENTS = [f"{at:064}" for at in range(998)]
CODES = all_territories()


def transfer(kind, to, share, territories="world"):
    giver = None if kind == "claim" else SELLER
    return {"kind": kind, "from": giver, "to": to, "share": share, "territories": territories,
            "effective": "2020-01-01"}


CLAIM = transfer("claim", SELLER, "1/1")

# Each shape is the transfers of each of a song's revisions.
SHAPES = {
    "many songs": [[CLAIM]],
    "ten long revisions": [[transfer("claim", SELLER, "1/10", {"only": CODES})]] * 10,
    "many administrators": [[CLAIM] + [transfer("loan", agent, "0.1%") for agent in AGENTS]],
    "long lists": [[CLAIM] + [transfer("loan", agent, "0.1%", {"only": CODES[:125]}) for agent in AGENTS]],
    "a share for each territory": [[CLAIM] + [
        transfer("sale", BUYER, f"1/{4 << bit}", {"only": [code for at, code in enumerate(CODES) if at >> bit & 1]})
        for bit in range(8)]],
}


def size_of(transfers):
    regions = [given["territories"] for given in transfers]
    return sum(300 + (0 if region == "world" else 3 * len(*region.values())) for region in regions)


def add_song(clerk, number, revisions):
    song = f"{number:064}"
    call(clerk, "PUT", f"/songs/{song}", {"title": "t" * 500})
    for transfers in revisions:
        call(clerk, "POST", f"/songs/{song}/transfers", {"record": transfers, "note": NOTE})
    return song


def try_shape(revisions):
    clerk = log_in_admin()
    for party in [SELLER, BUYER] + AGENTS:
        call(clerk, "PUT", f"/parties/{party}", {"name": party})

    terms = {"kind": "sale", "from": SELLER, "to": BUYER, "part": "1/1", "territories": "world",
             "effective": "2026-01-01", "note": NOTE}
    songs = [add_song(clerk, 0, revisions)]
    [change] = call(clerk, "PUT", f"/deals/{DEAL}?preview=true", terms)["changes"]
    added = [item["transfer"] for item in change["transfers"]]
    song_size = 1_500 + sum(150 + len(NOTE) + size_of(transfers) for transfers in revisions + [added])
    songs += [add_song(clerk, 1 + at, revisions) for at in range(MAX_SIZE // song_size)]

    assert refusal_of(clerk, "PUT", f"/deals/{DEAL}", terms) == (409, "deal_too_large")

    # The list is saved as it's sent, so repeats make it as long as a request can be.
    terms["songs"] = songs[1:] + songs[-1:] * (62_000 - len(songs))
    preview = call(clerk, "PUT", f"/deals/{DEAL}?preview=true", terms, "  preview")
    assert call(clerk, "PUT", f"/deals/{DEAL}", terms, f"  record {len(songs) - 1} songs") == preview
    assert call(clerk, "POST", f"/deals/{DEAL}/void", {"note": NOTE}, "  void")["voided"]
    assert call(clerk, "GET", f"/deals/{DEAL}", label="  read")["changes"] == preview["changes"]
    call(clerk, "GET", f"/deals/{DEAL}/exposures", label="  a page of exposures")
    assert [item["id"] for item in all_items(clerk, "GET", "/deals?")] == [DEAL]


if __name__ == "__main__":
    for name, shape in SHAPES.items():
        print(name)
        with fresh_server("1G"):
            try_shape(shape)
    print("passed")
