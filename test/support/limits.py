"""The limits that README.md gives, and a song that's at them."""
import datetime
import os

from .client import call

MAX_IN_FORCE, MAX_RECORDED, MAX_LINES, MAX_DAYS = 2_000, 4_000, 10_000, 3_660
FIRST_DAY = datetime.date(2016, 1, 1)
SONG, SELLER, BUYER = (letter * 64 for letter in "sab")


def day(offset):
    return str(FIRST_DAY + datetime.timedelta(days=offset))


def all_territories():
    path = os.path.join(os.path.dirname(os.path.abspath(__file__)), "../../src/territories.stet")
    with open(path) as source:
        return source.read().split('"""')[1].split()


def small_sale(offset, territories):
    return {"kind": "sale", "from": SELLER, "to": BUYER, "share": "0.01%",
            "territories": territories, "effective": day(offset)}


def load_largest(clerk):
    """A song whose share changes every day, one transfer short of both limits, and a full batch."""
    call(clerk, "PUT", f"/songs/{SONG}", {"title": "t" * 500})
    for party in SELLER, BUYER:
        call(clerk, "PUT", f"/parties/{party}", {"name": "n" * 500})

    everywhere = {"only": all_territories()}
    chain = [{"kind": "claim", "to": SELLER, "share": "1/1", "territories": everywhere,
              "effective": day(0)}]
    chain += [small_sale(offset, everywhere) for offset in range(1, MAX_IN_FORCE)]
    call(clerk, "POST", f"/songs/{SONG}/transfers", {"record": chain}, "a whole chain")
    correction = {"void": list(range(1, MAX_IN_FORCE + 1)), "record": chain[:-1]}
    call(clerk, "POST", f"/songs/{SONG}/transfers", correction, "a correction of all of it")

    lines = [{"id": f"{number:064}", "song": SONG, "territory": "ZW", "first_day": day(0),
              "last_day": day(MAX_DAYS - 1), "amount": 100_000_000_000, "currency": "USD"}
             for number in range(MAX_LINES)]
    assert call(clerk, "POST", "/lines", {"lines": lines}, "a full batch")["added"] == MAX_LINES


