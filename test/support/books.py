"""Short ways to set up accounts, songs and lines, and to read them back."""
import calendar

from .client import all_items, call
from .limits import MAX_LINES
from .server import ADMIN_PASSWORD

MEMBER_PASSWORD = "another password"


def log_in(name, password=MEMBER_PASSWORD):
    return call(None, "POST", "/login", {"name": name, "password": password})


def log_in_admin(name="admin"):
    return log_in(name, ADMIN_PASSWORD)["token"]


def join(name):
    return call(None, "POST", "/join", {"name": name, "password": MEMBER_PASSWORD})


def add_owner(clerk, party):
    owner = join(party)
    call(clerk, "PUT", f"/parties/{party}", {"name": party})
    call(clerk, "PUT", f"/parties/{party}/owners/{owner['id']}")
    return owner


def add_manager(owner, party, name):
    manager = join(name)
    call(owner["token"], "PUT", f"/parties/{party}/delegates/{manager['id']}",
         {"role": "manager", "scope": {}})
    return manager


def revise(clerk, song, transfers):
    """Returns the revision's number."""
    record = [{"territories": "world", **transfer} for transfer in transfers]
    return call(clerk, "POST", f"/songs/{song}/transfers", {"record": record})["revision"]


def add_song(clerk, song, party, share="1/1"):
    call(clerk, "PUT", f"/songs/{song}", {"title": song})
    revise(clerk, song, [{"kind": "claim", "to": party, "share": share, "effective": "2010-01-01"}])


def sale(share, effective):
    return {"kind": "sale", "from": "ann", "to": "bob", "share": share, "effective": effective}


def month(number):
    """The period of a line for that month of 2026."""
    last = calendar.monthrange(2026, number)[1]
    return {"first_day": f"2026-{number:02}-01", "last_day": f"2026-{number:02}-{last}"}


def load_lines(clerk, lines):
    """Loads new lines, in as many batches as they need."""
    for first in range(0, len(lines), MAX_LINES):
        batch = lines[first:first + MAX_LINES]
        assert call(clerk, "POST", "/lines", {"lines": batch})["added"] == len(batch)


def load(clerk, song, ids, period=month(1)):
    """Loads a line of 310 USD for each id."""
    line = {"song": song, "territory": "US", "amount": 310, "currency": "USD", **period}
    load_lines(clerk, [{"id": id, **line} for id in ids])


def read_statement(viewer, party):
    """Returns the ids of its lines."""
    items = all_items(viewer["token"], "POST", f"/parties/{party}/statement?", {})
    return [item["line"] for item in items]


def list_exposures(clerk, song, revision):
    """Returns each one's line and reader."""
    items = all_items(clerk, "GET", f"/songs/{song}/exposures?revision={revision}&")
    return [(item["line"], item["member_name"]) for item in items]
