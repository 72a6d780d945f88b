"""What the scripts about reading share."""
from largest import MAX_LINES, Refused, call

JANUARY = {"first_day": "2026-01-01", "last_day": "2026-01-31"}


def status_of(*request):
    """Returns "ok", or the status of a refusal."""
    try:
        call(*request)
        return "ok"
    except Refused as refusal:
        return refusal.status


def log_in(name, password):
    return call(None, "POST", "/login", {"name": name, "password": password})


def log_in_admin(name="admin"):
    return log_in(name, "a long password")["token"]


def join(name):
    return call(None, "POST", "/join", {"name": name, "password": "another password"})


def add_owner(clerk, party):
    owner = join(party)
    call(clerk, "PUT", f"/parties/{party}", {"name": party})
    call(clerk, "PUT", f"/parties/{party}/owners/{owner['id']}")
    return owner


def add_manager(owner, party, name):
    manager = join(name)
    call(owner["token"], "PUT", f"/parties/{party}/delegates/{manager['id']}",
         {"role": "manager", "scope": {}})
    return manager


def revise(clerk, song, transfers):
    """Returns the revision's number."""
    record = [{"territories": "world", **transfer} for transfer in transfers]
    return call(clerk, "POST", f"/songs/{song}/transfers", {"record": record})["revision"]


def add_song(clerk, song, party):
    call(clerk, "PUT", f"/songs/{song}", {"title": song})
    revise(clerk, song, [{"kind": "claim", "to": party, "share": "1/1", "effective": "2010-01-01"}])


def sale(share, effective):
    return {"kind": "sale", "from": "ann", "to": "bob", "share": share, "effective": effective}


def load(clerk, song, ids, period=JANUARY):
    lines = [{"id": id, "song": song, "territory": "US", "amount": 310, "currency": "USD", **period}
             for id in ids]
    for first in range(0, len(lines), MAX_LINES):
        batch = lines[first:first + MAX_LINES]
        assert call(clerk, "POST", "/lines", {"lines": batch})["added"] == len(batch)


def all_items(token, method, path, body=None):
    """`path` ends with ? or &."""
    cursor = ""
    while cursor is not None:
        page = call(token, method, f"{path}limit=200&from={cursor}", body)
        yield from page["items"]
        cursor = page["next"]


def read_statement(viewer, party):
    """Returns the ids of its lines."""
    items = all_items(viewer["token"], "POST", f"/parties/{party}/statement?", {})
    return [item["line"] for item in items]


def list_exposures(clerk, song, revision):
    """Returns each one's line and reader."""
    items = all_items(clerk, "GET", f"/songs/{song}/exposures?revision={revision}&")
    return [(item["line"], item["member_name"]) for item in items]
