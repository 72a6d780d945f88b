#!/usr/bin/env python3
"""Opens data that was written while showings were kept in memory, and checks that it's all there.

In old_data.tar.gz, the accountant Cal made Ann the owner of `ann` and himself the owner of `bob`,
and was later dismissed. `ann` claimed the song `blue`, and Ann and her manager Max read its lines
`jan` and `feb`. Half was then sold to `bob` from February, and Ann read them again."""
import os
import subprocess

from support.books import list_exposures, log_in, log_in_admin, revise, sale
from support.client import call, refusal_of
from support.server import ADMIN_PASSWORD, Server


def check_admin_can_be_dismissed():
    for name in "boss", "admin":
        with Server(name):
            admin = log_in("admin", ADMIN_PASSWORD)
            if name == "boss":
                call(log_in_admin("boss"), "DELETE", f"/accountants/{admin['id']}")
            assert refusal_of(admin["token"], "PUT", "/songs/x", {"title": "x"}) == (403, "forbidden")


def main():
    archive = os.path.join(os.path.dirname(os.path.abspath(__file__)), "old_data.tar.gz")
    subprocess.run(["tar", "-xzf", archive], check=True)

    # The first start moves the showings, and the second finds them on disk.
    for deal in "first", "second":
        with Server():
            clerk = log_in_admin()
            assert sorted(list_exposures(clerk, "blue", 2)) == [("feb", "ann"), ("feb", "max")]

            revision = revise(clerk, "blue", [sale("1/8", "2026-01-01")])
            assert sorted(list_exposures(clerk, "blue", revision)) == [
                ("feb", "ann"), ("feb", "ann"), ("feb", "max"), ("jan", "ann"), ("jan", "max")]

            [cal] = call(clerk, "GET", "/parties/bob/people")["items"]
            appointed = call(clerk, "GET", f"/accountants/{cal['member']}/appointments")["items"]
            assert [(item["party"], item["name"]) for item in appointed] == [("ann", "ann"), ("bob", "cal")]

            # Its revisions are from before deals, and a deal can be added to them.
            terms = {"kind": "sale", "from": "ann", "to": "bob", "part": "1/2", "territories": "world",
                     "effective": "2026-03-01"}
            call(clerk, "PUT", f"/deals/{deal}", terms)
            call(clerk, "POST", f"/deals/{deal}/void")
            named = [made.get("deal") for made in call(clerk, "GET", "/songs/blue/history")["revisions"]]
            assert named[:3] == [None] * 3 and named[revision:] == [deal] * 2

    check_admin_can_be_dismissed()


if __name__ == "__main__":
    main()
