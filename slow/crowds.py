#!/usr/bin/env python3
"""Hundreds of Ann's requests at once, on a server that has 256 MB. Everyone else has to be served
meanwhile. It takes six minutes, and needs 1,100 open files:

    stet build && PROGRAM=tmp/main slow/crowds.py
"""
import asyncio
import collections
import itertools
import json
import os
import resource
import socket
import time
from concurrent.futures import ProcessPoolExecutor

# This has to come first, since it finds the others.
from standalone import fresh_server
from support.books import add_manager, add_owner, add_song, load, log_in, log_in_admin, revise, sale
from support.client import call
from support.limits import MAX_DAYS, MAX_LINES, day

SECONDS = 25
SONGS = [f"song-{at:04}" for at in range(2_000)]
LONG_FILTER = {"songs": SONGS + [f"{at:x}" for at in range(6_400)]}
TOTALS = {"totals": [{"currency": "USD", "lines": 60_000, "owned": "6199999.980000",
                      "administered": "0.000000"}]}
batches = itertools.count()


def request(token, method, path, body):
    data = b"" if body is None else json.dumps(body, separators=(",", ":")).encode()
    return (f"{method} {path} HTTP/1.1\r\nhost: 127.0.0.1\r\nauthorization: Bearer {token}\r\n"
            f"content-length: {len(data)}\r\n\r\n").encode() + data


async def exchange(connection, sent):
    """Returns the status and the body."""
    reader, writer = connection
    writer.write(sent)
    head = (await reader.readuntil(b"\r\n\r\n")).lower()
    size = int(head.split(b"content-length:")[1].split()[0])
    return int(head.split()[1]), await reader.readexactly(size)


def connect():
    return asyncio.open_connection("127.0.0.1", int(os.environ["PORT"]))


def send_at_once(requests):
    """Returns each status and body."""
    async def send_all():
        connections = [await connect() for _ in requests]
        return await asyncio.gather(*map(exchange, connections, requests))

    return asyncio.run(send_all())


def keep_sending(requests):
    """Sends each on a connection of its own, and again 50 ms after its reply. Counts the statuses."""
    statuses, end = collections.Counter(), time.monotonic() + SECONDS

    async def repeat(sent):
        connection = await connect()
        while time.monotonic() < end:
            try:
                statuses[(await exchange(connection, sent))[0]] += 1
            except (ConnectionError, asyncio.IncompleteReadError):
                statuses["closed"] += 1
                connection = await connect()
            await asyncio.sleep(0.05)

    async def repeat_all():
        await asyncio.gather(*map(repeat, requests))

    asyncio.run(repeat_all())
    return dict(statuses)


def never_read(requests):
    """Sends each many times over on a connection of its own, and leaves the replies unread."""
    connections = [socket.socket() for _ in requests]
    for connection, sent in zip(connections, requests):
        connection.setsockopt(socket.SOL_SOCKET, socket.SO_RCVBUF, 2_048)
        connection.connect(("127.0.0.1", int(os.environ["PORT"])))
        connection.sendall(sent * 30)
        time.sleep(SECONDS / len(requests))
    for connection in connections:
        connection.close()


def spread(people, count, *asked):
    requests = [request(person["token"], *asked) for person in people]
    return [requests[at % len(people)] for at in range(count)]


def serve_others(clerk, crowd):
    """Bob and an accountant work until the crowd is done. Returns the longest that a round took."""
    longest = 0
    while not crowd.done():
        began = time.monotonic()
        bob = log_in("bob")["token"]
        for _ in range(5):
            assert len(call(bob, "POST", "/parties/bob/statement", {})["items"]) == 100
            assert call(bob, "POST", "/parties/bob/totals", {})["totals"][0]["lines"] == 1_000
        for batch in itertools.islice(batches, 3):
            load(clerk, "spare", [f"{batch}-{at}" for at in range(10 if batch % 10 else MAX_LINES)])
        longest = max(longest, time.monotonic() - began)
        time.sleep(max(0, began + 1 - time.monotonic()))
    return longest


def run_crowd(pool, clerk, behavior, people, method, path, body):
    """Returns what `behavior` does."""
    crowd = pool.submit(behavior, spread(people, 700, method, path, body))
    longest = serve_others(clerk, crowd)
    print(f"{len(people)} accounts on {path}: {crowd.result()}. A round took up to {longest:.1f} s")
    return crowd.result()


def check_long_filters(pool, clerk, people):
    for count, route in itertools.product([21, 101], ["totals", "statement?limit=200"]):
        asked = "POST", f"/parties/ann/{route}", LONG_FILTER
        statuses = run_crowd(pool, clerk, keep_sending, people[:count], *asked)

        # Once memory is over half full, a busy server also sheds some of the crowd's own requests.
        assert set(statuses) - {503, "closed"} == {200, 429}


def check_long_pages(pool, clerk, people):
    """Then the same people ask for Bob's totals, as strangers."""
    call(clerk, "PUT", "/parties/fund", {"name": "fund"})
    add_song(clerk, "z", "ann")
    revise(clerk, "z", [{**sale("0.01%", day(at)), "to": "fund"} for at in range(1_998)])
    load(clerk, "z", [f"z-{at}" for at in range(100)],
         {"first_day": day(0), "last_day": day(MAX_DAYS - 1)})
    for behavior in keep_sending, never_read:
        run_crowd(pool, clerk, behavior, people, "POST", "/parties/ann/statement?from=z", {})
    run_crowd(pool, clerk, keep_sending, people, "POST", "/parties/bob/totals", LONG_FILTER)


def check_long_scopes(pool, clerk, people):
    ann, managers = people[0], people[1:21]
    for manager in managers:
        call(ann["token"], "PUT", f"/parties/ann/delegates/{manager['id']}",
             {"role": "manager", "scope": LONG_FILTER})
    run_crowd(pool, clerk, keep_sending, managers, "POST", "/parties/ann/statement", LONG_FILTER)
    run_crowd(pool, clerk, keep_sending, managers, "GET", "/me/parties", None)
    run_crowd(pool, clerk, keep_sending, [ann], "GET", "/parties/ann/people?limit=200", None)


def check_burst(pool, _clerk, people):
    people = people[:21]
    burst = pool.submit(send_at_once, spread(people, 1_000, "POST", "/parties/ann/totals", {}))
    while not burst.done():
        began = time.monotonic()
        log_in("bob")
        assert time.monotonic() - began < 5
        time.sleep(0.5)
    assert {status for status, _ in burst.result()} == {200, 429}

    replies = send_at_once(spread(people, 32, "POST", "/parties/ann/totals", {}))
    assert all((status, json.loads(body)) == (200, TOTALS) for status, body in replies)


def load_books(clerk):
    for song in SONGS:
        add_song(clerk, song, "ann", "1/3")
        load(clerk, song, [f"{song}-{at}" for at in range(30)])
    add_song(clerk, "green", "bob")
    load(clerk, "green", [f"green-{at}" for at in range(1_000)])
    call(clerk, "PUT", "/songs/spare", {"title": "spare"})


def main(check):
    with ProcessPoolExecutor(1) as pool, fresh_server("256M"):
        clerk = log_in_admin()
        ann, _ = add_owner(clerk, "ann"), add_owner(clerk, "bob")
        people = [ann] + [add_manager(ann, "ann", f"manager-{at}") for at in range(100)]
        load_books(clerk)
        check(pool, clerk, people)


if __name__ == "__main__":
    _, most_files = resource.getrlimit(resource.RLIMIT_NOFILE)
    resource.setrlimit(resource.RLIMIT_NOFILE, (most_files, most_files))
    for check in check_burst, check_long_filters, check_long_pages, check_long_scopes:
        main(check)
    print("passed")
