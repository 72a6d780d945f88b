"""Sends requests to the server. `stet test --scripts` gives its address in URL."""
import json
import os
import time
import urllib.error
import urllib.request
from decimal import Decimal


class Refused(AssertionError):
    def __init__(self, request, status, body):
        super().__init__(f"{request}: {status} {body}")
        self.status, self.body = status, body


def call(token, method, path, body=None, label=None):
    """Returns the reply's JSON. With a `label`, it prints how long that took."""
    headers = {"content-type": "application/json"}
    if token:
        headers["authorization"] = f"Bearer {token}"
    data = None if body is None else json.dumps(body, separators=(",", ":")).encode()
    began = time.monotonic()
    request = urllib.request.Request(os.environ["URL"] + path, data, headers, method=method)
    try:
        with urllib.request.urlopen(request) as response:
            text = response.read()
    except urllib.error.HTTPError as refusal:
        raise Refused(f"{method} {path}", refusal.code, refusal.read()) from None
    if label:
        print(f"{label}: {time.monotonic() - began:.2f} s, {len(text):,} bytes")
    return json.loads(text, parse_float=Decimal) if text else None


def refusal_of(*request):
    """Returns the status and the `error` of a request that has to be refused."""
    try:
        call(*request)
    except Refused as refusal:
        return refusal.status, json.loads(refusal.body)["error"]
    raise AssertionError(f"{request[1]} {request[2]} wasn't refused")


def all_items(token, method, path, body=None):
    """Follows a list through its pages. `path` ends with ? or &."""
    cursor = ""
    while cursor is not None:
        page = call(token, method, f"{path}limit=200&from={cursor}", body)
        yield from page["items"]
        cursor = page["next"]
