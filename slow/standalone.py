"""Gives a slow script what `stet test --scripts` gives those in test/: their shared code, a port and
an empty folder."""
import contextlib
import os
import sys
import tempfile

sys.path.insert(0, os.path.join(os.path.dirname(os.path.abspath(__file__)), "..", "test"))
from support.server import Server

os.environ["URL"] = f"http://127.0.0.1:{os.environ.setdefault('PORT', '8080')}"


@contextlib.contextmanager
def fresh_server(memory):
    with tempfile.TemporaryDirectory() as folder, Server(DATA=folder, STET_MEMORY=memory) as server:
        yield server
