"""Starts and kills the built server. `stet test --scripts` names it in PROGRAM."""
import os
import subprocess

ADMIN_PASSWORD = "a long password"


class Server:
    """Runs for the length of a `with` block. Any `settings` are added to its environment."""

    def __init__(self, admin="admin", **settings):
        self.settings = dict(os.environ, ADMIN_NAME=admin, ADMIN_PASSWORD=ADMIN_PASSWORD, **settings)

    def __enter__(self):
        self.start()
        return self

    def __exit__(self, *_):
        self.kill()

    def start(self):
        self.process = subprocess.Popen([os.environ["PROGRAM"]], env=self.settings, stdout=subprocess.PIPE)
        assert self.process.stdout.readline(), "the server didn't start"

    def kill(self):
        self.process.kill()
        self.process.wait()

    def restart(self):
        """It's killed, so it gets no chance to save anything."""
        self.kill()
        self.start()
