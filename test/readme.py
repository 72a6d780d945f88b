#!/usr/bin/env python3
"""Runs the examples in README.md and then API.md in one shell, and checks the replies that they show."""
import json
import os
import pathlib
import re
import shutil
import subprocess

from support.server import Server

TOP = pathlib.Path(__file__).resolve().parent.parent
END_OF_STEP = "end of step"


def matches(shown, reply):
    if isinstance(shown, dict):
        return shown.keys() == reply.keys() and all(matches(shown[name], reply[name]) for name in shown)
    if isinstance(shown, list):
        return len(shown) == len(reply) and all(map(matches, shown, reply))
    return shown in ("…", reply)


def main():
    text = "".join((TOP / name).read_text(encoding="utf-8") for name in ("README.md", "API.md"))
    steps = re.findall(r"```sh\n(.*?)```\n```json\n(.*?)```", text, re.DOTALL)
    assert steps and len(steps) == text.count("```sh")

    script = "".join(f"{commands}echo {END_OF_STEP}\n" for commands, _ in steps)
    script = script.replace("127.0.0.1:8080", os.environ["URL"])
    with Server():
        printed = subprocess.run(["bash", "-ec", script], check=True, stdout=subprocess.PIPE, text=True)

    for (_, shown), output in zip(steps, printed.stdout.split(END_OF_STEP)):
        reply = output.strip().splitlines()[-1]
        assert '"error"' not in output and matches(json.loads(shown), json.loads(reply)), output


if __name__ == "__main__":
    if shutil.which("curl"):
        main()
    else:
        pathlib.Path(os.environ["SKIP_FILE"]).write_text("the examples need curl")
