#!/usr/bin/env python3
"""Gives the built program, $PROGRAM, neighbors that misbehave. None may hold up a sign."""
import contextlib
import json
import os
import subprocess
import tempfile
import time

PROGRAM = os.path.abspath(os.environ["PROGRAM"])
RECORDER = 'echo ready; while read -r n changes; do echo "$changes" >> received; echo "ok $n"; done'


@contextlib.contextmanager
def running(commands, stdin=subprocess.PIPE, stderr=subprocess.DEVNULL):
    """Runs the program in a new folder, with a sign for each command."""
    os.chdir(tempfile.mkdtemp(dir=TOP))
    with open("signs.json", "w") as config:
        json.dump({"signs": [{"name": f"s{n}", "command": c} for n, c in enumerate(commands)]}, config)
    relay = subprocess.Popen([PROGRAM, "run", "signs.json"], stdin=stdin, stderr=stderr)
    try:
        yield relay
    finally:
        relay.terminate()
        try:
            relay.wait(20)
        finally:
            relay.kill()


def say(relay, text):
    relay.stdin.write(text.encode())
    relay.stdin.flush()


def wait_for(condition):
    deadline = time.monotonic() + 20
    while not condition():
        assert time.monotonic() < deadline, "it never happened"
        time.sleep(0.02)


def received():
    if not os.path.exists("received"):
        return []
    with open("received") as messages:
        return messages.read().splitlines()


def peak_kb(relay):
    with open(f"/proc/{relay.pid}/status") as status:
        return next(int(line.split()[1]) for line in status if line.startswith("VmHWM"))


def an_endless_line_is_not_kept():
    with running([RECORDER]) as relay:
        for _ in range(300):
            say(relay, "x" * 1_000_000)
        say(relay, " closed\na closed\n")
        wait_for(lambda: received() == ["a closed"])
        assert peak_kb(relay) < 50_000, peak_kb(relay)


TOP = os.getcwd()
an_endless_line_is_not_kept()
