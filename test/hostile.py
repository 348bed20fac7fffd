#!/usr/bin/env python3
"""Gives the built program, $PROGRAM, neighbors that misbehave: feeds, readers of its log, drivers
and status callers. None may hold up a sign. A feed that breaks off still gives its closures, and
the closures that are owed at a stop still reach the log.
"""
import contextlib
import os
import resource
import select
import signal
import socket
import subprocess
import tempfile
import time

from harness import (
    RECORDER, TOP, connection, forbidden, peak_kb, processes_here, read_until, received, running,
    say, serial_line, socket_pair, status, wait_for)


# The feed

def an_endless_line_is_not_kept():
    with running([RECORDER]) as relay:
        for _ in range(300):
            say(relay, "x" * 1_000_000)
        say(relay, " closed\na closed\n")
        wait_for(lambda: received() == ["a closed"])
        assert peak_kb(relay) < 50_000, peak_kb(relay)


def a_feed_that_never_pauses_starves_nobody():
    # Reading a file never has to wait. This one is a hole of 256 GiB after its first line.
    with tempfile.TemporaryFile(dir=TOP) as feed:
        feed.write(b"a closed\n")
        feed.truncate(1 << 38)
        feed.seek(0)
        with running([RECORDER], stdin=feed):
            wait_for(lambda: received() == ["a closed"])
            assert "ended" not in status()


def a_feed_that_breaks_off_gives_its_closures(sender, feed, rest):
    with running([RECORDER], stdin=feed, stderr=subprocess.PIPE) as relay:
        os.write(sender, b"ridge open 5\n")
        wait_for(received)
        os.write(sender, rest)
        wait_for(lambda: not select.select([feed], [], [], 0.2)[0])  # A hangup drops what's unread.
        os.close(sender)
        assert relay.wait(20) == 1
        *ignored, last = relay.stderr.read().decode().splitlines()
    assert received() == ["ridge open 5", "ridge closed"], received()
    assert last.startswith("feed: can't be read"), last
    assert ignored == ([] if rest.endswith(b"\n") else [
        "feed: line 2 was ignored: the feed ended in the middle of it. 1 closure was taken from it"])


# The log

def an_unread_log_stops_nothing(reader, writer):
    """Bad lines, a driver that keeps failing and one that never stops talking all fill the log."""
    talker = RECORDER.replace("do ", "do seq 50000 >&2 || exit; ")
    with running([talker, "echo oops >&2; exit 1", "echo ready; yes >&2"], stderr=writer) as relay:
        say(relay, "bad line\n" * 3000 + "a closed\n")
        wait_for(lambda: received() == ["a closed"])
        say(relay, "b closed\n")
        wait_for(lambda: received() == ["a closed", "b closed"])
        assert "(3,000 ignored)" in status()
        assert peak_kb(relay) < 50_000, peak_kb(relay)

        # Once the reader is back, it's told what it missed.
        log, deadline = b"", time.monotonic() + 20
        while b"bytes were dropped" not in log:
            assert time.monotonic() < deadline and select.select([reader], [], [], 20)[0]
            log = log[-100:] + os.read(reader, 1 << 16)
    assert relay.returncode == -signal.SIGTERM and not processes_here()


def an_unread_log_does_not_stop_the_exit(_reader, writer):
    with running([RECORDER], stderr=writer) as relay:
        say(relay, "bad line\n" * 3000 + "a closed\n")
        relay.stdin.close()
        assert relay.wait(20) == 1 and received() == ["a closed"] and not processes_here()


def a_log_is_read_to_its_last_line(reader, writer):
    with running([f"{RECORDER}; echo goodbye >&2"], stderr=writer) as relay:
        say(relay, "bad line\n" * 3000)
        relay.stdin.close()
        assert len(read_until(reader, b"goodbye").splitlines()) == 3001
        assert relay.wait(20) == 1


def a_log_that_is_read_loses_nothing():
    with tempfile.TemporaryFile("w+", dir=TOP) as log:
        print("earlier", file=log, flush=True)
        with running([f"{RECORDER}; echo goodbye >&2"], stderr=log) as relay:
            say(relay, "x\n" * 100_000)
            relay.stdin.close()
            assert relay.wait(20) == 1
        log.seek(0)
        lines = log.read().splitlines()
    assert len(lines) == 100_002 and (lines[0], lines[-1]) == ("earlier", "goodbye"), lines[-3:]


def a_closed_log_stops_nothing():
    with running([f"echo hello >&2; {RECORDER}"], stderr=subprocess.PIPE) as relay:
        relay.stderr.close()
        say(relay, "bad line\na closed\n")
        relay.stdin.close()
        assert relay.wait(20) == 1 and received() == ["a closed"]


def the_log_goes_on_once_its_file_has_room():
    with tempfile.TemporaryFile(dir=TOP) as log, running([RECORDER], stderr=log) as relay:
        def logged():
            return os.pread(log.fileno(), 1 << 16, 0)

        # A limit on the file's size stands in for a full disk.
        say(relay, "a closed\n")
        wait_for(received)
        unlimited = resource.prlimit(relay.pid, resource.RLIMIT_FSIZE)
        resource.prlimit(relay.pid, resource.RLIMIT_FSIZE, (4, unlimited[1]))
        say(relay, "bad line\n")
        wait_for(lambda: logged() == b"feed" and "1 ignored" in status())

        resource.prlimit(relay.pid, resource.RLIMIT_FSIZE, unlimited)
        say(relay, "bad line\n")
        relay.stdin.close()
        assert relay.wait(20) == 1
        lines = logged().decode().splitlines()
    assert len(lines) == 3 and lines[1].startswith("log: some lines were lost"), lines
    assert lines[2].startswith("feed: line 3 was ignored"), lines


def a_stalled_terminal_keeps_no_closure_from_a_sign():
    _, writer = forbidden(os.openpty())
    with running([RECORDER], stderr=writer) as relay:
        say(relay, "a open\n")
        wait_for(received)
        start = time.monotonic()
        say(relay, "bad line\n" * 3000 + "b closed\n")
        wait_for(lambda: received() == ["a open", "b closed"])
        assert time.monotonic() - start < 1
        assert "(3,000 ignored)" in status()
        relay.stdin.close()
        assert relay.wait(5) == 1 and not processes_here()


def a_terminals_log_outlasts_its_helper():
    def helpers():
        found = []
        for pid in processes_here():
            with contextlib.suppress(OSError), open(f"/proc/{pid}/comm") as name:
                if name.read() == "cat\n":
                    found.append(pid)
        return found

    reader, writer = os.openpty()
    with running([RECORDER], stderr=writer) as relay:
        wait_for(helpers)
        os.kill(helpers()[0], signal.SIGKILL)
        wait_for(lambda: not helpers())
        say(relay, "bad line\n")
        wait_for(lambda: "1 ignored" in status())
        say(relay, "a closed; b\n")
        assert b"some lines were lost" in read_until(reader, b"taken from it")


# What's logged at a stop

def a_drivers_last_words_reach_a_terminal_after_ctrl_c():
    reader, writer = os.openpty()
    with running([f"trap 'echo goodbye >&2; exit' TERM; {RECORDER}"], stderr=writer) as relay:
        say(relay, "a closed\n")
        wait_for(received)
        os.killpg(relay.pid, signal.SIGINT)
        read_until(reader, b"goodbye")
        assert relay.wait(20) == -signal.SIGINT and not processes_here()


def a_full_log_still_names_every_owed_closure():
    """A driver has filled the log's queue, and the names wouldn't even fit in an empty one."""
    lifts = [f"{'lift' * 10}{n:05}" for n in range(30_000)]
    with running(["exec yes >&2"], stderr=subprocess.PIPE) as relay:
        say(relay, "".join(f"{lift} closed\n" for lift in lifts))
        wait_for(lambda: "feed: 30,000 lines" in status())
        relay.terminate()
        assert f"sign s0: unacknowledged closures: {' '.join(lifts)}" in (
            relay.stderr.read().decode().splitlines())


def owed_closures_are_logged_before_a_stubborn_driver_has_stopped():
    stubborn = "trap '' TERM; echo ready; read -r line; echo $line > received; exec sleep 60"
    with running([stubborn], stderr=subprocess.PIPE) as relay:
        say(relay, "a closed\n")
        wait_for(received)
        relay.send_signal(signal.SIGINT)
        start = time.monotonic()
        assert relay.stderr.readline() == b"sign s0: unacknowledged closures: a\n"
        assert time.monotonic() - start < 1.5  # A second Ctrl-C could come at any time.


# The status

def status_callers_that_never_read_hold_up_nobody():
    # The report lists every lift for a driver that never gets ready, so it overfills a socket.
    with running(["exec sleep 60"]) as relay, contextlib.ExitStack() as callers:
        say(relay, "; ".join(f"{'lift' * 100}{n} open" for n in range(2000)) + "\n")
        wait_for(lambda: "feed: 1 line" in status())
        stalled = [callers.enter_context(socket.socket(socket.AF_UNIX)) for _ in range(3)]
        for caller in stalled:
            caller.connect("slowsigns.sock")
        report = status()
        assert len(report) > 800_000

        # That answer didn't have to wait until they were cut off.
        for caller in stalled:
            assert caller.makefile("rb").read().endswith(b"\n.\n")


an_endless_line_is_not_kept()
a_feed_that_never_pauses_starves_nobody()
for make_feed in (serial_line, connection):
    for rest in (b"ridge closed\n", b"ridge closed; meadow op"):
        a_feed_that_breaks_off_gives_its_closures(*make_feed(), rest)

for make_stream in (os.pipe, socket_pair, os.openpty):
    for restrict in (lambda ends: ends, forbidden):
        an_unread_log_stops_nothing(*restrict(make_stream()))
        an_unread_log_does_not_stop_the_exit(*restrict(make_stream()))
        a_log_is_read_to_its_last_line(*restrict(make_stream()))
a_log_that_is_read_loses_nothing()
a_closed_log_stops_nothing()
the_log_goes_on_once_its_file_has_room()
a_stalled_terminal_keeps_no_closure_from_a_sign()
a_terminals_log_outlasts_its_helper()

a_drivers_last_words_reach_a_terminal_after_ctrl_c()
a_full_log_still_names_every_owed_closure()
owed_closures_are_logged_before_a_stubborn_driver_has_stopped()

status_callers_that_never_read_hold_up_nobody()
