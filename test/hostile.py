#!/usr/bin/env python3
"""Gives the built program, $PROGRAM, neighbors that misbehave. None may hold up a sign."""
import contextlib
import ctypes
import json
import os
import resource
import select
import signal
import socket
import struct
import subprocess
import tempfile
import time
import tty

PROGRAM = os.path.abspath(os.environ["PROGRAM"])
RECORDER = 'echo ready; while read -r n changes; do echo "$changes" >> received; echo "ok $n"; done'


def obey_file_modes():
    """Root may open any file, unless it gives up CAP_DAC_OVERRIDE and CAP_DAC_READ_SEARCH."""
    PR_CAPBSET_DROP = 24
    if os.geteuid() == 0:
        for capability in (1, 2):
            ctypes.CDLL(None).prctl(PR_CAPBSET_DROP, capability, 0, 0, 0)


def socket_pair():
    return tuple(end.detach() for end in socket.socketpair())


def forbidden(ends):
    """Keeps the program from opening the writer's end for itself, as after su."""
    reader, writer = ends
    os.fchmod(writer, 0)
    reopen = ["sh", "-c", "exec 2> /dev/null; echo > /proc/self/fd/1"]
    assert subprocess.call(reopen, stdout=writer, preexec_fn=obey_file_modes) != 0
    return reader, writer


@contextlib.contextmanager
def running(commands, stdin=subprocess.PIPE, stderr=subprocess.DEVNULL):
    """Runs the program in a new folder, with a sign for each command."""
    os.chdir(tempfile.mkdtemp(dir=TOP))
    with open("signs.json", "w") as config:
        json.dump({"signs": [{"name": f"s{n}", "command": c} for n, c in enumerate(commands)]}, config)
    relay = subprocess.Popen(
        [PROGRAM, "run", "signs.json"], stdin=stdin, stderr=stderr,
        preexec_fn=obey_file_modes, start_new_session=True)
    try:
        yield relay
    finally:
        relay.terminate()
        try:
            relay.wait(20)
        finally:
            relay.kill()


def say(relay, text):
    relay.stdin.write(text.encode())
    relay.stdin.flush()


def wait_for(condition):
    deadline = time.monotonic() + 20
    while not condition():
        assert time.monotonic() < deadline, "it never happened"
        time.sleep(0.02)


def received():
    if not os.path.exists("received"):
        return []
    with open("received") as messages:
        return messages.read().splitlines()


def peak_kb(relay):
    with open(f"/proc/{relay.pid}/status") as status:
        return next(int(line.split()[1]) for line in status if line.startswith("VmHWM"))


def an_endless_line_is_not_kept():
    with running([RECORDER]) as relay:
        for _ in range(300):
            say(relay, "x" * 1_000_000)
        say(relay, " closed\na closed\n")
        wait_for(lambda: received() == ["a closed"])
        assert peak_kb(relay) < 50_000, peak_kb(relay)


def status():
    return subprocess.check_output([PROGRAM, "status"], text=True)


def an_unread_log_stops_nothing(reader, writer):
    """Bad lines, a driver that keeps failing and one that never stops talking all fill the log."""
    talker = RECORDER.replace("do ", "do seq 50000 >&2 || exit; ")
    with running([talker, "echo oops >&2; exit 1", "echo ready; yes >&2"], stderr=writer) as relay:
        say(relay, "bad line\n" * 3000 + "a closed\n")
        wait_for(lambda: received() == ["a closed"])
        say(relay, "b closed\n")
        wait_for(lambda: received() == ["a closed", "b closed"])
        assert "(3,000 ignored)" in status()
        assert peak_kb(relay) < 50_000, peak_kb(relay)

        # Once the reader is back, it's told what it missed.
        log, deadline = b"", time.monotonic() + 20
        while b"bytes were dropped" not in log:
            assert time.monotonic() < deadline and select.select([reader], [], [], 20)[0]
            log = log[-100:] + os.read(reader, 1 << 16)
    assert relay.returncode == -signal.SIGTERM and not processes_here()


def an_unread_log_does_not_stop_the_exit(_reader, writer):
    with running([RECORDER], stderr=writer) as relay:
        say(relay, "bad line\n" * 3000 + "a closed\n")
        relay.stdin.close()
        assert relay.wait(20) == 1 and received() == ["a closed"] and not processes_here()


def read_until(reader, ending):
    log = b""
    while not log.rstrip().endswith(ending):
        assert select.select([reader], [], [], 20)[0], log[-200:]
        log += os.read(reader, 1 << 16)
    return log


def a_log_is_read_to_its_last_line(reader, writer):
    with running([f"{RECORDER}; echo goodbye >&2"], stderr=writer) as relay:
        say(relay, "bad line\n" * 3000)
        relay.stdin.close()
        assert len(read_until(reader, b"goodbye").splitlines()) == 3001
        assert relay.wait(20) == 1


def processes_here():
    """The other processes that are working in this folder."""
    found = []
    for pid in filter(str.isdigit, os.listdir("/proc")):
        with contextlib.suppress(OSError):
            if int(pid) != os.getpid() and os.readlink(f"/proc/{pid}/cwd") == os.getcwd():
                found.append(int(pid))
    return found


def a_stalled_terminal_keeps_no_closure_from_a_sign():
    _, writer = forbidden(os.openpty())
    with running([RECORDER], stderr=writer) as relay:
        say(relay, "a open\n")
        wait_for(received)
        start = time.monotonic()
        say(relay, "bad line\n" * 3000 + "b closed\n")
        wait_for(lambda: received() == ["a open", "b closed"])
        assert time.monotonic() - start < 1
        assert "(3,000 ignored)" in status()
        relay.stdin.close()
        assert relay.wait(5) == 1 and not processes_here()


def a_terminals_log_outlasts_its_helper():
    def helpers():
        found = []
        for pid in processes_here():
            with contextlib.suppress(OSError), open(f"/proc/{pid}/comm") as name:
                if name.read() == "cat\n":
                    found.append(pid)
        return found

    reader, writer = os.openpty()
    with running([RECORDER], stderr=writer) as relay:
        wait_for(helpers)
        os.kill(helpers()[0], signal.SIGKILL)
        wait_for(lambda: not helpers())
        say(relay, "bad line\n")
        wait_for(lambda: "1 ignored" in status())
        say(relay, "a closed; b\n")
        assert b"some lines were lost" in read_until(reader, b"taken from it")


def a_drivers_last_words_reach_a_terminal_after_ctrl_c():
    reader, writer = os.openpty()
    with running([f"trap 'echo goodbye >&2; exit' TERM; {RECORDER}"], stderr=writer) as relay:
        say(relay, "a closed\n")
        wait_for(received)
        os.killpg(relay.pid, signal.SIGINT)
        read_until(reader, b"goodbye")
        assert relay.wait(20) == -signal.SIGINT and not processes_here()


def a_full_log_still_names_every_owed_closure():
    """A driver has filled the log's queue, and the names wouldn't even fit in an empty one."""
    lifts = [f"{'lift' * 10}{n:05}" for n in range(30_000)]
    with running(["exec yes >&2"], stderr=subprocess.PIPE) as relay:
        say(relay, "".join(f"{lift} closed\n" for lift in lifts))
        wait_for(lambda: "feed: 30,000 lines" in status())
        relay.terminate()
        assert f"sign s0: unacknowledged closures: {' '.join(lifts)}" in (
            relay.stderr.read().decode().splitlines())


def owed_closures_are_logged_before_a_stubborn_driver_has_stopped():
    stubborn = "trap '' TERM; echo ready; read -r line; echo $line > received; exec sleep 60"
    with running([stubborn], stderr=subprocess.PIPE) as relay:
        say(relay, "a closed\n")
        wait_for(received)
        relay.send_signal(signal.SIGINT)
        start = time.monotonic()
        assert relay.stderr.readline() == b"sign s0: unacknowledged closures: a\n"
        assert time.monotonic() - start < 1.5  # A second Ctrl-C could come at any time.


def a_closed_log_stops_nothing():
    with running([f"echo hello >&2; {RECORDER}"], stderr=subprocess.PIPE) as relay:
        relay.stderr.close()
        say(relay, "bad line\na closed\n")
        relay.stdin.close()
        assert relay.wait(20) == 1 and received() == ["a closed"]


def the_log_goes_on_once_its_file_has_room():
    with tempfile.TemporaryFile(dir=TOP) as log, running([RECORDER], stderr=log) as relay:
        def logged():
            return os.pread(log.fileno(), 1 << 16, 0)

        # A limit on the file's size stands in for a full disk.
        say(relay, "a closed\n")
        wait_for(received)
        unlimited = resource.prlimit(relay.pid, resource.RLIMIT_FSIZE)
        resource.prlimit(relay.pid, resource.RLIMIT_FSIZE, (4, unlimited[1]))
        say(relay, "bad line\n")
        wait_for(lambda: logged() == b"feed" and "1 ignored" in status())

        resource.prlimit(relay.pid, resource.RLIMIT_FSIZE, unlimited)
        say(relay, "bad line\n")
        relay.stdin.close()
        assert relay.wait(20) == 1
        lines = logged().decode().splitlines()
    assert len(lines) == 3 and lines[1].startswith("log: some lines were lost"), lines
    assert lines[2].startswith("feed: line 3 was ignored"), lines


def a_log_that_is_read_loses_nothing():
    with tempfile.TemporaryFile("w+", dir=TOP) as log:
        print("earlier", file=log, flush=True)
        with running([f"{RECORDER}; echo goodbye >&2"], stderr=log) as relay:
            say(relay, "x\n" * 100_000)
            relay.stdin.close()
            assert relay.wait(20) == 1
        log.seek(0)
        lines = log.read().splitlines()
    assert len(lines) == 100_002 and (lines[0], lines[-1]) == ("earlier", "goodbye"), lines[-3:]


def a_feed_that_never_pauses_starves_nobody():
    # Reading a file never has to wait. This one is a hole of 256 GiB after its first line.
    with tempfile.TemporaryFile(dir=TOP) as feed:
        feed.write(b"a closed\n")
        feed.truncate(1 << 38)
        feed.seek(0)
        with running([RECORDER], stdin=feed):
            wait_for(lambda: received() == ["a closed"])
            assert "ended" not in status()


def serial_line():
    """Returns the sender's end and the program's. Closing the first hangs up."""
    sender, feed = os.openpty()
    tty.setraw(feed)
    return sender, feed


def connection():
    """Returns the sender's end and the program's. Closing the first resets the connection."""
    with socket.create_server(("127.0.0.1", 0)) as server:
        sender = socket.create_connection(server.getsockname())
        sender.setsockopt(socket.SOL_SOCKET, socket.SO_LINGER, struct.pack("ii", 1, 0))
        return sender.detach(), server.accept()[0].detach()


def a_feed_that_breaks_off_gives_its_closures(sender, feed, rest):
    with running([RECORDER], stdin=feed, stderr=subprocess.PIPE) as relay:
        os.write(sender, b"ridge open 5\n")
        wait_for(received)
        os.write(sender, rest)
        wait_for(lambda: not select.select([feed], [], [], 0.2)[0])  # A hangup drops what's unread.
        os.close(sender)
        assert relay.wait(20) == 1
        *ignored, last = relay.stderr.read().decode().splitlines()
    assert received() == ["ridge open 5", "ridge closed"], received()
    assert last.startswith("feed: can't be read"), last
    assert ignored == ([] if rest.endswith(b"\n") else [
        "feed: line 2 was ignored: the feed ended in the middle of it. 1 closure was taken from it"])


def status_callers_that_never_read_hold_up_nobody():
    # The report lists every lift for a driver that never gets ready, so it overfills a socket.
    with running(["exec sleep 60"]) as relay, contextlib.ExitStack() as callers:
        say(relay, "; ".join(f"{'lift' * 100}{n} open" for n in range(2000)) + "\n")
        wait_for(lambda: "feed: 1 line" in status())
        stalled = [callers.enter_context(socket.socket(socket.AF_UNIX)) for _ in range(3)]
        for caller in stalled:
            caller.connect("slowsigns.sock")
        report = status()
        assert len(report) > 800_000

        # That answer didn't have to wait until they were cut off.
        for caller in stalled:
            assert caller.makefile("rb").read().endswith(b"\n.\n")


TOP = os.getcwd()
an_endless_line_is_not_kept()
for make_stream in (os.pipe, socket_pair, os.openpty):
    for restrict in (lambda ends: ends, forbidden):
        an_unread_log_stops_nothing(*restrict(make_stream()))
        an_unread_log_does_not_stop_the_exit(*restrict(make_stream()))
        a_log_is_read_to_its_last_line(*restrict(make_stream()))
a_stalled_terminal_keeps_no_closure_from_a_sign()
a_terminals_log_outlasts_its_helper()
a_drivers_last_words_reach_a_terminal_after_ctrl_c()
a_full_log_still_names_every_owed_closure()
owed_closures_are_logged_before_a_stubborn_driver_has_stopped()
a_closed_log_stops_nothing()
the_log_goes_on_once_its_file_has_room()
a_log_that_is_read_loses_nothing()
a_feed_that_never_pauses_starves_nobody()
for make_feed in (serial_line, connection):
    for rest in (b"ridge closed\n", b"ridge closed; meadow op"):
        a_feed_that_breaks_off_gives_its_closures(*make_feed(), rest)
status_callers_that_never_read_hold_up_nobody()
