"""Helpers for hostile.py: running the built program, $PROGRAM, watching it, and odd streams for it."""
import contextlib
import ctypes
import json
import os
import select
import socket
import struct
import subprocess
import tempfile
import time
import tty

PROGRAM = os.path.abspath(os.environ["PROGRAM"])
TOP = os.getcwd()

# A driver that writes each message to a file, which received() reads.
RECORDER = 'echo ready; while read -r n changes; do echo "$changes" >> received; echo "ok $n"; done'


def obey_file_modes():
    """Root may open any file, unless it gives up CAP_DAC_OVERRIDE and CAP_DAC_READ_SEARCH."""
    PR_CAPBSET_DROP = 24
    if os.geteuid() == 0:
        for capability in (1, 2):
            ctypes.CDLL(None).prctl(PR_CAPBSET_DROP, capability, 0, 0, 0)


@contextlib.contextmanager
def running(commands, stdin=subprocess.PIPE, stderr=subprocess.DEVNULL):
    """Runs the program in a new folder, with a sign for each command."""
    os.chdir(tempfile.mkdtemp(dir=TOP))
    with open("signs.json", "w") as config:
        json.dump({"signs": [{"name": f"s{n}", "command": c} for n, c in enumerate(commands)]}, config)
    relay = subprocess.Popen(
        [PROGRAM, "run", "signs.json"], stdin=stdin, stderr=stderr,
        preexec_fn=obey_file_modes, start_new_session=True)
    try:
        yield relay
    finally:
        relay.terminate()
        try:
            relay.wait(20)
        finally:
            relay.kill()


def say(relay, text):
    relay.stdin.write(text.encode())
    relay.stdin.flush()


def wait_for(condition):
    deadline = time.monotonic() + 20
    while not condition():
        assert time.monotonic() < deadline, "it never happened"
        time.sleep(0.02)


def received():
    if not os.path.exists("received"):
        return []
    with open("received") as messages:
        return messages.read().splitlines()


def status():
    return subprocess.check_output([PROGRAM, "status"], text=True)


def peak_kb(relay):
    with open(f"/proc/{relay.pid}/status") as status:
        return next(int(line.split()[1]) for line in status if line.startswith("VmHWM"))


def processes_here():
    """The other processes that are working in this folder."""
    found = []
    for pid in filter(str.isdigit, os.listdir("/proc")):
        with contextlib.suppress(OSError):
            if int(pid) != os.getpid() and os.readlink(f"/proc/{pid}/cwd") == os.getcwd():
                found.append(int(pid))
    return found


def read_until(reader, ending):
    log = b""
    while not log.rstrip().endswith(ending):
        assert select.select([reader], [], [], 20)[0], log[-200:]
        log += os.read(reader, 1 << 16)
    return log


def socket_pair():
    return tuple(end.detach() for end in socket.socketpair())


def forbidden(ends):
    """Keeps the program from opening the writer's end for itself, as after su."""
    reader, writer = ends
    os.fchmod(writer, 0)
    reopen = ["sh", "-c", "exec 2> /dev/null; echo > /proc/self/fd/1"]
    assert subprocess.call(reopen, stdout=writer, preexec_fn=obey_file_modes) != 0
    return reader, writer


def serial_line():
    """Returns the sender's end and the program's. Closing the first hangs up."""
    sender, feed = os.openpty()
    tty.setraw(feed)
    return sender, feed


def connection():
    """Returns the sender's end and the program's. Closing the first resets the connection."""
    with socket.create_server(("127.0.0.1", 0)) as server:
        sender = socket.create_connection(server.getsockname())
        sender.setsockopt(socket.SOL_SOCKET, socket.SO_LINGER, struct.pack("ii", 1, 0))
        return sender.detach(), server.accept()[0].detach()
