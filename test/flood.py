#!/usr/bin/env python3
"""Floods the built program, $PROGRAM, while 26 signs run at different speeds."""
import json
import os
import random
import subprocess
import time

PROGRAM = os.environ["PROGRAM"]
LIFTS = [f"lift{n}" for n in range(100)]
DELAYS = [0] * 4 + [0.01] * 15 + [0.1]
SETTINGS = [
    {"lifts": LIFTS[:6]},
    {"fill_to": 30},
    {"lifts": ["lower", "upper"] + LIFTS[:20], "fill_to": 3},
    {"lifts": LIFTS[90:] + ["misspelled"], "fill_to": 1000},
    {"repaint_seconds": 0.05},
    {"lifts": ["lower", "upper"] + LIFTS[:20], "fill_to": 3, "repaint_seconds": 0.000001},
]
LINES = 500_000

with open("driver", "w") as driver:
    driver.write("""
        echo ready
        while read -r number changes; do
          [ "$2" = 0 ] || sleep "$2"
          echo "$changes" >> "$1.received"
          echo "ok $number"
        done""")
with open("signs.json", "w") as config:
    signs = [{"name": f"s{n}", "command": f"sh driver s{n} {delay}"} for n, delay in enumerate(DELAYS)]
    for n, settings in enumerate(SETTINGS):
        signs.append({"name": f"t{n}", "command": f"sh driver t{n} 0.01", **settings})
    json.dump({"signs": signs}, config)

# A waiting time is its line's number, so a sign that goes back in time shows a smaller one. The two
# sections of the gondola always change together.
rng = random.Random(1)
truth, closed, lines = {}, set(), []
for number in range(LINES):
    lifts = ["lower", "upper"] if number % 50 == 0 else [rng.choice(LIFTS)]
    state = "closed" if rng.random() < 0.0002 else f"open {number}"
    lines.append("; ".join(f"{lift} {state}" for lift in lifts) + "\n")
    truth.update((lift, state) for lift in lifts)
    closed.update(lift for lift in lifts if state == "closed")

relay = subprocess.Popen([PROGRAM, "run", "signs.json"], stdin=subprocess.PIPE, text=True)
try:
    start = time.monotonic()
    relay.stdin.writelines(lines)
    relay.stdin.flush()
    print(f"{LINES / (time.monotonic() - start):,.0f} lines a second")

    # The signs weren't starved by the feed, and the feed wasn't kept in memory.
    assert os.path.exists("s0.received")
    assert "s19" in subprocess.check_output([PROGRAM, "status"], text=True)
    with open(f"/proc/{relay.pid}/status") as status:
        peak_kb = next(int(line.split()[1]) for line in status if line.startswith("VmHWM"))
    print(f"{peak_kb:,} KB at most")
    assert peak_kb < 50_000

    relay.stdin.close()
    assert relay.wait(60) == 0
finally:
    relay.kill()

for sign in signs:
    shown, newest, told_closed = {}, {}, set()
    with open(f"{sign['name']}.received") as received:
        for count, message in enumerate(received):
            changes = message.strip().split("; ")
            is_whole = {change.split()[0] for change in changes} >= shown.keys()
            is_repaint = "repaint_seconds" in sign and is_whole
            for change in changes:
                lift, state = change.split(" ", 1)
                shown[lift] = state
                if state == "closed":
                    told_closed.add(lift)
                else:
                    minutes, before = int(state.split()[1]), newest.get(lift, -1)
                    assert minutes > before or (is_repaint and minutes == before), message
                    newest[lift] = minutes
            assert shown.get("lower") == shown.get("upper"), message
    own = truth.keys() & sign.get("lifts", truth)
    assert shown == {lift: truth[lift] for lift in own} and told_closed == closed & own, sign
