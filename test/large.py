#!/usr/bin/env python3
"""Runs 128 consoles against a ledger of 100,000 units, with a list that repeats all their numbers."""
import json, os, re, subprocess, time, zlib

PROGRAM = os.environ["PROGRAM"]
SLOTS, EARLIER = 128, 100_000


def line(fact):
    body = json.dumps({"at": "2027-01-06T09:00:00Z", "console": "slot1", "fact": fact})
    return f"{body} {zlib.crc32(body.encode()):08x}\n"


subprocess.run([PROGRAM, "init", "ledger"], check=True)
with open("ledger/ledger.log", "a") as ledger:
    for n in range(EARLIER):
        chip, serial = f"{n:08x}", f"LE-{n}"
        outcome = {"chip": chip, "verdict": {"passed": serial}, "missed_countdowns": 0}
        ledger.write(line({"given": [chip, serial]}) + line({"finished": outcome}))

with open("today", "w") as today:
    today.writelines(f"LE-{n}\n" for n in range(EARLIER + SLOTS))

rack = subprocess.Popen(
    [PROGRAM, "rack", "rack", "--seed", "1", *["healthy"] * SLOTS], stdout=subprocess.PIPE
)
try:
    assert rack.stdout.readline().startswith(b"The rack is on")
    consoles = [f"rack/slot{n + 1}" for n in range(SLOTS)]
    station = [PROGRAM, "station", "--ledger", "ledger", "--serials", "today", "--once", *consoles]
    began = time.monotonic()
    output = subprocess.run(station, stdout=subprocess.PIPE, text=True, timeout=120, check=True).stdout
    print(f"{time.monotonic() - began:.1f} s, with {output.count('so far')} missed countdowns")
finally:
    rack.terminate()
    rack.communicate()

given = sorted(int(n) for n in re.findall(r"PASS unit \w+ is LE-(\d+)", output))
assert given == list(range(EARLIER, EARLIER + SLOTS)), given
report = subprocess.run([PROGRAM, "report", "ledger"], stdout=subprocess.PIPE, text=True, check=True)
assert report.stdout.startswith(f"Passed: {EARLIER + SLOTS}\n") and "Numbers" not in report.stdout
