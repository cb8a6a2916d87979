#!/usr/bin/env python3
"""Runs 128 consoles against a ledger of 100,000 units, with a list that repeats all their numbers."""
import json, re, time, zlib
from bench import *

SLOTS, EARLIER = 128, 100_000


def line(fact):
    body = json.dumps({"at": "2027-01-06T09:00:00Z", "console": "slot1", "fact": fact})
    return f"{body} {zlib.crc32(body.encode()):08x}\n"


expect(run("init", "ledger"), done())
with open("ledger/ledger.log", "a") as ledger:
    for n in range(1, EARLIER + 1):
        chip, serial = f"{n:08x}", f"LE-{n:04}"
        outcome = {"chip": chip, "verdict": {"passed": serial}, "missed_countdowns": 0}
        ledger.write(line({"given": [chip, serial]}) + line({"finished": outcome}))

command = prepare_station("ledger", "--once", numbers=EARLIER + SLOTS)
rack = Rack("rack", ["healthy"] * SLOTS, seed=1, noise=None)
began = time.monotonic()
code, output, errors = run(*command, *rack.consoles, timeout=120)
assert code == 0, output + errors
print(f"{time.monotonic() - began:.1f} s, with {output.count('so far')} missed countdowns")

given = sorted(int(n) for n in re.findall(r"PASS unit \w+ is LE-(\d+)", output))
expect(given, list(range(EARLIER + 1, EARLIER + SLOTS + 1)))
code, report, _ = run("report", "ledger")
assert code == 0 and report.startswith(f"Passed: {EARLIER + SLOTS}\n") and "Numbers" not in report
