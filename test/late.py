#!/usr/bin/env python3
"""Starts the station after the units have been swapped, so that each terminal still holds what the
one before printed."""
import os, re, subprocess, time

PROGRAM = os.environ["PROGRAM"]
EARLIER = ["healthy", "deaf:9", "holds:OLD-1"] + [
    f"{flaw}:{stage}" for flaw in ["loops", "hangs"] for stage in ["rom", "memory", "loader"]
]

open("today", "w").writelines(f"LE-{n}\n" for n in range(len(EARLIER)))
subprocess.run([PROGRAM, "init", "ledger"], check=True)
plans = [f"{kind},healthy" for kind in EARLIER]
rack = subprocess.Popen(
    [PROGRAM, "rack", "rack", "--swap", "5s", "--noise", "0", *plans], stdout=subprocess.PIPE, text=True
)
try:
    assert rack.stdout.readline().startswith("The rack is on")
    put_in = [re.match(r"(\w+): unit (\w+) put in", rack.stdout.readline()).groups() for _ in plans * 2]
    time.sleep(2)
    consoles = [f"rack/slot{n + 1}" for n in range(len(plans))]
    station = [PROGRAM, "station", "--ledger", "ledger", "--serials", "today", "--once", *consoles]
    run = subprocess.run(station, stdout=subprocess.PIPE, text=True, timeout=60)
finally:
    rack.terminate()
    rack.communicate()

assert run.returncode == 0, run.stdout
for gone in put_in[: len(plans)]:
    assert gone[1] not in run.stdout, run.stdout
assert sorted(re.findall(r"(\w+): PASS unit (\w+)", run.stdout)) == sorted(put_in[len(plans) :])
