#!/usr/bin/env python3
"""Starts the station after the units have been swapped, so that each terminal still holds what the
one before printed."""
import re, time
from bench import *

EARLIER = ["healthy", "deaf:9", "holds:OLD-1"] + [
    f"{flaw}:{stage}" for flaw in ["loops", "hangs"] for stage in ["rom", "memory", "loader"]
]

rack = Rack("rack", [f"{kind},healthy" for kind in EARLIER], seed=None, swap="5s")
wait_until(lambda: rack.output().count("put in") == 2 * len(EARLIER))
time.sleep(2)
code, output, errors = run(*prepare_station("ledger", "--once", *rack.consoles, numbers=len(EARLIER)))
assert code == 0, output + errors

put_in = re.findall(r"(\w+): unit (\w+) put in", rack.output())
for _, gone in put_in[: len(EARLIER)]:
    assert gone not in output, output
expect(sorted(re.findall(r"(\w+): PASS unit (\w+)", output)), sorted(put_in[len(EARLIER) :]))
