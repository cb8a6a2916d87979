#!/usr/bin/env python3
"""Runs one rack after another with the same seed, so that their units share a chip ID."""
from bench import *

WARNING = "rack/slot1: chip ID b358faf7 has had a number before; two units may share it\n"


def judge(*slots):
    """Returns the station's exit code, what it printed, and what the rack printed."""
    rack = Rack("rack", slots, seed=7)
    code, output, _ = run(*prepare_station("ledger", "--once", *rack.consoles))
    rack.stop()
    return code, output, rack.output()


def expect_pass(kind, serial, warnings):
    code, output, _ = judge(kind)
    assert code == 0 and f"PASS unit b358faf7 is {serial}\n" in output, output
    assert output.count(WARNING) == warnings, output


expect_pass("healthy", "LE-0001", warnings=0)
expect_pass("healthy", "LE-0002", warnings=1)
report = run("report", "ledger")[1].splitlines()
assert report[0] == "Passed: 1" and report[1].startswith("  b358faf7  rack/slot1  LE-0002"), report
assert report[2:] == ["Chip IDs given more than one number: 1", "  b358faf7  LE-0001, LE-0002"], report

code, output, happened = judge("holds:ZZ-9")
assert code == 1 and "it arrived with a number from elsewhere" in output, output
assert "stored" not in happened, happened

expect_pass("holds:LE-0001", "LE-0001", warnings=0)
expect_pass("healthy", "LE-0003", warnings=1)
