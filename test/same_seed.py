#!/usr/bin/env python3
"""Runs one rack after another with the same seed, so that their units share a chip ID."""
import os, subprocess

PROGRAM = os.environ["PROGRAM"]
WARNING = "rack/slot1: chip ID b358faf7 has had a number before; two units may share it\n"


def run(*arguments):
    return subprocess.run([PROGRAM, *arguments], stdout=subprocess.PIPE, text=True, timeout=60)


def judge(*slots):
    """Returns the station's exit code, what it printed, and what the rack printed."""
    rack = subprocess.Popen(
        [PROGRAM, "rack", "rack", "--seed", "7", "--noise", "0", *slots], stdout=subprocess.PIPE, text=True
    )
    try:
        assert rack.stdout.readline().startswith("The rack is on")
        consoles = [f"rack/slot{n + 1}" for n in range(len(slots))]
        station = run("station", "--ledger", "ledger", "--serials", "today", "--once", *consoles)
    finally:
        rack.terminate()
        happened = rack.communicate()[0]

    return station.returncode, station.stdout, happened


def expect_pass(kind, serial, warnings):
    code, output, _ = judge(kind)
    assert code == 0 and f"PASS unit b358faf7 is {serial}\n" in output, output
    assert output.count(WARNING) == warnings, output


open("today", "w").writelines(f"LE-{n:04}\n" for n in range(1, 101))
assert run("init", "ledger").returncode == 0
expect_pass("healthy", "LE-0001", warnings=0)
expect_pass("healthy", "LE-0002", warnings=1)
report = run("report", "ledger").stdout.splitlines()
assert report[0] == "Passed: 1" and report[1].startswith("  b358faf7  rack/slot1  LE-0002"), report
assert report[2:] == ["Chip IDs given more than one number: 1", "  b358faf7  LE-0001, LE-0002"], report

code, output, happened = judge("holds:ZZ-9")
assert code == 1 and "it arrived with a number from elsewhere" in output, output
assert "stored" not in happened, happened

expect_pass("holds:LE-0001", "LE-0001", warnings=0)
expect_pass("healthy", "LE-0003", warnings=1)
