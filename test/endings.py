#!/usr/bin/env python3
"""Ends a station by closing its consoles, by SIGHUP, and by losing its output."""
import os, signal, subprocess
from bench import *


def has_passed(ledger):
    return run("report", ledger)[1].startswith("Passed: 1\n")


def a_station_ends_when_its_consoles_have_closed():
    rack, stuck = Rack("closed-rack", ["healthy"]), Console("two")
    station = start_station("closed", *rack.consoles, "two")
    wait_until(lambda: has_passed("closed"))
    stuck.boot_to_memory()
    wait_until(lambda: "two: working" in run("status", "closed")[1])
    rack.stop()
    os.close(stuck.line)
    expect(station.wait(60), 1)
    output = open("closed.out").read()
    expect(output.count("the console has closed"), 2)
    assert "Passed: 1\n" in output and output.endswith("Unfinished: two\n"), output


def sighup_ends_a_station_with_its_summary():
    station = start_station("hung-up", *Rack("hung-up-rack", ["healthy"]).consoles)
    wait_until(lambda: has_passed("hung-up"))
    station.send_signal(signal.SIGHUP)
    expect(station.wait(60), 0)
    assert "Passed: 1\n" in open("hung-up.out").read()
    expect(os.listdir("hung-up"), ["ledger.log"])


def judge_one_unit(ledger, output):
    """Returns the exit code of a station that prints to this file."""
    command = [PROGRAM, *prepare_station(ledger, "--once")]
    rack = Rack(f"{ledger}-rack", ["healthy"])
    return subprocess.run([*command, *rack.consoles], stdout=output, timeout=60).returncode


def a_full_device_loses_only_the_output():
    expect(judge_one_unit("full", open("/dev/full", "w")), 101)
    assert has_passed("full")


def a_closed_pipe_stops_the_station_at_its_next_line():
    reader, writer = os.pipe()
    os.close(reader)
    expect(judge_one_unit("unread", writer), 1)
    expect(run("report", "unread"), done("No unit has a verdict."))

    head = subprocess.Popen(["head", "-2"], stdin=subprocess.PIPE, stdout=subprocess.DEVNULL)
    expect(judge_one_unit("head", head.stdin), -signal.SIGPIPE)  # A shell shows that as 141.
    assert has_passed("head")


a_station_ends_when_its_consoles_have_closed()
sighup_ends_a_station_with_its_summary()
a_full_device_loses_only_the_output()
a_closed_pipe_stops_the_station_at_its_next_line()
