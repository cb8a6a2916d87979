#!/usr/bin/env python3
"""Freezes and kills the station while units restart and are swapped, and checks it against what
the rack says really happened."""
import re, signal, time
from bench import *


def frozen_station_retries():
    rack = Rack("quiet", ["healthy"], seed=None)
    station = start(prepare_station("ledger", "--once", *rack.consoles), "frozen.out")

    # The restart that checks the number is slept through, for longer than a hang takes.
    wait_until(lambda: "stored" in rack.output() or station.poll() is not None)
    time.sleep(0.3)
    station.send_signal(signal.SIGSTOP)
    time.sleep(7)
    station.send_signal(signal.SIGCONT)
    assert station.wait(60) == 0, open("frozen.out").read()


def killed_station_shares_no_number():
    plan = ",".join(["healthy"] * 6)
    rack = Rack("busy", [plan] * 8, seed=None, noise=None, swap="2.5s", surprise="8s")
    command, output = prepare_station("ledger", *rack.consoles), ""
    for seconds in [1.5, 1.7, 0.3, 2.1, 1.0, 2.6, 1.4, 2.4]:
        station = start(command, "killed.out")
        time.sleep(seconds)
        station.kill()
        assert station.wait() == -signal.SIGKILL
        output += open("killed.out").read()

    code, last_output, errors = run(*command, "--once")
    assert code in (0, 1), errors
    output += last_output
    stored = set(re.findall(r"unit (\w+) stored (\S+)", rack.output()))
    stored |= set(re.findall(r"unit (\w+) stored (\S+)", open("quiet.out").read()))
    assert len({serial for _, serial in stored}) == len(stored), stored
    assert len({chip for chip, _ in stored}) == len(stored), stored

    passed = set(re.findall(r"PASS unit (\w+) is (\S+)", output))
    assert passed and passed <= stored, passed - stored

    # Five surprises in a row are the only way for one of these units to fail.
    for chip, reason in re.findall(r"FAIL unit (\w+) .*: (.*)", output):
        surprises = rack.output().count(f"unit {chip} restarted")
        assert reason == "restart loop" and surprises >= 5, (chip, reason)


frozen_station_retries()
killed_station_shares_no_number()
