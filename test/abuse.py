#!/usr/bin/env python3
"""Freezes and kills the station while units restart and are swapped, and checks it against what
the rack says really happened."""
import os, re, signal, subprocess, time

PROGRAM = os.environ["PROGRAM"]
started = []


def start(arguments, output):
    started.append(subprocess.Popen([PROGRAM, *arguments], stdout=open(output, "a")))
    return started[-1]


def wait_until(condition):
    deadline = time.monotonic() + 60
    while not condition():
        assert time.monotonic() < deadline, "timed out"
        time.sleep(0.02)


def start_rack(name, slots, *options):
    start(["rack", name, *slots, *options], f"{name}.out")
    wait_until(lambda: "rack is on" in open(f"{name}.out").read())
    return [f"{name}/slot{n + 1}" for n in range(len(slots))]


def start_station(consoles, output, *options):
    return start(["station", "--ledger", "ledger", "--serials", "today", *consoles, *options], output)


def frozen_station_retries():
    consoles = start_rack("quiet", ["healthy"], "--noise", "0")
    station = start_station(consoles, "frozen.out", "--once")

    # The restart that checks the number is slept through, for longer than a hang takes.
    wait_until(lambda: "stored" in open("quiet.out").read() or station.poll() is not None)
    time.sleep(0.3)
    station.send_signal(signal.SIGSTOP)
    time.sleep(7)
    station.send_signal(signal.SIGCONT)
    assert station.wait(60) == 0, open("frozen.out").read()


def killed_station_shares_no_number():
    plan = ",".join(["healthy"] * 6)
    consoles = start_rack("busy", [plan] * 8, "--swap", "2.5s", "--surprise", "8s")
    for seconds in [1.5, 1.7, 0.3, 2.1, 1.0, 2.6, 1.4, 2.4]:
        station = start_station(consoles, "killed.out")
        time.sleep(seconds)
        station.kill()
        assert station.wait() == -signal.SIGKILL

    assert start_station(consoles, "killed.out", "--once").wait(60) in (0, 1)
    stored = set(re.findall(r"unit (\w+) stored (\S+)", open("busy.out").read()))
    stored |= set(re.findall(r"unit (\w+) stored (\S+)", open("quiet.out").read()))
    assert len({serial for _, serial in stored}) == len(stored), stored
    assert len({chip for chip, _ in stored}) == len(stored), stored

    output = open("killed.out").read()
    passed = set(re.findall(r"PASS unit (\w+) is (\S+)", output))
    assert passed and passed <= stored, passed - stored

    # Five surprises in a row are the only way for one of these units to fail.
    for chip, reason in re.findall(r"FAIL unit (\w+) .*: (.*)", output):
        surprises = open("busy.out").read().count(f"unit {chip} restarted")
        assert reason == "restart loop" and surprises >= 5, (chip, reason)


try:
    open("today", "w").writelines(f"LE-{n}\n" for n in range(100))
    subprocess.run([PROGRAM, "init", "ledger"], check=True)
    frozen_station_retries()
    killed_station_shares_no_number()
finally:
    for process in started:
        process.kill()
        process.wait()
