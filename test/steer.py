#!/usr/bin/env python3
"""Reaches running stations with the operator's commands."""
import os, signal, time
from bench import *


def status_shows_each_console():
    consoles = Rack("rack", ["healthy", "fails:fan", "hangs:memory", "deaf:1000"]).consoles
    station = start_station("mixed", *consoles, silent_console("spare"))
    states = done(
        "rack/slot1: PASS unit b358faf7 is LE-0001",
        "rack/slot2: FAIL unit b9bed8e8 at the self-test: the fan test failed",
        "rack/slot3: silent, was FAIL unit b1c76afe at the memory check: went silent",
        "rack/slot4: working on unit def5b853",
        "spare: empty",
        "Numbers left: 99",
    )
    wait_until(lambda: run("status", "mixed") == states)
    ledger = open("mixed/ledger.log").read()
    expect(run("retest", "mixed", "rack/slot4")[0], 2)
    expect(run("pause", "mixed", "rack/slot9"), refused("rack/slot9 isn't one of the station's consoles"))
    expect(run("status", "mixed"), states)
    expect(open("mixed/ledger.log").read(), ledger)
    expect(os.stat("mixed/station.sock").st_mode & 0o777, 0o600)

    expect(run("retest", "mixed", "rack/slot1"), done("rack/slot1: retesting"))
    assert "rack/slot1: retesting" in open("mixed.out").read()
    wait_until(lambda: open("mixed.out").read().count("PASS unit b358faf7 is LE-0001") == 2)
    station.terminate()
    expect(station.wait(60), 1)
    expect(os.listdir("mixed"), ["ledger.log"])


def a_top_up_frees_the_held_units():
    station = start_station("short", *Rack("three", ["healthy"] * 3).consoles, numbers=1)
    wait_until(lambda: run("status", "short")[1].count("HOLD") == 2)
    write_list("more", [1, 2, 2, 3])
    expect(run("top-up", "short", "more"), done("Added: 2", "Numbers left: 2"))
    wait_until(lambda: run("status", "short")[1].count("PASS") == 3)
    station.terminate()
    expect(station.wait(60), 0)


def expect_no_station(ledger):
    for command, *operands in [["status"], ["pause", "spare"], ["retest", "spare"], ["top-up", "today"]]:
        expect(run(command, ledger, *operands), refused(f"no station is using {ledger}"))


def a_station_is_frozen_and_killed():
    expect_no_station("killed")
    [console] = Rack("deaf", ["deaf:1"]).consoles
    station = start_station("killed", console)
    expect(run("pause", "killed", console), done(f"{console}: paused"))
    station.send_signal(signal.SIGSTOP)
    began = time.monotonic()
    expect(
        run("status", "killed"),
        refused("the station didn't answer; the request may still be carried out"),
    )
    assert 5 <= time.monotonic() - began < 9
    station.kill()
    station.wait()
    expect_no_station("killed")
    start_station("killed", console)
    wait_until(lambda: "PASS" in run("status", "killed")[1])


def pausing_the_last_console_ends_a_station_with_once():
    station = start_station("once", "--once", *Rack("one", ["healthy"]).consoles, silent_console("unused"))
    wait_until(lambda: "PASS" in run("status", "once")[1])
    expect(run("pause", "once", "unused"), done("unused: paused"))
    expect(station.wait(60), 1)
    output = open("once.out").read()
    assert "unused: paused\n\nPassed: 1\n" in output and output.endswith("Unfinished: unused\n"), output


def each_station_answers_for_its_own_ledger():
    ledgers = {"left": "l" * 200, "right": os.path.abspath("r" * 200)}
    for console, ledger in ledgers.items():
        start_station(ledger, silent_console(console))

    # A station that's turned away leaves the first one's socket alone.
    expect(run("station", "--ledger", ledgers["left"], "--serials", "today", "right")[0], 2)
    for console, ledger in ledgers.items():
        for path in [os.path.relpath(ledger), os.path.abspath(ledger)]:
            expect(run("status", path), done(f"{console}: empty", "Numbers left: 100"))


def a_station_with_no_socket_still_tests_its_units():
    run("init", "blocked")
    os.makedirs("blocked/station.sock/in-the-way")
    consoles = Rack("alone", ["healthy"]).consoles
    code, _, errors = run("station", "--ledger", "blocked", "--serials", "today", "--once", *consoles)
    assert code == 0 and "can't be reached from another terminal" in errors, errors


status_shows_each_console()
a_top_up_frees_the_held_units()
a_station_is_frozen_and_killed()
pausing_the_last_console_ends_a_station_with_once()
each_station_answers_for_its_own_ledger()
a_station_with_no_socket_still_tests_its_units()
