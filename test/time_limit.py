#!/usr/bin/env python3
"""Runs stations that have a time limit, by the real clock."""
import signal, time
from bench import *


def a_generous_limit_changes_no_verdict():
    consoles = Rack("rack", ["healthy", "fails:fan", "hangs:memory", "loops:loader"]).consoles
    expect(start_station("mixed", "--once", "--time-limit", "60s", *consoles).wait(60), 1)
    summary = [
        "Passed: 1",
        "  b358faf7  rack/slot1  LE-0001",
        "Failed at the memory check: 1",
        "  b1c76afe  rack/slot3  went silent",
        "Failed at the firmware loader: 1",
        "  def5b853  rack/slot4  restart loop",
        "Failed at the self-test: 1",
        "  b9bed8e8  rack/slot2  the fan test failed",
    ]
    expect(open("mixed.out").read().split("\n\n")[1].splitlines(), summary)


def a_full_rack_of_stuck_units_fails_on_time():
    consoles = [Console("nameless", "unknown")] + [Console(f"slot{n}", f"{n:08x}") for n in range(127)]
    station = start_station("stuck", "--once", "--time-limit", "8s", *[each.name for each in consoles])
    began, dots, failed_at = time.monotonic(), 0, {}
    for console in consoles:
        console.boot_to_memory()
    while len(failed_at) < len(consoles) and dots < 20:
        time.sleep(0.02)
        if time.monotonic() - began > dots + 1:
            dots += 1
            for console in consoles:
                console.print(".")
        for line in open("stuck.out"):
            if "FAIL" in line and line.endswith("\n"):
                failed_at.setdefault(line, time.monotonic() - began)

    expect(
        set(failed_at),
        {f"{each.name}: FAIL unit {each.chip} at the memory check: too slow\n" for each in consoles},
    )

    # The others wait their turn to be synced, which takes as long as this machine's disk does.
    first, last = min(failed_at.values()), max(failed_at.values())
    print(f"they failed from {first:.2f} s to {last:.2f} s")
    assert 8 <= first < 9
    expect(station.wait(60), 1)
    report = run("report", "stuck")[1]
    assert report.startswith("Failed at the memory check: 128\n") and report.count("  too slow\n") == 128


def a_frozen_station_costs_a_unit_no_time():
    console = Console("one")
    station = start_station("frozen", "--once", "--time-limit", "8s", "one")
    console.boot_to_menu("menu")
    for which in ["interlock", "fan", "motors", "laser"]:
        console.await_text(f"test {which}")
        time.sleep(1.25)
        if which == "fan":
            station.send_signal(signal.SIGSTOP)
        console.say(f"passed {which}")
        if which == "fan":
            time.sleep(10)
            station.send_signal(signal.SIGCONT)

    console.await_text("write LE-0001")
    console.say("written LE-0001")
    console.await_text("reboot")
    console.boot_to_menu("menu LE-0001")
    expect(station.wait(60), 0)


def a_bad_limit_is_refused_before_anything_is_sent():
    console = Console("untouched")
    command = ["station", "--ledger", "frozen", "--serials", "today", "--once", "untouched"]
    for limit in ["0s", "500ms", "soon"]:
        expect(run(*command, "--time-limit", limit)[0], 2)
    expect(console.read(0), "")


a_generous_limit_changes_no_verdict()
a_full_rack_of_stuck_units_fails_on_time()
a_frozen_station_costs_a_unit_no_time()
a_bad_limit_is_refused_before_anything_is_sent()
