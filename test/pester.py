#!/usr/bin/env python3
"""Sends a station slow, large and malformed requests while its units boot."""
import random, re, resource, signal, socket
from bench import *


def connect(ledger, sent):
    caller = socket.socket(socket.AF_UNIX)
    caller.settimeout(60)
    caller.connect(f"{ledger}/station.sock")
    try:
        caller.sendall(sent)
    except (BrokenPipeError, ConnectionResetError):
        pass  # It was refused before its end.
    return caller


def expect_all_pass(station, ledger, units):
    wait_until(lambda: open(f"{ledger}.out").read().count("PASS") == units)
    station.terminate()
    expect(station.wait(60), 0)
    output = open(f"{ledger}.out").read()
    expect(len(set(re.findall(r"PASS unit \w+ is (\S+)", output))), units)
    assert "missed" not in output, output


def start_ahead_of(rack, ledger, **options):
    """The rack is frozen until the station is ready, so that any miss is the station's."""
    rack.process.send_signal(signal.SIGSTOP)
    station = start_station(ledger, *rack.consoles, **options)
    rack.process.send_signal(signal.SIGCONT)
    return station


def a_full_rack_misses_no_countdown():
    write_list("more", range(201, 100_201))
    rack = Rack("full-rack", ["healthy"] * 128, seed=None)
    station = start_ahead_of(rack, "full", numbers=200)
    half_sent = connect("full", b'{"numbers":["HALF-1"]}\n{"request":{"top')
    connect("full", b'{"numbers":["CUT-1"]}\n').close()
    connect("full", b'{"numbers":["BAD-1","bad 2"]}\n{"request":{"top_up":[]}}\n')
    for garbage in [random.Random(1).randbytes(1 << 20), bytes(1 << 24), b"[" * 60_000 + b"\n"]:
        connect("full", garbage)

    assert run("top-up", "full", "more")[1].startswith("Added: 100000\n")
    wait_until(lambda: [run("status", "full")[1] for _ in range(20)][-1].count("PASS") == 128)
    assert b"refused" in half_sent.recv(100)
    assert run("status", "full")[1].endswith(f"Numbers left: {100_200 - 128}\n")
    expect_all_pass(station, "full", 128)


def filling_the_list_costs_no_countdown():
    too_many = refused("the station can't hold more than 5,000,000 numbers")
    write_list("more", range(101, 1_000_101))
    rack = Rack("largest-rack", ["healthy"] * 8, seed=None)
    station = start_ahead_of(rack, "largest")
    assert b"refused" in connect("largest", (b'{"numbers":[' + b'"A",' * 9999 + b'"A"]}\n') * 600).recv(100)
    for letter in "ABCDE":
        open("part", "w").write(open("more").read().replace("LE", letter))
        ended = run("top-up", "largest", "part")
        assert ended == too_many if letter == "E" else ended[1].startswith("Added: 1000000\n"), ended
    expect_all_pass(station, "largest", 8)


def idle_callers_leave_descriptors_for_the_ledger():
    limit = lambda: resource.setrlimit(resource.RLIMIT_NOFILE, (64, 64))
    rack = Rack("tight-rack", ["healthy"] * 8, seed=None)
    station = start_ahead_of(rack, "tight", preexec_fn=limit)
    callers = [connect("tight", b"{") for _ in range(100)]
    expect_all_pass(station, "tight", 8)


a_full_rack_misses_no_countdown()
filling_the_list_costs_no_countdown()
idle_callers_leave_descriptors_for_the_ledger()
