# Catch the Boot Countdown

`countdown` minds a rack of booting engraver consoles. On each one it catches the one-second
countdown, runs the self-tests, writes a serial number from the day's list, and restarts the unit to
check that the number stuck. It also simulates the rack, on pseudo-terminals. It runs on Linux.

## Try it

    stet build -o tmp/countdown && cd tmp
    seq -f 'LE-%04g' 100 > today.txt
    ./countdown init ledger
    ./countdown rack rack healthy deaf:2 loops:loader hangs:memory fails:laser > rack.log &
    sleep 1
    ./countdown station --ledger ledger --serials today.txt --once rack/*
    ./countdown report ledger
    kill $!

The station prints each event, and ends with a summary like this:

    Passed: 2
      6233ed6e  rack/slot1  LE-0001
      6324d5bc  rack/slot2  LE-0002  (the station missed 2 countdowns)
    Failed at the memory check: 1
      4de2ecd3  rack/slot4  went silent
    Failed at the firmware loader: 1
      10f18ccf  rack/slot3  restart loop
    Failed at the self-test: 1
      b03fac3c  rack/slot5  the laser test failed

## Commands

- **`init LEDGER`** makes the folder that remembers every spent number. Run it once, and keep that
  folder from day to day.
- **`station --ledger LEDGER --serials LIST CONSOLE...`** takes up each unit that appears on the
  consoles, until Ctrl-C or until they all close. With `--once` it stops when each has had a verdict.
  LIST has a number on each line, of up to 32 capitals, digits and hyphens. It exits with 0 if every
  unit passed, 1 if one didn't or was left unfinished, and 2 if it couldn't start or couldn't write
  the ledger.
- **`report LEDGER`** lists each unit's latest verdict, and the spent numbers that need explaining.
  It can run beside a station.
- **`rack FOLDER SLOT...`** simulates a controller for each SLOT, at FOLDER/slot1 and so on, and
  prints what really happens to them. `--noise 1` garbles 1% of the bytes each way, which is the
  default, and `--surprise 10s` restarts each unit about that often. With `--swap 20s`, a SLOT can be
  several units with commas between them, which are put in one after another.

| A simulated unit | What it does |
|-|-|
| `healthy` | Nothing wrong |
| `deaf:N` | Doesn't get the key in its first N countdowns |
| `hangs:STAGE`, `loops:STAGE` | Stops or restarts at `rom`, `memory`, `loader`, `self_test` or `serial_write`. It can also hang at `serial_check` |
| `fails:TEST` | Fails its `interlock`, `fan`, `motors` or `laser` test |
| `forgets` | Loses its number when it restarts |
| `holds:SERIAL` | Arrives with a number |

Boot banners are recognized with up to a quarter of their bytes garbled. Everything else travels in
checksummed frames that name the unit's chip and its current boot, so a late command can't reach
another unit. src/protocol.stet defines them, and src/slot.stet has the station's rules.

## What's proved

- **Numbers.** The number that's chosen for a unit has never been given to another or seen on one,
  as far as the ledger knows. No number is ever freed, and all those read from the ledger stay
  spent. The order to write a number is only addressed to the unit that it was chosen for, and only
  after the ledger has been added to and synced. That the entry reads back after a crash, and that
  numbers seen on units get into the ledger, is only tested.
- **Restarts.** A boot banner, or a reply from another boot, voids the tests so far. A unit only
  goes on to be numbered when one of its boots has passed all four.
- **Missed countdowns.** Once the countdown or the application has been recognized, neither a restart
  nor silence gives the unit a verdict or counts toward a loop, until it has been heard at another
  stage. A unit that has identified itself and is in its application is told to restart, however
  many countdowns were missed.
- **Passes.** A unit passes only by showing its number in another boot than the one that stored it.

## What's only tested

Recognizing banners and frames, timing, which stage a failure is filed under, the report, the
simulator and the terminals. The tests run every kind of unit with noise, and the station through
crashes, power cuts and a failing disk. The scripts in test/ freeze and kill the built program on
real pseudo-terminals, and run 128 consoles against a ledger of 100,000 units.

Each ledger line's checksum is checked whenever it's read. The station has only met the simulator,
and no real controller.
