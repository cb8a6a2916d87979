# Catch the Boot Countdown

`countdown` minds a rack of booting engraver consoles. On each one it catches the one-second
countdown, runs the self-tests, writes a serial number from the day's list, and restarts the unit to
check that the number stuck. It also simulates the rack, on pseudo-terminals. It runs on Linux.

## Try it

    stet build -o tmp/countdown && cd tmp
    seq -f 'LE-%04g' 100 > today.txt
    ./countdown init ledger
    ./countdown rack rack healthy deaf:2 loops:loader hangs:memory fails:laser > rack.log &
    sleep 1
    ./countdown station --ledger ledger --serials today.txt --once rack/*
    ./countdown report ledger
    kill $!

The station prints each event, and ends with a summary like this:

    Passed: 2
      6233ed6e  rack/slot1  LE-0001
      6324d5bc  rack/slot2  LE-0002  (the station missed 2 countdowns)
    Failed at the memory check: 1
      4de2ecd3  rack/slot4  went silent
    Failed at the firmware loader: 1
      10f18ccf  rack/slot3  restart loop
    Failed at the self-test: 1
      b03fac3c  rack/slot5  the laser test failed

The summary and the exit code go by each ID's latest verdict on each console. So a unit that fails
on one console and passes on another is listed twice, and the exit code is 1.

## Commands

- **`init LEDGER`** makes the folder that remembers every spent number. Run it once, and keep that
  folder from day to day.
- **`station --ledger LEDGER --serials LIST CONSOLE...`** takes up each unit that appears on the
  consoles, until Ctrl-C or until they all close. With `--once` it stops when each has had a
  verdict, or has been left unfinished because it was paused or its unit restarted during ten
  countdowns. LIST has a number on each line, of up to 32 capitals, digits and hyphens. It exits
  with 0 if every unit passed, 1 if one didn't or was left unfinished, 2 if it couldn't start or
  couldn't write the ledger, and 101 if its output was lost. With `--time-limit 60s`, a unit that
  has no verdict after that long fails as `too slow`.
- **`status`, `pause`, `retest` and `top-up`** reach a running station, as the next section says.
- **`report LEDGER`** lists each unit's latest verdict, and the spent numbers that need explaining. It
  ends with any chip IDs that were given more than one number. It can run beside a station.
- **`rack FOLDER SLOT...`** simulates a controller for each SLOT, at FOLDER/slot1 and so on, and
  prints what really happens to them. `--noise 1` garbles 1% of the bytes each way, which is the
  default, and `--surprise 10s` restarts each unit about that often. With `--swap 20s`, a SLOT can
  be several units with commas between them, which are put in one after another.

| A simulated unit | What it does |
|-|-|
| `healthy` | Nothing wrong |
| `deaf:N` | Doesn't get the key in its first N countdowns |
| `hangs:STAGE`, `loops:STAGE` | Stops or restarts at `rom`, `memory`, `loader`, `self_test` or `serial_write`. It can also hang at `serial_check` |
| `loops:countdown` | Restarts as its countdown begins, before a key can take effect |
| `fails:TEST` | Fails its `interlock`, `fan`, `motors` or `laser` test |
| `forgets` | Loses its number when it restarts |
| `holds:SERIAL` | Arrives with a number |

Boot banners are recognized with up to a quarter of their bytes garbled. Everything else travels in
checksummed frames that name the unit's chip and its current boot, so a late command can't reach
another unit. src/protocol.stet defines them, and src/slot.stet has the station's rules.

## Steering a running station

Run these in another terminal, as the station's user or root. CONSOLE is spelled as the station was
given it. They reach it by a Unix socket in the ledger's folder, and never over a network.

- **`status LEDGER`** prints each console's state, and how many of the list's numbers are left.
- **`pause LEDGER CONSOLE`** has the station send that console nothing, and give it no verdict or
  warning, so its unit can be pulled out. If that was partway, the console is listed as unfinished
  unless the unit later gets a verdict there. With `--once` the console is left for good.
- **`retest LEDGER CONSOLE`** ends a pause, or the wait after a verdict, and takes up whatever is
  there as a new arrival. A unit at its menu or in its application is restarted first. It's refused
  while the station is working on a unit there, so pause that first.
- **`top-up LEDGER LIST`** adds LIST's new numbers to the end of the station's list, for this run.
  If there were any, each unit that's on hold, and not silent, is retested.

| State | What it means |
|-|-|
| `empty` | Nothing has been recognized since the start or a retest |
| `working on unit CHIP` | The unit has no verdict yet. CHIP is `unknown` until it gives its ID |
| `PASS …`, `FAIL …`, `HOLD …` | The last verdict, until another unit is taken up |
| `silent, was …` | Nothing has been recognized since five seconds of silence |
| `paused`, `closed` | The console is paused, or its terminal has closed |
| `unfinished` | `--once` has left it with no verdict |

They exit with 0 once the request has taken effect. If it's refused, or there's no station, they
give the reason and exit with 2, and nothing has changed. They also exit with 2 after five seconds
without an answer, and then the request may still be carried out.

## Giving each unit a time limit

`--time-limit` takes a duration of `1s` or more. A unit's time begins when `status` first shows it
as working, and runs on through its restarts. A unit with another ID, or one that's retested, starts
from nothing. When the time is up, the unit fails within a second, at the stage of its latest boot:

    rack/slot1: FAIL unit b358faf7 at the memory check: too slow

That's a failure like any other, and a number that the unit was given stays spent. The unit gets no
further order or verdict in that boot, however long it's silent, unless it's retested. If it boots
after five seconds of silence, it's a new arrival.

It may be found again in that boot, by the next station, on another console, or after another unit
has had its place. So a unit whose ID has ever failed as too slow is restarted before its tests,
unless it gave that ID from its boot ROM as it arrived.

Time in which the station was held up doesn't count. Nor does a boot whose countdown was missed, or
any boot before the one in which the unit first gives its ID. Time that's lost to noise does count.

No unit fails while it's in its countdown or its application, and the countdown lasts until an
answer from the menu can be read. So one that never hears the key, or sticks in either of those,
still gets no verdict. `--once` waits for it, and `pause` ends that wait.

## What's assumed of a controller

This project defines what the controllers say. It takes for granted that a controller:

- **Knows its chip ID,** can tell one of its boots from the next, and can be restarted by a command.
- **Drops what it's sent during a test.** Each order is repeated every 250 ms until it's answered,
  so one that queued them would run its tests many times.
- **Prints nothing else like a banner.** That would be taken for a restart, and five for a loop.
- **Fails a failed test again if it's asked.** A test whose answer is garbled is run again.

## Limits

Chip IDs can repeat, so every blank unit gets a new number. If its ID has been given one before, the
station prints `chip ID CHIP has had a number before; two units may share it`. But some units that
share an ID can't be told apart:

- A unit that's swapped in before a verdict, with the same ID as the one that left, is taken for
  that one. It may get its number, have its own written over, or take over its tests and its time.
- One that's swapped in after the verdict is taken for that one too, and is left untested, unless
  the console was silent for five seconds in between, or it's retested.
- A unit that arrives with both another's ID and its number is taken for that other, and keeps it.
- If a unit says it has written a number that was already given to another with its ID, that other
  keeps it, and `report` doesn't list it as on more than one unit.
- Units that share an ID and a console look alike in the summary and the exit code, so one's pass
  can hide another's failure there. In `report` it can on any console. The station prints each
  verdict as it comes, and the ledger keeps them all.

The station knows that it was held up only by a gap of over 150 ms between two looks at a console.
Shorter delays count as the unit's time, and none counts while the station is too overloaded to look
that often. A unit that's swapped in takes over the last one's time until it gives another ID. If
the last gave none, the new one also has to be heard to boot, or it's taken for that one, even after
that has failed as too slow. A unit that failed as too slow before it gave any ID can't be
recognized on another console or in another run.

If all that's left on a console from before the start is answers from a menu, including the results
of tests and writes, it's `empty` until something more is recognized. Their numbers are still spent.
So a unit that hung at its menu before the start looks like an empty slot, and `--once` waits for
it.

A console that `--once` has left isn't read, so a number that's first named there after that is
only spent when the next station hears it.

**Two stations mustn't share a console.** Nothing stops two with different ledgers from doing so,
and one may write over a number that the other has passed.

**Held output stalls the station,** as after Ctrl-S in its terminal, or in a pipe that nobody reads.
Until it's released, countdowns are missed and requests get no answer.

Don't replace the ledger's folder while a station runs. If a second is started on the new folder,
stopping the first leaves it unreachable: it runs on, but requests say that there's no station.

The ledger is the only record of what's spent. **After it's put back from a backup, only a list that
no station has loaded before is safe.** The same goes for a ledger that was cut short.

A top-up is refused if its numbers come to more than 5,000,000 with those that are left, or with
those of other top-ups that are under way. That many can take 1 GB of memory, and hold up the
consoles for about a tenth of a second. Up to 128 requests are served at once, and the rest wait.

## What's proved

The proofs start from the banners and replies that were recognized, and end at the bytes that are
handed to a console or to the ledger's file. Of what a console printed before the station started,
only the numbers that it names are covered. Which boot counts there, if any, is only tested.

Several rules speak of a unit that's being worked on, which is what `status` shows as working.
Telling when that's so is only tested, as is leaving a unit alone after its verdict. The exception
is a unit that was too slow, as below.

- **Choosing a number.** A unit gets either its own number, or one that the ledger has never known
  under any ID. Its own is the last that it was given since it was taken up, or else the last that
  it showed. It keeps that if the ledger gave it to its ID, and hasn't seen it under another. No
  number is ever freed. A swap is only noticed by a change of ID.
- **Withdrawing a number.** If a number turns up under another ID before its unit has passed, it's
  withdrawn. That's checked after each wait for the console or the ledger, before anything more is
  sent or heard.
- **Numbers from elsewhere.** If a unit's own number is one that the ledger didn't give to its ID,
  none is chosen to go over it.
- **Writing a number.** A console is sent only the key, and the command that was chosen for it. If
  that writes a number, the number was chosen for the unit that the command names, and was added to
  the ledger and synced first. That a frame or a ledger line reads back as it was meant, and that a
  synced line survives a power cut, is only tested.
- **Numbers seen on units.** Each number that a unit is heard to show at its menu, or to say that it
  has written, is spent from then on, even on a paused console. If the ledger didn't have it under
  that ID, it's added and synced, or the station stops. That a wrong write is checked like any other
  is only tested.
- **The list.** The numbers that are counted as left are exactly the listed ones that aren't spent.
  A top-up's number goes on the list's end unless it's spent or listed. That a file's numbers all
  get there, or none of them, is only tested.
- **Pauses.** From when a console answers a pause until it answers a retest, it's sent nothing and
  gets no verdict. A top-up retests a console only if it's on hold, and neither paused nor silent.
  Carrying requests and their answers between the command and that console is only tested.
- **Retests.** A console that's still watched declines one only while it's working on a unit. A
  retest starts with no test and no number. A unit that's found at its menu is told to restart, and
  nothing that it says ends its tests or gives it a verdict until another boot is heard. The end of
  the boot in which it's found, there or in its application, is no miss and no step toward a loop.
- **Opening the ledger.** The numbers that a station starts with as spent, and as given to each ID,
  are exactly those in the file's entries. Every line that can be read is an entry, and only the
  last line is ever left out. Telling whether that one was torn by a crash or damaged later is only
  tested.
- **Restarts.** A boot banner, or a reply from another boot, voids the tests so far. A unit only
  goes on to be numbered when one of its boots has passed all four. A test that fails in the boot
  that's at the menu fails the unit, unless it's being restarted for a retest or because it was once
  too slow.
- **Missed countdowns.** While a unit is being worked on, the key is part of every message from the
  loader's banner to the end of the countdown. Once the countdown or the application has been
  recognized, neither a restart nor silence gives the unit a verdict or counts toward a loop, until
  it has been heard at another stage. A unit that has identified itself and is in its application is
  told to restart, however many countdowns were missed.
- **Restarts during the countdown.** They're counted until a boot reaches the menu or the
  application, or another unit gives its ID. The tenth raises the warning, and nothing else does.
  Printing it, and leaving the console with `--once`, are only tested.
- **Restart loops.** A unit's fifth restart of its own is a loop, and nothing else is. The count
  starts again at a missed countdown, a finished step or another unit.
- **Stages.** A loop is filed under the furthest stage that its five boots were heard to reach, and
  a hang under the stage that its boot had reached. A failed test, a number from elsewhere and a
  number that didn't stick are filed under the self-test, the write and the check. That the
  verdicts all reach the ledger and the report is only tested.
- **Time limits.** When its time is checked, a unit that's being worked on fails as too slow exactly
  if it has used its whole limit, and isn't in its countdown or its application. The failure is
  filed under the last ID that was heard, and the stage of the latest boot, if that's known.
  Otherwise, or with no limit, the check changes nothing. That the checks come on time, and with the
  limit that was asked for, is only tested.
- **After `too slow`.** No silence ends the wait, and no reply from that boot gets the unit an order
  or another verdict while the wait lasts. That only a pause, a retest, another unit or a restart
  ends it is tested, as is restarting a unit that's found again in its slow boot.
- **Hangs.** None is called until five seconds by the clock after the last byte was read. That it's
  called within the next second is only tested.
- **Counting a unit's time.** Each look at the clock adds the time since the last look, unless
  that's over 150 ms. A boot whose countdown was missed is taken off again. Other restarts take
  nothing off, but a unit's first ID leaves it with at most the time of one boot. Another ID or a
  retest starts from nothing. That the looks come often enough is only tested.
- **Passes.** A unit passes only by showing its number in another boot than the one that answered
  its write. One that does so passes, unless its time ran out first, its number was withdrawn, or
  that restart was the fifth of a loop.

### A missed countdown that couldn't be read

If the countdown's prompts and the application's banner are all too garbled to read, the station
still takes the unit to be at the last stage that it recognized, which is usually the loader. It
goes on asking, and the application's first readable answer shows that the countdown was missed. So
it's retried, and the unit isn't blamed.

But if no answer gets through either, the station can't tell the miss from a fault at that stage. A
restart then counts toward a loop, and five seconds of silence fail the unit as having gone silent
there. A cable that comes loose just after the loader's banner does that. No number is given to a
unit that hadn't passed its tests, and a unit that's put back is tested again. Both cases are
tested, and neither is proved.

In the same way, a unit whose time runs out before the application's first readable answer fails as
too slow at that stage.

## What's only tested

Recognizing banners and frames, the limit of three writes, the other warnings, the exit codes, the
lock on the ledger, the summary, the report, the states in `status`, the simulator, the terminals and
the socket. Turning another user away is tested only with simulated credentials. Timing is only
tested too, apart from the rules above, how often a message is due, and that a time in which the
station is held up counts as at most 250 ms of a hang's five seconds.

The tests run every kind of unit with noise, and the station through crashes, power cuts and a
failing disk. They compare a slot with a separate model of the rules, on mixed runs of restarts,
misses, lost or wrong writes, delays and hangs, and check that no number is sent to two units that
share an ID, on generated mixes of requests too. They compare the summary with the verdicts that
were printed, as generated units come and go. They run the same units with and without a time limit,
and compare the verdicts. The scripts in test/ freeze and kill the built program on real
pseudo-terminals. They run 128 consoles against a ledger of 100,000 units, and again under slow,
large and malformed requests, where no countdown may be missed. The station has only met the
simulator, and no real controller.

## What's checked as it runs

Each ledger line's checksum is checked whenever it's read, and each frame's as it arrives. Before
each entry is added, the file's size and time are compared with what the station left.

No check can tell that a ledger was cut short or put back from a backup between two runs. A last
line that has lost its end or a whole disk sector is taken for a torn one. The numbers on lines that
are lost in those ways can be given again, unless they're seen on a unit first.
