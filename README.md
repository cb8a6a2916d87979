# Catch the Boot Countdown

`countdown` tests new laser engravers and gives each one its serial number. It runs on Linux, as a
*station* that watches a rack of them at once. Each engraver's controller is a *unit*, and the
terminal that it's plugged into is a *console*. The program can also simulate the rack, so you need
no hardware to try it.

## What happens to one unit

1. The unit boots through its ROM, memory check and firmware loader, and prints a *banner* for each.
   It also gives its *chip ID*, the eight hex digits by which the station knows it.
2. For about a second it offers a service menu. That's the *countdown*, and the station presses the
   key to catch it. If the unit starts its application or restarts instead, the countdown was
   *missed*. That's never the unit's fault, and the station tries again without limit.
3. At the menu, the station runs four self-tests, which all have to pass in one boot.
4. The station takes the next number from the day's list, saves it in a file called the *ledger*,
   and then writes it to the unit. That number is now *spent*, which means that no other unit will
   ever get it. So is any number that a unit says it holds or has written.
5. The station restarts the unit, which passes if it still shows its number.

The work ends in a *verdict*. That's `PASS`, `FAIL`, or `HOLD` for a good unit when the list has run
out. A failure is filed under the last stage that the unit reached. A unit fails if:

- One of its self-tests fails.
- It *hangs*, by sending nothing for five seconds.
- It *loops*, by restarting five times in a row without being asked.
- Its number doesn't stick in three writes.
- It arrives with a *number from elsewhere*, one that this ledger didn't give to its ID. That number
  is left on it. A unit that comes back with its own number is tested again, and keeps it.
- It's *too slow* for a time limit that you've set.

After its verdict, a unit is left alone until another takes its place, you ask for a retest, or its
console has been silent for five seconds.

## Try it

Build the program in the project's folder:

    stet build -o tmp/countdown

The build warns that ``the program may use `$--ledger` ``, which you can ignore. The compiler can't
trace the path of the station's Unix socket, so it guesses that the option could name a network
address. It never does, and package.stet already allows the socket.

Now simulate five units, three of them faulty, and run the station on them:

    cd tmp
    seq -f 'LE-%04g' 100 > today.txt
    ./countdown init ledger
    ./countdown rack rack --seed 7 --noise 0 \
      healthy deaf:2 loops:loader hangs:memory fails:laser > rack.log &
    sleep 1
    ./countdown station --ledger ledger --serials today.txt --once rack/*
    kill $!

The station prints each event, and after a few seconds ends with this summary:

    Passed: 2
      b358faf7  rack/slot1  LE-0001
      b9bed8e8  rack/slot2  LE-0002  (the station missed 2 countdowns)
    Failed at the memory check: 1
      def5b853  rack/slot4  went silent
    Failed at the firmware loader: 1
      b1c76afe  rack/slot3  restart loop
    Failed at the self-test: 1
      d7522133  rack/slot5  the laser test failed

`./countdown report ledger` prints the same from the ledger. Those two numbers are now spent, so a
second run on this ledger gives out the next two.

## Commands

- **`init LEDGER`** makes the ledger's folder. Run it once, and keep that folder from day to day.
- **`station --ledger LEDGER --serials LIST CONSOLE...`** takes up each unit that appears on the
  consoles, until Ctrl-C or until they all close. LIST has a number on each line, of up to 32
  capitals, digits and hyphens. It's read once, and repeated or spent numbers are skipped.
- **`report LEDGER`** lists each ID's latest verdict, the spent numbers that need explaining, and
  any IDs that were given more than one number. It can run beside a station.

With `--once`, the station leaves each console at its first verdict, and stops when it has left them
all. It also leaves one, as *unfinished*, if you pause it or its unit restarts during ten
countdowns. Without `--once`, those ten only get a warning.

The summary and the exit code go by each ID's latest verdict on each console. So a unit that fails
on one console and passes on another is listed twice, and the exit code is 1.

| Exit code | What it means |
|-|-|
| 0 | Every unit passed. |
| 1 | A unit didn't pass, or a console was left unfinished. |
| 2 | The station couldn't start, or couldn't write the ledger. |
| 101 | Its output was lost, as on a full device. It still tested the units and saved their verdicts. |

If its output goes to a pipe that has been closed, the station stops at its next line. Say that it
runs with `--once` on one good unit. If the pipe is closed from the start, the unit gets no number
and no verdict, and the exit code is 1. With `| head -2`, the unit passes, and the exit code is 141.

### Steering a running station

Run these in another terminal, as the station's user or root, and spell CONSOLE as the station was
given it. They reach the station by a Unix socket in the ledger's folder.

- **`status LEDGER`** prints each console's state, and how many of the list's numbers are left.
- **`pause LEDGER CONSOLE`** has the station send that console nothing, and give it no verdict or
  warning, so its unit can be pulled out. If that was partway, the console is listed as unfinished
  unless the unit later gets a verdict there.
- **`retest LEDGER CONSOLE`** ends a pause, or the wait after a verdict, and takes up whatever is
  there as a new arrival. A unit at its menu or in its application is restarted first. It's refused
  while the station is working on a unit there, so pause that first.
- **`top-up LEDGER LIST`** adds LIST's new numbers to the end of the station's list, for this run.
  If there were any, each unit that's on hold, and not silent, is retested.

A console's state is `empty`, `working on unit CHIP`, its last verdict, `paused`, `closed` or
`unfinished`. After five seconds of silence it's `silent, was …`, until something is recognized.

These commands exit with 0 once the request has taken effect. If it's refused, or there's no
station, they give the reason and exit with 2, and nothing has changed. They also exit with 2 after
five seconds without an answer, and then the request may still be carried out.

### Giving each unit a time limit

`station --time-limit 60s` fails a unit that has no verdict after that long. The limit has to be
`1s` or more. A unit's time begins when `status` first shows it as working, and runs on through its
restarts. A unit with another ID, or one that's retested, starts from nothing. When the time is up,
the unit fails within a second, at the stage of its latest boot. A number that it was given stays
spent.

Time in which the station was held up doesn't count. Nor does a boot whose countdown was missed, or
any boot before the one in which the unit first gives its ID. Time that's lost to noise does count.

A slow unit is left alone for the rest of that boot, however long it's silent, unless it's retested
or found anew, as on another console. It's then restarted, and can pass in its next boot.

### Simulating a rack

**`rack FOLDER SLOT...`** simulates a unit for each SLOT, on a pseudo-terminal at FOLDER/slot1 and
so on, and prints what really happens to them. `--noise 1` garbles 1% of the bytes each way, which
is the default. `--surprise 10s` restarts each unit about that often, and `--seed 7` gives the same
chip IDs each time. With `--swap 20s`, a SLOT can be several units with commas between them, which
are put in one after another.

| A simulated unit | What it does |
|-|-|
| `healthy` | Nothing wrong |
| `deaf:N` | Doesn't get the key in its first N countdowns |
| `hangs:STAGE`, `loops:STAGE` | Stops or restarts at `rom`, `memory`, `loader`, `self_test` or `serial_write`. It can also hang at `serial_check` |
| `loops:countdown` | Restarts as its countdown begins, before a key can take effect |
| `fails:TEST` | Fails its `interlock`, `fan`, `motors` or `laser` test |
| `forgets` | Loses its number when it restarts |
| `holds:SERIAL` | Arrives with a number |

## What's assumed of a controller

The station has only met the simulator, and no real controller. src/protocol.stet defines what they
say. Banners are recognized with up to a quarter of their bytes garbled. Everything else travels in
checksummed *frames* that name the unit's chip and its current boot, so a late order can't reach
another unit. The station takes for granted that a controller:

- **Knows its chip ID,** can tell one of its boots from the next, and can be restarted by a command.
- **Drops what it's sent during a test.** Each order is repeated every 250 ms until it's answered,
  so one that queued them would run its tests many times.
- **Prints nothing else like a banner.** That would be taken for a restart, and five for a loop.
- **Fails a failed test again if it's asked.** A test whose answer is garbled is run again.

## Limits

### Units that can't be told apart

Chip IDs can repeat, so every blank unit gets a new number. If its ID has been given one before, the
station prints `chip ID CHIP has had a number before; two units may share it`. But some units that
share an ID can't be told apart:

- A unit that's swapped in before a verdict, with the same ID as the one that left, is taken for
  that one. It may get its number, have its own written over, or take over its tests and its time.
- One that's swapped in after the verdict is taken for that one too, and is left untested, unless
  the console was silent for five seconds in between, or it's retested.
- A unit that arrives with both another's ID and its number is taken for that other, and keeps it.
- If a unit says it has written a number that was already given to another with its ID, that other
  keeps it, and `report` doesn't list it as on more than one unit.
- Units that share an ID and a console look alike in the summary and the exit code, so one's pass
  can hide another's failure there. In `report` it can on any console. The station prints each
  verdict as it comes, and the ledger keeps them all.

A swap is only noticed by a change of ID, so a unit that's swapped in takes over the last one's time
until it gives another. If the last gave none, the new one also has to be heard to boot, or it's
taken for that one, even after that has failed as too slow. A unit that failed as too slow before it
gave any ID can't be recognized on another console or in another run.

### A missed countdown that couldn't be read

If the countdown's prompts and the application's banner are all too garbled to read, the station
takes the unit to be at the last stage that it recognized, which is usually the loader. The
application's first readable answer then shows that the countdown was missed, and it's retried.

Until then, the station can't tell the miss from a fault at that stage. A restart counts toward a
loop, and the unit can fail there for hanging or for being too slow. A cable that comes loose just
after the loader's banner looks like such a hang. No number is given to a unit that hadn't passed
its tests, and a unit that's put back is tested again.

### Units that `--once` waits for

No unit fails while it's in its countdown or its application, and the countdown lasts until an
answer from the menu can be read. So one that never hears the key, or sticks in either of those,
gets no verdict, even with a time limit. `pause` ends the wait for it.

If all that's left on a console from before the start is answers from a menu, including the results
of tests and writes, it's `empty` until something more is recognized. Their numbers are still spent.
So a unit that hung at its menu before the start looks like an empty slot.

### The ledger

The ledger is the only record of what's spent. **After it's put back from a backup or cut short,
only a list that no station has loaded before is safe.** No check can tell that either happened
between two runs, and a last line that has lost its end or a whole disk sector is put down to a
crash. The numbers on the lost lines can be given again, unless they're seen on a unit first.

A console that `--once` has left isn't read, so a number that's first named there after that is
only spent when the next station hears it.

Don't replace the ledger's folder while a station runs. If a second is started on the new folder,
stopping the first leaves it unreachable: it runs on, but requests say that there's no station.

### The station

**Two stations mustn't share a console.** Nothing stops two with different ledgers from doing so,
and one may write over a number that the other has passed.

**Held output stalls the station,** as after Ctrl-S in its terminal, or in a pipe that nobody reads.
Until it's released, countdowns are missed and requests get no answer.

The station knows that it was held up only by a gap of over 150 ms between two looks at a console.
Shorter delays count as the unit's time, and none counts while it's too overloaded to look that
often.

A top-up is refused if its numbers come to more than 5,000,000 with those that are left, or with
those of other top-ups that are under way. That many can take 1 GB of memory, and hold up the
consoles for about a tenth of a second. Up to 128 requests are served at once, and the rest wait.

## What's proved

`stet prove --thorough` proves these rules for every input. The proofs start from the banners and
replies that were recognized, and end at the bytes that go to a console or the ledger's file. Of
what a console printed before the start, they cover only the numbers that it names.

- **Numbers.** A unit gets either its own number, or one that the ledger has never known. None is
  ever freed, and none is chosen to go over a number from elsewhere. One that turns up under another
  ID before its unit has passed is withdrawn before anything more is sent.
- **The ledger.** A number is saved and synced for a unit before it's sent. Each number that a unit
  names is spent and saved too, or the station stops. A station starts with just the ledger's
  numbers as spent, and leaves out no line but an unreadable last one.
- **The list.** The numbers left are exactly the listed ones that aren't spent. A top-up's number
  goes on the end unless it's spent or listed.
- **Self-tests.** Any sign of a restart voids the tests in progress, and a unit is only numbered
  after one boot has passed all four. A failed test at the menu fails it, unless it's being
  restarted ahead of its tests.
- **Passes.** A unit passes only by showing its number in another boot than the one that wrote it.
  One that does so passes, unless it was too slow, looped or had its number withdrawn.
- **Countdowns.** While the station works on a unit, it presses the key from the loader's banner to
  the end of the countdown. A miss that's recognized gives no verdict and no step toward a loop, and
  a unit that answers from its application is told to restart. The tenth restart during a countdown
  raises the warning.
- **Loops and hangs.** A unit's fifth restart of its own in a row is a loop, and nothing else is. No
  hang is called until five seconds after the last byte. Each failure is filed under the stage that
  the unit was heard to reach, if there's one.
- **Pauses and retests.** A paused console is sent nothing and gets no verdict until a retest, which
  starts with no test, number or time. A watched console only refuses one while it's working on a
  unit. A top-up retests only a hold that's neither paused nor silent.
- **Time limits.** A unit's time leaves out missed boots and gaps of over 150 ms. When it's checked,
  a unit that's being worked on fails exactly if it has used its whole limit, and isn't in its
  countdown or its application. No silence ends the wait after that, and while the wait lasts, no
  reply from that boot gets it an order or a verdict.

## What's only tested

`stet test --thorough --scripts` tests these, and no proof covers them:

- Banners and frames are recognized amid noise, and a missed countdown that couldn't be read is
  handled as above. The right boot counts, if any, of those from before the start.
- The station knows when it's working on a unit, and leaves it alone after its verdict. Only a
  pause, a retest, another unit or a restart ends a slow unit's wait, and one that's found anew is
  restarted.
- A number is written three times at most, and a wrong write is checked like any other.
- A frame or a ledger line reads back as it was meant, and a synced line survives a power cut. A
  torn last line is told from a damaged one, and the ledger's lock keeps out a second station.
- Hangs and time limits are checked promptly, and with the limit that was asked for.
- Requests reach their console and are answered, and a top-up adds all of its new numbers or none.
  Another user is turned away, which is tested only with simulated credentials.
- Every verdict reaches the ledger. The warnings, `status`, the summary, the report and the exit
  codes are right, and `--once` leaves a console when it should.
- The simulator, the terminals and the socket work.

The tests include noise, crashes, power cuts and generated mixes of units and requests. Scripts
freeze and kill the built program, and run 128 consoles against a ledger of 100,000 units.

As it runs, the station checks the checksum of each frame and ledger line that it reads. Before it
adds a line, it checks that the ledger's size and time are as it left them.

## Where the code is

src/station.stet runs a task for each console. Each task has a watch (src/watch.stet), which turns
bytes and time into events for a slot. src/slot.stet and its parts in src/slot/ have the rules for
one unit, so start there. src/numbers.stet chooses the numbers, and src/ledger.stet saves them.
Tests of the whole station are in src/station_tests/, by subject, and the scripts are in test/.
