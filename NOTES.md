# Notes

There's no open question about the spec.

## Rules that must always hold
README.md gives the limits of rules 1, 3, 10 and 11.

1. A serial number that may have been written to one unit, or that a unit has said it holds or has
   written, is never given to another. That's so even if they have the same chip ID, the station is
   killed or loses power, or someone swaps the unit halfway through, and under any mix of requests.
2. A restart voids any test in progress. No unit gets a number unless it passed every self-test in
   one boot. Once they have all passed, they stand, but no unit passes on tests from before its
   retest.
3. A countdown that the station missed is retried, and is never counted as the unit's fault. No
   number of missed countdowns fails a unit.
4. A unit passes only if it shows its number after a restart.
5. A failure is filed under the last stage that the unit reached.
6. A number from elsewhere that a unit arrives with is never written over.
7. Once `pause` succeeds, that console is sent nothing and gets no verdict until it's retested.
8. No request, however slow, large or malformed, stops the station or makes another console miss a
   countdown.
9. Only the station's user, or root, can reach it, and never over a network.
10. No unit is failed as too slow without `--time-limit`, or before it has had its full time. One
    that gets its verdict within the limit gets the same one as it would with no limit.
11. A unit that has failed as too slow is never numbered or passed in that boot.
12. A verdict on one console never hides one on another, in a run's summary or its exit code.

## Other rules

### Restarts and countdowns
- The restarts toward a loop are counted from none again after a missed countdown, the last test,
  the write, or a check that finds the number lost. A loop is filed under the furthest stage that
  its five boots reached.
- A swap looks like a restart until the next unit gives its ID. So it can be a loop's fifth, which
  fails the unit that left after four of its own, or the tenth during a countdown.
- Restarts during the countdown are counted until a boot reaches the menu or the application, or
  another unit gives its ID. Those at earlier stages leave the count as it is. The warning at ten
  comes again only if the count starts again and reaches ten.

### Silence and warnings
- A hang takes five seconds of being asked, and is called within the next second. Time in which the
  station was held up, or hadn't started, doesn't count. A unit that's pulled out partway, or whose
  watchdog takes longer than that, looks the same.
- A hang in a boot that gave no ID is filed under an unknown unit. A known unit that was partway
  then gets no verdict, and nor does one that's swapped for another. The station names it, and lists
  its console as unfinished.
- Silence after a missed countdown gets a warning and no verdict, and so do 30 seconds of output
  without progress. Those start again with each unit that's taken up, and when it first gives its
  ID. `--once` waits for both, unless a time limit fails the unit first, and for an empty console.

### Numbers
- A unit that's taken up blank gets a number that has never been spent, even if a station was killed
  partway through it. Until its verdict, its restarts and lost writes go on with that number.
- A unit that says it wrote another number than it was sent is restarted and checked as after any
  write. One late answer for a withdrawn number isn't such a write.
- A unit that has shown a number isn't taken for blank if it loses that before its verdict. A wrong
  number that it shows after it's been given one is a lost write, and is written over.
- A unit whose own number has been seen under another ID gets a new one. If the old one is withdrawn
  after its write, the restart that was to check it counts as the unit's own, if it hadn't begun.
- The line that two units may share an ID comes only with a blank unit's first number, and not with
  one that replaces a withdrawn number.

### After a verdict
- A unit that's swapped in before five seconds of silence, and loops or sticks without ever giving
  its ID, is taken for the last one.
- A unit that has restarted, and whose ID only gets through after its verdict, gets a second one.
  But a first ID that comes later in the boot that was too slow gets it none.
- A unit that was too slow is a new arrival if it boots after five seconds of silence. If its slow
  boot speaks again first, that takes another five.
- A slow boot may be found anew by the next station, on another console, or after another unit has
  had its place. So a unit whose ID has ever been too slow is restarted before its tests, unless it
  gave that ID from its boot ROM as it arrived.

### The time limit
- A unit's time is looked at whenever it speaks, and at least every 50 ms. What it has said by then
  is heard first, and a hang that's due comes first too.
- If the time runs out during a countdown that's then caught, the unit fails at its menu, unless it
  passes by the number that it shows there.
- The boot in which a retested unit is found in its application costs it no time.
- A slow unit is filed under the last ID that was given, even in an earlier boot. If all that was
  heard of its latest boot is the result of a test or a write, it's taken to be at its menu.

### The operator's requests
- `status` shows a verdict until a unit is next taken up there, and `empty` until something is
  recognized after the start or a retest. Any byte puts off `silent`, as it does a hang.
- A console that has closed, or that `--once` has left, keeps its state, and its verdict doesn't
  turn silent. It can't be paused or retested, even if it was left because of a pause.
- If a unit that was paused partway had given no ID, any later verdict on its console counts as its
  own, so the console isn't unfinished.
- A retest is refused even if the unit that's being worked on is silent. Of what the console printed
  before a retest, only the numbers named count.
- A retested unit is restarted from its menu or its application however much later it's first heard.
  That's neither a missed countdown nor a step toward a loop. If it goes silent at that menu
  instead, it has hung at the self-test.
- A top-up also retests a unit whose hold was just being saved.
- The station listens at `station.sock` in the ledger's folder. If it can't make that socket, it
  says so, and runs without it. A request that hasn't all arrived in five seconds is dropped.

### Starting and stopping
- Of what a console printed before the station started, only the last boot counts, though any number
  named in it is spent. If that's 4,095 bytes or more, the terminal may have dropped the end, so no
  boot counts, and a unit that has hung by then looks like an empty slot.
- The station puts each console in raw mode, and leaves its speed as it was.
- One station uses a ledger at a time. It stops if the ledger can't be written or is changed under
  it, and won't start on one that's damaged, apart from a last line that a crash left unfinished.
  A last entry that has only lost its line's end is kept. Zeros are put down to a crash only if
  they fill the line's part of a 512-byte sector, and there are at least two.
- A rack that's killed outright leaves its links behind, until the next rack in that folder starts.
  That removes every link there from a slot's name to a pseudo-terminal, and nothing else.
