# Notes

## Open questions about the spec
- A unit that was too slow is to get no further order in that boot unless it's retested. But its
  cable may be moved, or a new station started, and the ledger doesn't say which boot was slow. Both
  are taken as a retest: the unit is ordered to restart, so rule 15 is kept, and it can pass in its
  next boot. Should it be left alone instead, though `--once` would then wait for it?

## Rules that must always hold
1. A serial number that may have been written to one unit is never given to another, even if it has
   the same chip ID, the station is killed or loses power, or someone swaps the unit halfway
   through. README.md gives the limits of this.
2. A restart voids any test in progress. No unit gets a number unless it passed every self-test in
   one boot. Once they have all passed, they stand.
3. A countdown that the station missed is retried, and is never counted as the unit's fault. No
   number of missed countdowns fails a unit. One of which nothing at all could be read, not even the
   application's answer, is counted as a fault at the last stage that was recognized. So is one of
   which nothing has been read yet when the unit's time is up.
4. A unit passes only if it shows its number after a restart.
5. A failure is filed under the last stage that the unit reached.
6. A number from elsewhere that a unit arrives with is never written over.
7. Once `pause` succeeds, that console is sent nothing and gets no verdict until it's retested.
8. No mix of requests gives one number to two units, or passes a unit on tests from before its
   retest.
9. No request, however slow, large or malformed, stops the station or makes another console miss a
   countdown.
10. Only the station's user, or root, can reach it, and never over a network.
11. No unit is failed as too slow before it has had its full time, and none is without
    `--time-limit`. README.md gives the limits of this.
12. A unit that gets its verdict within the time limit gets the same one as it would with no limit.
13. Once a unit has said that it holds or has written a number, that number is never given to
    another. README.md gives the limits of this.
14. A verdict on one console never hides one on another, in a run's summary or its exit code.
15. A unit that has failed as too slow is never numbered or passed in that boot. README.md gives the
    limits of this.

## Other rules
- A restart loop is five restarts in a row that the station didn't ask for. Finishing the tests,
  the write or a check that finds the number lost starts the count again, and so does a missed
  countdown. It's filed under the furthest stage that those five boots reached.
- A swap looks like a restart until the next unit gives its ID. So it can be a loop's fifth, which
  fails the unit that left after four of its own, or the tenth during a countdown.
- A boot that ends during the countdown or in the application is a missed countdown. One that runs
  out is retried without limit, so a unit that can't hear the key never gets a verdict.
- A unit's boots that end during the countdown are also counted, until one reaches the menu or the
  application, or another unit takes its place. Restarts at earlier stages leave the count as it is.
  When it reaches ten there's one warning, and no verdict. `--once` then leaves that console, and
  lists it as unfinished. Without it the station goes on, and warns again only if the count starts
  again and reaches ten.
- A unit has hung if it sends nothing through five full seconds of being asked, and that's called
  within the next second. Time in which the station was held up, or hadn't started, doesn't count. A
  unit that's pulled out partway, or whose watchdog takes longer than that, looks the same.
- Silence after a missed countdown gets a warning and no verdict, and so do 30 seconds of output
  without progress. A console that has never spoken is taken to be empty. `--once` waits for all of
  these, unless a time limit fails the unit first.
- Those 30 seconds start again with each unit that's taken up, and when it first gives its ID.
- A unit's time runs while `status` shows it as working, through its own restarts and those that the
  station asks for. A boot that ends during the countdown or in the application is taken off again,
  even the one in which a retested unit is found. If the time runs out during a countdown that's
  then caught, the unit fails at its menu, unless it passes by the number that it shows there.
- Another ID starts from nothing. A unit's first ID keeps only the time of the boot that gave it,
  since the boots before may have been another unit's.
- A unit's time is looked at whenever it speaks, and at least every 50 ms. What it has said by then
  is heard first, and a hang that's due comes first too. If two looks are over 150 ms apart, the
  station was held up, and none of the time between them counts.
- A unit that's too slow is filed under the last ID that was given, even in an earlier boot. If all
  that was heard of its latest boot is the result of a test or a write, it's taken to be at its menu.
  Neither silence nor a first ID, later in that boot, gets it a second verdict.
- One failed self-test fails the unit. No number is spent on a unit until it has passed them all.
- A number that doesn't stick is written three times before the unit fails, and stays spent.
- A unit that says it wrote another number than it was sent is restarted and checked as after any
  write, and both numbers are spent. One late answer for a withdrawn number isn't such a write.
- A unit that's taken up blank gets a number that has never been spent, even if the ledger knows its
  ID or a station was killed partway through it. Until its verdict, its restarts and lost writes go
  on with that number.
- The line that two units may share an ID comes only with a blank unit's first number, and not with
  one that replaces a withdrawn number.
- A unit that arrives with any number that this ledger gave to its ID is tested again and keeps it,
  even on another day. If that number has been seen under another ID, it gets a new one. So does a
  unit whose number turns up under another ID before it has passed. The restart that was to check
  the old number then counts as the unit's own, if it hadn't begun.
- Any other number that a unit arrives with is from elsewhere, even if the ledger knows its ID. The
  unit fails and keeps that number, which is then never given out.
- A unit that has shown a number isn't taken for blank if it loses that before its verdict. A wrong
  number that it shows after it's been given one is a lost write, and is written over.
- After a verdict, a unit is left alone until another takes its place, it's retested, or its console
  has been silent for five seconds. So one that's swapped in sooner, and loops or sticks without
  ever giving its ID, is taken for the last. A unit that has restarted, and whose ID only gets
  through after its verdict, gets a second.
- After `too slow`, five seconds of silence only end that wait if the next thing that's recognized
  is from another boot. If the slow boot speaks again first, it takes another five.
- A unit that's swapped for another before its verdict gets none. The station names it, lists its
  console as unfinished and exits with 1.
- Of what a console printed before the station started, only the last boot counts, though any number
  named in it is spent. If that's 4,095 bytes or more, the terminal may have dropped the end, so no
  boot counts, and a unit that has hung by then looks like an empty slot. Nor does one count if all
  that's recognized there is answers from a menu, even `failed`.
- A hang in a boot that gave no ID is filed under an unknown unit. If a known unit was partway, it
  gets no verdict, and is named and listed as unfinished in the same way.
- The day's list is read once, at the start, and a top-up adds to its end for that run. Repeated and
  spent numbers are skipped. When it runs out, good units are put on hold, and aren't failed. A
  top-up that adds a number retests each console that shows a hold and isn't silent, and any whose
  hold was just being saved.
- A top-up may bring the numbers that are left to 5,000,000 at most.
- `status` shows a verdict until a unit is next taken up there, and `empty` until something is
  recognized after the start or a retest. Any byte puts off `silent`, as it does a hang, but only
  something that's recognized ends it.
- A console that has closed, or that `--once` has left, keeps its state, and can't be paused or
  retested. It's no longer watched, so its verdict doesn't turn silent. With `--once` a paused
  console is left as `unfinished`, so a second pause of it is refused.
- A paused console gets no warning, and a number that's named there is still spent. A unit that was
  partway is dropped, and its console is listed as unfinished unless that ID later gets a verdict
  there. If it had given no ID, any later verdict there will do.
- A retest is refused while a unit is being worked on, even a silent one. Otherwise it takes up what
  is there as a new arrival. Of what the console printed before, only the numbers named count.
- A unit that's first heard at its menu or in its application after a retest is restarted, however
  much later that is. That's neither a missed countdown nor a step toward a loop. If it goes silent
  at its menu instead, it has hung at the self-test.
- The station listens at `station.sock` in the ledger's folder. If it can't make that socket, it
  says so, and runs without it. A request that hasn't all arrived in five seconds is dropped.
- One station uses a ledger at a time. It stops if the ledger can't be written or is changed under
  it, and won't start on one that's damaged, apart from a last line that a crash left unfinished.
  A last entry that has only lost its line's end is kept. Zeros are put down to a crash only if
  they fill the line's part of a 512-byte sector, and there are at least two.
- The ledger's file is the only record, so rule 1 doesn't survive one that's cut short or put back
  from a backup.
- The station puts each console in raw mode, and leaves its speed as it was.
- A rack that's killed outright leaves its links behind, until the next rack in that folder starts.
  That removes every link there from a slot's name to a pseudo-terminal, and nothing else.
