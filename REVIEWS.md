# Reviews

## 2027-01-07, at 2850406

I ran the built program on pseudo-terminals, against the rack and against scripted units. I tried
the time limit with swaps, silence, noise, pauses, missed countdowns and odd durations. I tried a
ledger that was linked, replaced, deleted, cut at every byte or made by the build before, and
malformed requests, a top-up of 4,999,000 numbers and flooded consoles. A rack of 24 ran through
random swaps, requests, freezes and kills. No number was stored on two units, and nothing panicked.

### Bugs

**1. A unit that has passed and been taken out is failed by the next station.**
- Input: on a new ledger, run `station --once one`. Unit 0000000a passes as LE-0001. In its last
  boot it answers both the key and the `hello` with `menu LE-0001`, as the simulator does, but 5 ms
  apart. The station exits with 0. Take the unit out, leave the terminal open, and run the same
  command again.
- Right answer: `one` is empty, and the report still has the pass. The unit had its verdict, and
  was gone before this station started. No test of it was begun, let alone failed.
- What it did: it printed `found unit 0000000a`, and five seconds later
  `FAIL unit 0000000a at the self-test: went silent`, and exited with 1. `report` now lists the unit
  as failed, and LE-0001 as spent on a unit that hasn't passed with it.
- The rack shows it too. Let 32 `healthy` units pass without `--once`, press Ctrl-C, silence the
  rack by `kill -STOP`, and start the station again. One Ctrl-C in 40, with `--noise 0`, left an
  answer unread, and `report` then went from `Passed: 32` to 31 and a failure.

**2. A unit that failed as too slow is taken up again in the same boot, and can pass.**
- Input: `--time-limit 8s`, without `--once`. Unit 0000000a takes two seconds over each of its first
  three tests, and six over the laser's, printing nothing during a test. If it's asked again, it
  takes a second over each. Nobody swaps it, restarts it or asks for a retest.
- Right answer: one verdict, no further order, no number, and exit code 1. The ticket says that the
  unit is then left alone, and its case 3 that the end of the test gives no second verdict. NOTES.md
  says that silence later in that boot doesn't get it one. (Its general rule, that five seconds of
  silence end the wait after a verdict, clashes with that. Here the silence began before the
  verdict, and the late answer names the same chip and the same boot.)
- What it did: `FAIL … at the self-test: too slow` at 8 s, `found unit 0000000a` at 12 s, and
  `PASS unit 0000000a is LE-0001` at 16 s. The summary and `report` show only the pass, and the exit
  code is 0. If the laser's test always takes six seconds, it's run again and again, with another
  failure in the ledger every 12 seconds.

### For the owner to decide

I saw each of these. Most are limits that README.md or NOTES.md gives.

- **Should a stuck unit always end the wait?** With `--once --time-limit 3s`, a unit that printed
  dots in its application had no verdict after 40 s. That's the open question in NOTES.md. Nor had
  one that got the key, printed `Service menu` and then stuck, though no countdown was missed. One
  that showed `sn_0042`, which isn't in the form of a serial number, was never heard at its menu,
  and had no verdict after 10 s. And a stuck unit is `empty` to a second run, which waits for it.
- **May a unit pass after its time is up?** With `8s`, one whose ID was lost in a first boot of
  seven seconds passed at 13 s, though the ticket has time run on through restarts. With `3s`, one
  that spent 20 s in its last countdown passed.
- **Should a bad cable count as the unit's time?** With `--noise 3` and `8s`, 21 of 32 healthy units
  failed as too slow. All 32 passed with no limit, and with `8s` at the default noise.
- **May a swap put a verdict on the wrong unit?** One that's put in two seconds after a pass, and
  sticks without giving its ID, is never failed: `status` shows the last unit's `PASS`, and the exit
  code is 0. If it's put in before a verdict, the unit that left fails as too slow, at a stage that
  only the new one reached.
- **May one unit's pass hide another's failure?** Of two units with one ID, on two consoles, one
  failed as too slow and the other then passed. `--once` exited with 0, and listed only the pass.
- **Should a second station be refused a console that's in use?** Two stations with different
  ledgers shared six consoles without a warning. One passed a unit as LE-0002, and the other wrote
  B-4 over that and passed it too.
- **Should an overloaded station say so?** With 128 consoles flooded by `yes`, none of them had
  failed after 25 s under a limit of `8s`. With 32 flooded, all failed. Healthy units passed in both.
- **Is the ledger's file enough of a record?** Cut short anywhere after its header, it's read with
  no warning, so the numbers on the lost lines count as unspent.
