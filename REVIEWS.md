# Reviews

Bugs 1 to 4 have since been fixed, and the fifth is accepted as a limit. The owner has settled
both reviews' questions. README.md and NOTES.md say what holds today.

## 2027-01-07, at 2850406

I ran the built program on pseudo-terminals, against the rack and against scripted units. I tried
the time limit with swaps, silence, noise, pauses, missed countdowns and odd durations. I tried a
ledger that was linked, replaced, deleted, cut at every byte or made by the build before, and
malformed requests, a top-up of 4,999,000 numbers and flooded consoles. A rack of 24 ran through
random swaps, requests, freezes and kills. No number was stored on two units, and nothing panicked.

### Bugs

**1. A unit that has passed and been taken out is failed by the next station.**
- Input: on a new ledger, run `station --once one`. Unit 0000000a passes as LE-0001. In its last
  boot it answers both the key and the `hello` with `menu LE-0001`, as the simulator does, but 5 ms
  apart. The station exits with 0. Take the unit out, leave the terminal open, and run the same
  command again.
- Right answer: `one` is empty, and the report still has the pass. The unit had its verdict, and
  was gone before this station started. No test of it was begun, let alone failed.
- What it did: it printed `found unit 0000000a`, and five seconds later
  `FAIL unit 0000000a at the self-test: went silent`, and exited with 1. `report` now lists the unit
  as failed, and LE-0001 as spent on a unit that hasn't passed with it.
- The rack shows it too. Let 32 `healthy` units pass without `--once`, press Ctrl-C, silence the
  rack by `kill -STOP`, and start the station again. One Ctrl-C in 40, with `--noise 0`, left an
  answer unread, and `report` then went from `Passed: 32` to 31 and a failure.

**2. A unit that failed as too slow is taken up again in the same boot, and can pass.**
- Input: `--time-limit 8s`, without `--once`. Unit 0000000a takes two seconds over each of its first
  three tests, and six over the laser's, printing nothing during a test. If it's asked again, it
  takes a second over each. Nobody swaps it, restarts it or asks for a retest.
- Right answer: one verdict, no further order, no number, and exit code 1. The ticket says that the
  unit is then left alone, and its case 3 that the end of the test gives no second verdict. NOTES.md
  says that silence later in that boot doesn't get it one. (Its general rule, that five seconds of
  silence end the wait after a verdict, clashes with that. Here the silence began before the
  verdict, and the late answer names the same chip and the same boot.)
- What it did: `FAIL … at the self-test: too slow` at 8 s, `found unit 0000000a` at 12 s, and
  `PASS unit 0000000a is LE-0001` at 16 s. The summary and `report` show only the pass, and the exit
  code is 0. If the laser's test always takes six seconds, it's run again and again, with another
  failure in the ledger every 12 seconds.

### For the owner to decide

I saw each of these. Most are limits that README.md or NOTES.md gives.

- **Should a stuck unit always end the wait?** With `--once --time-limit 3s`, a unit that printed
  dots in its application had no verdict after 40 s. That's the open question in NOTES.md. Nor had
  one that got the key, printed `Service menu` and then stuck, though no countdown was missed. One
  that showed `sn_0042`, which isn't in the form of a serial number, was never heard at its menu,
  and had no verdict after 10 s. And a stuck unit is `empty` to a second run, which waits for it.
- **May a unit pass after its time is up?** With `8s`, one whose ID was lost in a first boot of
  seven seconds passed at 13 s, though the ticket has time run on through restarts. With `3s`, one
  that spent 20 s in its last countdown passed.
- **Should a bad cable count as the unit's time?** With `--noise 3` and `8s`, 21 of 32 healthy units
  failed as too slow. All 32 passed with no limit, and with `8s` at the default noise.
- **May a swap put a verdict on the wrong unit?** One that's put in two seconds after a pass, and
  sticks without giving its ID, is never failed: `status` shows the last unit's `PASS`, and the exit
  code is 0. If it's put in before a verdict, the unit that left fails as too slow, at a stage that
  only the new one reached.
- **May one unit's pass hide another's failure?** Of two units with one ID, on two consoles, one
  failed as too slow and the other then passed. `--once` exited with 0, and listed only the pass.
- **Should a second station be refused a console that's in use?** Two stations with different
  ledgers shared six consoles without a warning. One passed a unit as LE-0002, and the other wrote
  B-4 over that and passed it too.
- **Should an overloaded station say so?** With 128 consoles flooded by `yes`, none of them had
  failed after 25 s under a limit of `8s`. With 32 flooded, all failed. Healthy units passed in both.
- **Is the ledger's file enough of a record?** Cut short anywhere after its header, it's read with
  no warning, so the numbers on the lost lines count as unspent.

## 2027-01-07, a second review, at 72af393

The code is the same, so the two bugs above are still open. I looked elsewhere, again with the built
program on pseudo-terminals. I tried units that store the wrong number, queue their orders, give no
ID or print text like a banner, and the warnings after a swap. I tried odd and long names for
consoles and ledgers, odd and piped lists, extreme options for the rack, a looped-back console and
one that wasn't raw. I tried `nohup`, Ctrl-S, a ledger that was locked or couldn't grow, a renamed
folder, few descriptors, and 128 consoles with a ledger of 1,000,000 units. Nothing panicked.

### Bugs

**3. A number that one unit says it has stored is given to another.**
- Input: a new ledger, the list LE-0001 to LE-0100, and `station --once one two three`. Unit
  0000000a, on `one`, passes its tests, but has a stuck bit: told to `write LE-0001`, it stores
  LE-0003, and answers `written LE-0003` in an intact frame. Good blank units are put on `two` four
  seconds after it, and on `three` after eight.
- Right answer: LE-0003 is spent, and the unit on `three` gets LE-0004. SPEC.md says that a number
  that may have been written to one unit is never given to another. And 0000000a fails, since by
  NOTES.md a number that doesn't stick is written three times before the unit fails. The station
  does both if the same unit answers `written LE-0001`, and only shows LE-0003 at its menu.
- What it did: `three: PASS unit 0000000c is LE-0003`, so two units held LE-0003. `report` had no
  sign of that, and listed only LE-0001 under 0000000a. After 40 s that unit had been written 155
  times, and had the warning of no progress, but no verdict. With `--time-limit 8s` it failed as too
  slow, and LE-0003 was still given out.

**4. After a swap, the warning of no progress comes at once, or never.**
- Input: `station one`, with no time limit. A good unit passes, and is taken out 35 s after it was
  put in. Two seconds later, unit 0000000b is put in. It gives its ID, and sticks at its memory
  check, printing a dot each second.
- Right answer: a warning 30 s later. NOTES.md gives one for 30 seconds of output without progress.
- What it did: it printed `found unit 0000000b`, and nothing more in 70 s. If the swap takes seven
  seconds, the warning comes on time.
- The rack shows the opposite. Start `rack rack --seed 7 --noise 0 --swap 32s healthy,healthy`, and
  at once a station without `--once`. Under half a second after it found the second unit, which went
  on to pass, it printed `the unit is talking but making no progress; check the cable and its speed`.

**5. A station that stops can leave another out of the operator's reach.**
- Input: while a station runs on the ledger `L`, run `mv L L.old` and `cp -a L.old L` (or `init L`).
  Start a second station on `L`, with another console. `status L` reaches it. Then stop the first by
  Ctrl-C, or let it stop by itself when it finds its ledger changed.
- Right answer: `status L` and `pause` still reach the second station, which is using that ledger.
- What it did: both exited with 2 and `no station is using L`, while the second station ran on. A
  third station was refused, with `another station is using L`.

### For the owner to decide

I saw each of these. The first three depend on what real controllers do, and NOTES.md doesn't list
them among the things that it takes for granted.

- **Does a controller drop what it's sent during a test?** The simulator does, and the station
  repeats each order every 250 ms. A good unit that took a second over each test, and read its
  orders in turn, ran them 4, 16, 64 and 256 times, the last being the laser's. It was given its
  number after 86 s, and with a limit of `60s` it failed as too slow.
- **May a controller print anything like a banner?** It's taken for a restart, even if the frames on
  either side name the same boot. A good unit that counted up `Checking memory banks: 8 MB`, `16 MB`
  and so on failed as a restart loop in its first boot. So did one that printed
  `Laser engraver test OK` during that test.
- **Does a controller remember a failed test?** If noise garbles `failed interlock`, the test is run
  again without a word. A unit that failed it only the first time passed.
- **Should a list's numbers have to share a form?** With a heading, and a last line cut short, three
  units passed as `SERIAL`, `------` and `LE-00`, with exit code 0.
- **May a unit with no ID get another failed, or be failed twice?** One was swapped in its fourth
  boot, within two seconds, for a good unit that gave its ID. That failed as a restart loop at its
  first restart. Another failed as a loop, was pulled out, and was listed again as `went silent`.
- **Should held output stop the whole rack?** After Ctrl-S in the station's terminal, all eight units
  missed their countdowns, and `status` got no answer. They all passed after Ctrl-Q.
- **Should the station check its consoles more when it starts?** It followed a killed rack's link to
  an unrelated terminal, sent it `hello`, and left its modes changed. With 64 consoles and a limit of
  100 open files it started, and exited with 2 as soon as the units needed numbers.
