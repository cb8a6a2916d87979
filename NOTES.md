# Notes

## Open questions about the spec
- **What do the controllers say?** The spec gives no protocol, so this project defines one. It takes
  for granted that a controller knows its own chip ID, can tell one of its boots from the next, and
  can be restarted by a command.
- **Does a restart void the self-tests that had already passed?** Here it does, until all of them
  have passed in one boot. After that they stand.
- **What of a unit that arrives with a number that this ledger didn't give it?** Here it fails and
  keeps that number, which is then never given out.
- **Is there a limit on retrying a missed countdown?** Here there's none, since giving up would
  count the misses against the unit. A unit that can't hear the key never gets a verdict.

## Rules that must always hold
1. A serial number that may have been written to one unit is never given to another, even if the
   station is killed or loses power, or someone swaps the unit halfway through.
2. A restart voids any test in progress. No unit gets a number unless it passed every self-test in
   one boot.
3. A countdown that the station missed is retried, and is never counted as the unit's fault.
4. A unit passes only if it shows its number after a restart.
5. A failure is filed under the last stage that the unit reached.
