#!/bin/sh
# The station judges a rack of mixed units over real, noisy terminals.
set -e

refused() {
  message=$1
  shift
  code=0
  "$PROGRAM" station --serials today "$@" 2> err || code=$?
  [ "$code" = 2 ] && grep -qF "$message" err || { echo "$*: exit $code: $(cat err)"; exit 1; }
}

printed() { grep -qE "$1" "$2" || { echo "no '$1' in $2:"; cat "$2"; exit 1; }; }

seq -f 'LE-%g' 10 > today
"$PROGRAM" init ledger
timeout 120 "$PROGRAM" rack rack healthy deaf:2 loops:loader loops:self_test hangs:memory \
  fails:laser forgets holds:OLD-1 loops:countdown deaf:1000 > rack.out &
rack=$!
trap 'kill $rack $station 2> /dev/null || true' EXIT
timeout 20 sh -c 'until [ -e rack/slot10 ]; do sleep 0.05; done'

refused "isn't a terminal" --ledger ledger today
refused 'is named twice' --ledger ledger rack/slot1 ./rack/slot1
refused 'has no ledger' --ledger mistyped rack/slot1

code=0
timeout 100 "$PROGRAM" station --ledger ledger --serials today --once rack/slot[1-9] > out || code=$?
[ "$code" = 1 ]
printed 'slot1: PASS unit [0-9a-f]{8} is LE-' out
printed 'slot2: the station missed the countdown \(2 so far\)' out
printed 'slot2: PASS' out
printed 'slot3: FAIL .* at the firmware loader: restart loop' out
printed 'slot4: FAIL .* at the self-test: restart loop' out
printed 'slot5: FAIL .* at the memory check: went silent' out
printed "slot6: FAIL .* at the self-test: the laser test failed" out
printed "slot7: FAIL .* at the serial number check: the number didn't stick" out
printed 'slot8: FAIL .* arrived with a number from elsewhere' out
[ "$(grep -c 'slot9: keeps restarting during its countdown' out)" = 1 ]
[ "$(grep Unfinished out)" = 'Unfinished: rack/slot9' ]

"$PROGRAM" report ledger > report
printed '^Passed: 2' report
printed "^Numbers spent on a unit that hasn't passed with them: 2" report

# A unit that's tested again keeps its number, and the station runs on until it's stopped.
timeout 100 "$PROGRAM" station --ledger ledger --serials today rack/slot1 > again &
station=$!
timeout 60 sh -c 'until grep -q PASS again; do sleep 0.05; done'
refused 'another station is using' --ledger ledger rack/slot2
kill $station
wait $station
[ "$(grep PASS again)" = "$(grep 'slot1: PASS' out)" ]
printed '^Passed: 1' again

# A station that's stopped partway through a unit says so, and exits with 1.
timeout 100 "$PROGRAM" station --ledger ledger --serials today rack/slot10 > partway &
station=$!
timeout 60 sh -c 'until grep -q "found unit" partway; do sleep 0.05; done'
kill $station
code=0
wait $station || code=$?
[ "$code" = 1 ]
printed '^Unfinished: rack/slot10' partway
