#!/bin/sh
# The rack boots a controller on a real terminal, and takes its links away when it's stopped.
set -e

timeout 60 "$PROGRAM" rack rack healthy --noise 0 > rack.out &
rack=$!
trap 'kill $rack 2> /dev/null || true' EXIT
timeout 20 sh -c 'until [ -e rack/slot1 ]; do sleep 0.05; done'
timeout 20 grep -q 'Starting the main application' rack/slot1

if "$PROGRAM" rack rack healthy 2> second.err; then exit 1; fi
grep -q 'another rack is using' second.err

kill $rack
wait $rack
[ -z "$(ls rack)" ]

# A link to a real console isn't the rack's to remove.
ln -s /dev/ttyUSB0 rack/slot7
timeout --preserve-status 1 "$PROGRAM" rack rack healthy > /dev/null
[ "$(readlink rack/slot7)" = /dev/ttyUSB0 ]

# A rack that can't start leaves no link behind.
touch rack/slot2
if timeout 20 "$PROGRAM" rack rack healthy healthy 2> /dev/null; then exit 1; fi
[ ! -L rack/slot1 ]
