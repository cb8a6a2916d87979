#!/bin/sh
# The rack boots a controller on a real terminal, and takes its links away when it's stopped.
set -e

timeout 60 "$PROGRAM" rack rack healthy --noise 0 > rack.out &
rack=$!
trap 'kill $rack 2> /dev/null || true' EXIT
timeout 20 sh -c 'until [ -e rack/slot1 ]; do sleep 0.05; done'
timeout 20 grep -q 'Starting the main application' rack/slot1

if "$PROGRAM" rack rack healthy 2> second.err; then exit 1; fi
grep -q 'another rack is using' second.err

kill $rack
wait $rack
[ -z "$(ls rack)" ]
