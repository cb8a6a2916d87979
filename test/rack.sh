#!/bin/sh
# The rack boots a controller on a real terminal, and takes its links away when it's stopped.
set -e

start_rack() {
  : > rack.out
  timeout 60 "$PROGRAM" rack rack "$@" > rack.out &
  rack=$!
  timeout 20 sh -c 'until grep -q "rack is on" rack.out; do sleep 0.05; done'
}

trap 'kill $rack 2> /dev/null || true' EXIT
start_rack healthy --noise 0
timeout 20 grep -q 'Starting the main application' rack/slot1

if "$PROGRAM" rack rack healthy 2> second.err; then exit 1; fi
grep -q 'another rack is using' second.err

kill $rack
wait $rack
[ -z "$(ls rack)" ]

# Whatever else has a slot's name, the rack leaves the folder as it found it. It refuses to start if
# it needs that name.
for make in 'ln -s /dev/ttyUSB0' 'ln -s ../rack.out' touch mkdir; do
  for name in slot1 slot2 slot7; do
    $make rack/$name
    before=$(ls -l rack)
    if [ $name = slot7 ]; then
      start_rack healthy healthy
      kill $rack
      wait $rack
    else
      timeout 5 "$PROGRAM" rack rack healthy healthy 2>&1 | grep -q 'already exists'
    fi
    [ "$(ls -l rack)" = "$before" ]
    rm -r rack/$name
  done
done

# The links of a rack that was killed are cleared away by the next.
ln -s /dev/pts/999 rack/slot1
ln -s /dev/pts/998 rack/slot7
start_rack healthy
[ "$(ls rack)" = slot1 ]
kill $rack
wait $rack
