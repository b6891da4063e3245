#!/bin/sh
# A run that's stopped partway removes its unfinished files, and leaves the earlier result alone.
set -e

printf 'loud' > short
"$PROGRAM" short out > /dev/null
cp out/takes.txt earlier-takes

# This sparse recording takes far longer to read than the test waits.
dd if=/dev/null of=long bs=1048576 seek=200000 2> /dev/null
"$PROGRAM" long out --threads 2 2> errors &
worker=$!
until [ -e out/takes.txt.partial ]; do
  kill -0 "$worker"
  sleep 0.05
done

kill -TERM "$worker"
code=0
wait "$worker" || code=$?

set -x
test "$code" = 143
test "$(cat errors)" = 'condense: interrupted'
test "$(ls -A out | tr '\n' ' ')" = 'condensed.raw takes.txt '
cmp short out/condensed.raw
cmp earlier-takes out/takes.txt
