#!/bin/sh
# A run that's stopped partway removes its unfinished files, and leaves the earlier result alone.
set -e

printf 'loud' > short
"$PROGRAM" short out > /dev/null
cp out/takes.txt earlier-takes

# This sparse recording takes far longer to read than the test waits.
dd if=/dev/null of=long bs=1048576 seek=200000 2> /dev/null

has_written() {
  [ -e out/takes.txt.partial ] && [ "$(wc -c < out/condensed.raw.partial)" -ge "$1" ]
}

# Sends a signal once that many bytes of audio are written. Any other arguments are options.
check_signal() {
  bytes=$1
  shift
  echo "stopping after $bytes bytes, with $*"
  "$PROGRAM" long out "$@" 2> errors &
  worker=$!
  until has_written "$bytes"; do
    kill -0 "$worker"
    sleep 0.02
  done

  kill -TERM "$worker"
  code=0
  wait "$worker" || code=$?

  (
    set -x
    test "$code" = 143
    test "$(cat errors)" = 'condense: interrupted'
    test "$(ls -A out | tr '\n' ' ')" = 'condensed.raw takes.txt '
    cmp short out/condensed.raw
    cmp earlier-takes out/takes.txt
  )
}

# A lone worker never waits for another, and has to hear of the signal all the same.
for threads in 1 2; do
  check_signal 0 --threads "$threads"

  # The first 2 GB are written provisionally, so one background sync follows another.
  check_signal 100000000 --threads "$threads" --min-silence 3h
done
