#!/bin/sh
# A file that holds more than its size says is refused, and the earlier result is left alone.
set -ex

# Linux gives this file's size as 0.
if [ ! -f /proc/version ]; then
  echo 'there is no /proc/version' > "$SKIP_FILE"
  exit 0
fi

printf 'loud' > short
"$PROGRAM" short out > /dev/null

code=0
"$PROGRAM" /proc/version out || code=$?
test "$code" = 1
test "$(ls -A out | tr '\n' ' ')" = 'condensed.raw takes.txt '
cmp short out/condensed.raw
