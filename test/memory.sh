#!/bin/sh
# Checks that transfers that are over take no memory. Each is over before the next begins.
set -eu

if ! env time -f %M -o peak true 2> /dev/null; then
  echo 'GNU time is needed to measure memory' > "$SKIP_FILE"
  exit 0
fi

# Plays standard input, and prints the peak resident memory in MB.
peak_mb() {
  env time -f %M -o peak "$PROGRAM" > out || exit 1
  echo $(($(cat peak) / 1024))
}

peak=$({
  echo 'relays a'
  echo 'network rate 1M'
  for n in $(seq 0 19); do
    echo "session s$n on a"
    echo "channel s$n/f bulk window 16M"
    echo "at ${n}s send s$n/f up 16M"
    echo "at ${n}s close s$n/f up"
  done
} | peak_mb)
test "$peak" -lt 300 || { echo "twenty transfers of 16M took $peak MB"; exit 1; }
