#!/bin/sh
# Checks that transfers that are over take no memory. Each is over before the next begins.
set -eu

if ! env time -f %M -o peak true 2> /dev/null; then
  echo 'GNU time is needed to measure memory' > "$SKIP_FILE"
  exit 0
fi

# Plays standard input, and prints the peak resident memory in MB.
peak_mb() {
  env time -f %M -o peak "$PROGRAM" > out || exit 1
  echo $(($(cat peak) / 1024))
}

peak=$({
  echo 'relays a'
  echo 'network rate 1M'
  for n in $(seq 0 19); do
    echo "session s$n on a"
    echo "channel s$n/f bulk window 16M"
    echo "at ${n}s send s$n/f up 16M"
    echo "at ${n}s close s$n/f up"
  done
} | peak_mb)
test "$peak" -lt 300 || { echo "twenty transfers of 16M took $peak MB"; exit 1; }

# Prints a script with $1 transfers of 2M, and the event $2 on each stream as its transfer begins.
# They take both directions and both kinds of channel, with two channels to a session.
transfers() {
  echo 'relays a b'
  echo "network rate 1M $3"
  for n in $(seq 0 $(($1 - 1))); do
    session=s$((n / 4))
    case $((n % 4)) in
      0) echo "session $session on a"
         echo "channel $session/f bulk window 2M"
         echo "channel $session/k keys window 2M"
         stream="$session/f up" ;;
      1) stream="$session/f down" ;;
      2) stream="$session/k up" ;;
      3) stream="$session/k down" ;;
    esac
    echo "at ${n}s send $stream 2M"
    echo "at ${n}s $2" | sed "s|STREAM|$stream|"
  done
}

# However a transfer goes and whatever follows it, 24 of them take about as much memory as 4.
expect_level() {
  few=$(transfers 4 "$1" "${2-}" | peak_mb)
  many=$(transfers 24 "$1" "${2-}" | peak_mb)
  test "$many" -le $((few + 20)) || { echo "$*: 4 took $few MB, and 24 took $many MB"; exit 1; }
}

expect_level 'close STREAM'
expect_level 'close STREAM' 'loss 1% jitter 5ms'
expect_level 'stall STREAM for 100ms'
expect_level 'crash a for 50ms'

# These streams never again have nothing in flight.
expect_level "type STREAM \"$(printf '%02500d' 0)\" every 10ms"
