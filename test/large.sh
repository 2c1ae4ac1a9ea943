#!/bin/sh
# Plays scripts that are too large for the other tests. The comment above each says what it's for.
set -eu

# A relay drains under a transfer of 256 MiB, and nothing is resent.
"$PROGRAM" > out <<'END'
relays a b
network rate 64K
session s on a
channel s/file bulk window 4M
at 0s send s/file up 256M
at 0s close s/file up
at 1s drain a
END
grep -Eq '^s/file up +268,435,456 +268,435,456 +0 .* same$' out

# A relay drains 400 sessions on a lossy network, while one of its peers crashes.
{
  echo 'relays a b c d'
  echo 'network loss 2% jitter 3ms'
  for n in $(seq 400); do
    echo "session s$n on a"
    echo "channel s$n/shell keys window 4K"
    echo "channel s$n/file bulk window 32K"
    echo "at ${n}ms send s$n/file up 100K"
    echo "at 0ms type s$n/shell up \"hello world\" every 300ms"
  done
  echo 'at 100ms drain a'
  echo 'at 2s crash b'
} | "$PROGRAM" > out
grep -q '^a began to drain at 100ms, and was empty' out
test "$(grep -c ' same$' out)" = 800

# A roll goes through a fleet that has just enough room for its 200 sessions while one relay is out.
{
  echo 'relays a b c'
  echo 'network delay 30ms'
  for relay in a b c; do echo "capacity $relay 100"; done
  for n in $(seq 100); do
    echo "session a$n on a"
    echo "session b$n on b"
    echo "channel a$n/shell keys window 4K"
    echo "at ${n}ms type a$n/shell up \"hello world\" every 5s"
  done
  echo 'at 100ms roll a b c off 10s within 1m'
} | "$PROGRAM" --summary > out
test "$(grep -Ec '^[abc] +100 +100 .* done$' out)" = 3

# An idle session pauses for three hops. The longest pause waits for a keystroke too.
grep -q '^Pauses: 300, longest 130ms.$' out

# A roll goes through a fleet that has no room until some is lent. That's taken back while relay a
# still uses it.
{
  echo 'relays a b'
  for relay in a b; do
    echo "capacity $relay 100"
    for n in $(seq 100); do
      echo "session $relay$n on $relay"
      echo "channel $relay$n/shell keys window 4K"
      echo "at ${n}ms type $relay$n/shell up \"hello world\" every 5s"
      echo "at $((n * 100))ms capacity $relay $((100 + n))"
    done
    echo "at 40s capacity $relay 100"
  done
  echo 'at 0ms roll a b off 5s within 1m'
} | "$PROGRAM" --summary > out
grep -Eq '^a +200 +200 +200 .* done$' out
grep -Eq '^b +100 +200 +0 .* done$' out
grep -q '^Pauses: 300,' out

# The client takes over 1,000 timeouts to reach the only relay that works.
{
  echo 'network delay 0ms'
  for n in $(seq 2100); do echo "relays r$n"; done
  echo 'session s on r1'
  for n in $(seq 2099); do echo "at 0ms crash r$n"; done
} | "$PROGRAM" --summary > out
grep -Eq '^r2100 +- +1 +1 ' out

# At this loss, some session is nearly always looking for a relay. The run has to end all the same.
{
  echo 'relays a b c'
  echo 'network loss 60%'
  for n in $(seq 1000); do echo "session s$n on a"; done
  echo 'at 1s crash a'
} | "$PROGRAM" --summary > out
grep -q '^OK' out
