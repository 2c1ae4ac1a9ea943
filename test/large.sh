#!/bin/sh
# Drains a relay under a transfer of 256 MiB, and then one that has 400 sessions on a lossy network.
set -eu

"$PROGRAM" > out <<'END'
relays a b
network rate 64K
session s on a
channel s/file bulk window 4M
at 0s send s/file up 256M
at 0s close s/file up
at 1s drain a
END
grep -Eq '^s/file up +268,435,456 +268,435,456 +0 .* same$' out

{
  echo 'relays a b c d'
  echo 'network loss 2% jitter 3ms'
  for n in $(seq 400); do
    echo "session s$n on a"
    echo "channel s$n/shell keys window 4K"
    echo "channel s$n/file bulk window 32K"
    echo "at ${n}ms send s$n/file up 100K"
    echo "at 0ms type s$n/shell up \"hello world\" every 300ms"
  done
  echo 'at 100ms drain a'
  echo 'at 2s crash b'
} | "$PROGRAM" > out
grep -q '^a began to drain at 100ms, and was empty' out
test "$(grep -c ' same$' out)" = 800
