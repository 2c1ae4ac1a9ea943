relays alpha beta
session ops on alpha
channel ops/shell keys window 4K
channel ops/backup bulk window 64K

at 0ms send ops/backup up 200K
at 0ms close ops/backup up
at 0ms type ops/shell up "uptime\n" every 40ms
at 100ms drain alpha
