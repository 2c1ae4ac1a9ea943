# Alpha is drained for maintenance while it carries three sessions, and later beta crashes.
relays alpha beta gamma
network delay 10ms jitter 3ms loss 1%

session backup on alpha
channel backup/shell keys window 4K
channel backup/archive bulk window 64K
at 0ms send backup/archive up 1M
at 0ms close backup/archive up
at 300ms type backup/shell up "df -h\n" every 40ms

session logs on alpha
channel logs/tail bulk window 16K
at 0ms send logs/tail up "tail app.log\n"
at 0ms close logs/tail up          # Half closed: the answer still comes down.
at 50ms send logs/tail down 100K
at 100ms stall logs/tail down for 600ms
at 900ms close logs/tail down

session console on alpha
channel console/shell keys window 4K
at 0ms type console/shell up "uptime\n" every 150ms

at 300ms drain alpha
at 800ms crash beta
