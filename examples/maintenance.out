alpha began to drain at 300ms, and was empty at 516ms.

paused at  session  cause  from   to     pause
    335ms  console  drain  alpha  gamma   36ms
    381ms  logs     drain  alpha  beta    39ms
    429ms  backup   drain  alpha  beta    86ms
    800ms  backup   crash  beta   gamma  322ms
    800ms  logs     crash  beta   gamma  390ms

session  pauses  longest  total
backup        2    322ms  408ms
logs          2    390ms  429ms
console       1     36ms   36ms

stream                  sent   received   resent  most unread  window  closed at  result
backup/shell up            6          6        0            2   4,096       open  same
backup/archive up  1,048,576  1,048,576  523,268       65,536  65,536    2,827ms  same
logs/tail up              13         13        0           13  16,384       23ms  same
logs/tail down       102,400    102,400   49,152       16,384  16,384    1,489ms  same
console/shell up           7          7        0            1   4,096       open  same

The run took 2,828ms, and the network lost 59 of 6,411 packets.
OK: every stream was received as it was sent.
