alpha began to drain at 100ms, and was empty at 179ms.

paused at  session  cause  from   to    pause
    130ms  ops      drain  alpha  beta   49ms

session  pauses  longest  total
ops           1     49ms   49ms

stream            sent  received  resent  most unread  window  closed at  result
ops/shell up         7         7       0            1   4,096       open  same
ops/backup up  204,800   204,800       0       20,480  65,536      269ms  same

The run took 270ms, and the network lost 0 of 874 packets.
OK: every stream was received as it was sent.
