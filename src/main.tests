// These tests run the real main on a simulated machine.
import server/scenarios { CommandResult, run_command, start_command }

const drain_example: [u8] = embed "../examples/drain.relay"
const drain_report: [u8] = embed "../examples/drain.out"
const maintenance_example: [u8] = embed "../examples/maintenance.relay"
const maintenance_report: [u8] = embed "../examples/maintenance.out"

const crash = """
  relays a b
  session ops on a
  session idle on b
  channel ops/file bulk window 8K
  at 0ms send ops/file up 20K
  at 0ms close ops/file up
  at 0ms send ops/file down "hello"
  at 50ms crash a

  """

fn with_tool(scene: fn()) {
  scenarios.run(main, autostart: false, files: [("crash", crash)], scene)
}

fn refusal(message: Str) -> CommandResult {
  CommandResult { exit_code: 2, stderr: "relay-drain: {message}\n" }
}

test "a report has each pause, each session and each stream" with scenarios {
  report = """
    paused at  session  cause  from  to  pause
         50ms  ops      crash  a     b   257ms

    session  pauses  longest  total
    ops           1    257ms  257ms
    idle          0      0ms    0ms

    stream           sent  received  resent  most unread  window  closed at  result
    ops/file up    20,480    20,480   8,192        8,192   8,192      370ms  same
    ops/file down       5         5       0            5   8,192       open  same

    The run took 371ms, and the network lost 0 of 177 packets.
    OK: every stream was received as it was sent.

    """
  with_tool(() => {
    expect run_command("crash") == CommandResult { stdout: report }
    expect run_command("", input: crash) == CommandResult { stdout: report }
  })
}

test "a run that loses bytes says so, and exits with 1" with scenarios {
  report = """
    paused at  session  cause  from  to    pause
         50ms  ops      crash  a     -   unended
         50ms  idle     crash  b     -   unended

    session  pauses  longest    total
    ops           1  unended  unended
    idle          1  unended  unended

    stream           sent  received  resent  most unread  window  closed at  result
    ops/file up    20,480     8,192       0        8,192   8,192      never  INCOMPLETE
    ops/file down       5         5       0            5   8,192       open  same

    The run took 60,051ms, and the network lost 0 of 12,047 packets.
    FAILED: 1 stream wrong or incomplete, 2 sessions still paused.

    """
  with_tool(() => {
    expect run_command("", input: crash + "at 50ms crash b")
      == CommandResult { exit_code: 1, stdout: report }
  })
}

test "a channel that's half closed before a move can be used and closed after it" with scenarios {
  script = """
    relays a b
    session s on a
    channel s/sh keys window 4
    at 0ms close s/sh down  # half closed before the move
    at 100ms drain a
    at 140ms send s/sh up "exit"
    at 140ms close s/sh up
    """
  report = """
    a began to drain at 100ms, and was empty at 160ms.

    paused at  session  cause  from  to  pause
        130ms  s        drain  a     b    30ms

    session  pauses  longest  total
    s             1     30ms   30ms

    stream     sent  received  resent  most unread  window  closed at  result
    s/sh up       4         4       0            4       4      180ms  same
    s/sh down     0         0       0            0       4       20ms  same

    The run took 181ms, and the network lost 0 of 47 packets.
    OK: every stream was received as it was sent.

    """
  scenarios.run(main, autostart: false, files: [("plans/half.relay", script)], () => {
    expect run_command("plans/half.relay") == CommandResult { stdout: report }
  })
}

test "a report says how each drain ended" with scenarios {
  with_tool(() => {
    drains = "at 0ms drain b for 5ms\nat 10ms drain a\nat 500ms drain b\nat 1s crash b for 0ms"
    expect run_command("", input: crash + drains).stdout.lines()[..3] == [
      "b began to drain at 0ms, and was back in service at 5ms, before it was empty.",
      "a began to drain at 10ms, and was down at 50ms.",
      "b began to drain at 500ms, and was down at 1,000ms.",
    ]
    stuck = run_command("", input: crash + "at 1s drain b")
    expect stuck.exit_code == 1
    expect stuck.stdout.starts_with("b began to drain at 1,000ms, and never emptied.\n")
    expect stuck.stdout.ends_with("FAILED: 1 relay not drained.\n")
  })
}

test "the examples that README.md names give the reports beside them" with scenarios {
  with_tool(() => {
    expect run_command("", input: drain_example.utf8_lossy())
      == CommandResult { stdout: drain_report.utf8_lossy() }
    expect run_command("", input: maintenance_example.utf8_lossy())
      == CommandResult { stdout: maintenance_report.utf8_lossy() }
  })
}

test "a seed repeats a run, and another seed changes it" with scenarios {
  with_tool(() => {
    lossy = crash + "network loss 20%"
    expect run_command("--seed 7", input: lossy) == run_command("--seed 7", input: lossy)
    expect run_command("--seed 7", input: lossy) != run_command("--seed 8", input: lossy)
  })
}

test "a script that can't be used exits with 2" with scenarios {
  with_tool(() => {
    expect run_command("x") == refusal("\"x\": no such file or folder")
    expect run_command("", input: "") == refusal("the script has no sessions")
    expect run_command("", input: "relays a b\nat 100ms drain a\n")
      == refusal("the script has no sessions")
    expect run_command("", input: "\nsession s on a")
      == refusal("line 2: no relay `a` is declared above")
    expect run_command("--help").stdout.contains("usage")
  })
}

test "a send that comes after a close is refused, even on an earlier line" with scenarios {
  script = """
    relays a b
    session s on a
    channel s/k keys window 4K
    at 2s send s/k up "x"
    at 1s close s/k up
    """
  with_tool(() => {
    expect run_command("", input: script) == refusal("line 4: line 5 has closed s/k up by then")
  })
}

test "a reader that goes away ends the tool with 141" with scenarios {
  with_tool(() => {
    process = start_command("crash")
    process.close_output()
    expect process.wait_for_exit(1m) == 141
  })
}

fn expect_summary(script: Str, summary: Str, exit_code: u8) {
  with_tool(() => {
    expect run_command("--summary", input: script) == CommandResult { exit_code, stdout: summary }

    // The whole report has the same table, verdict and exit code.
    whole = run_command("", input: script)
    expect whole.exit_code == exit_code and whole.stdout.lines().last() == summary.lines().last()
    expect whole.stdout.contains(summary.cut_text("Pauses:").0)
  })
}

test "a client that has lost its relay finds one with room" with scenarios {
  script = """
    relays a b c
    capacity b 1
    session s1 on a
    session s2 on b
    at 100ms crash a
    """
  summary = """
    relay  capacity  most  at end  off at  back at  roll
    a             -     1       0       -        -  -
    b             1     1       1       -        -  -
    c             -     1       1       -        -  -

    Pauses: 1, longest 270ms.
    OK: every stream was received as it was sent.

    """
  expect_summary(script, summary, exit_code: 0)
}

test "a client that finds no room is left paused" with scenarios {
  script = """
    relays a b
    capacity b 1
    session s1 on a
    session s2 on b
    at 100ms crash a
    """
  summary = """
    relay  capacity  most  at end  off at  back at  roll
    a             -     1       0       -        -  -
    b             1     1       1       -        -  -

    Pauses: 1, longest unended.
    FAILED: 1 session still paused.

    """
  expect_summary(script, summary, exit_code: 1)
}

test "a move that's refused the last place counts as a pause" with scenarios {
  script = """
    relays a b c
    capacity c 1
    session s on a
    session t on b
    at 100ms drain a
    at 100ms drain b for 5s
    """
  summary = """
    relay  capacity  most  at end  off at  back at  roll
    a             -     1       0       -        -  -
    b             -     1       1       -        -  -
    c             1     1       1       -        -  -

    Pauses: 2, longest 40ms.
    OK: every stream was received as it was sent.

    """
  expect_summary(script, summary, exit_code: 0)
}

test "a script with more sessions on a relay than its capacity is refused" with scenarios {
  with_tool(() => {
    expect run_command("", input: "relays a b\nsession s1 on a\nsession s2 on a\ncapacity a 1\n")
      == refusal("line 4: `a` has 2 sessions, but a capacity of 1")
  })
}

test "any script has a summary, which counts sessions that were lost at once" with scenarios {
  summary = """
    relay  capacity  most  at end  off at  back at  roll
    a             -     1       0       -        -  -
    b             -     1       1       -        -  -

    Pauses: 1, longest 260ms.
    OK: every stream was received as it was sent.

    """
  with_tool(() => {
    script = "relays a b\nsession s on a\n"
    expect run_command("--summary", input: script + "at 0ms crash a").stdout == summary
    expect run_command("--summary", input: script).stdout.contains("Pauses: 0, longest 0ms.\n")
  })
}

test "a stream that's stalled for good fails the run, though its session moves" with scenarios {
  script = """
    relays a b
    session s on a
    channel s/f bulk window 1K
    at 0ms stall s/f up
    at 0ms send s/f up 2K
    at 100ms drain a
    """
  summary = """
    relay  capacity  most  at end  off at  back at  roll
    a             -     1       0       -        -  -
    b             -     1       1       -        -  -

    Pauses: 1, longest 30ms.
    FAILED: 1 stream wrong or incomplete.

    """
  with_tool(() => {
    expect run_command("--summary", input: script)
      == CommandResult { exit_code: 1, stdout: summary }
  })
}

test "a verdict names each kind of problem" with scenarios {
  script = """
    relays a b
    session s on a
    session t on b
    channel s/k keys window 4K
    at 100ms crash a
    at 100ms drain b
    at 200ms send s/k up "x"
    """
  summary = """
    relay  capacity  most  at end  off at  back at  roll
    a             -     1       0       -        -  -
    b             -     1       1       -        -  -

    Pauses: 1, longest unended.
    FAILED: 1 stream wrong or incomplete, 1 session still paused, 1 relay not drained.

    """
  with_tool(() => {
    expect run_command("--summary", input: script)
      == CommandResult { exit_code: 1, stdout: summary }
  })
}

test "isolations that overlap make one pause, in whichever order they're written" with scenarios {
  script = """
    relays a b
    session s on a
    at 150ms isolate a for 50ms
    at 100ms isolate a for 60ms
    """
  summary = """
    relay  capacity  most  at end  off at  back at  roll
    a             -     1       1       -        -  -
    b             -     0       0       -        -  -

    Pauses: 1, longest 100ms.
    OK: every stream was received as it was sent.

    """
  with_tool(() => {
    expect run_command("--summary", input: script) == CommandResult { stdout: summary }
  })
}

test "a network that loses every packet pauses no idle session" with scenarios {
  script = """
    relays a b
    session s on a
    network loss 100%
    at 10s capacity b 1
    """
  summary = """
    relay  capacity  most  at end  off at  back at  roll
    a             -     1       1       -        -  -
    b             1     0       0       -        -  -

    Pauses: 0, longest 0ms.
    OK: every stream was received as it was sent.

    """
  with_tool(() => {
    expect run_command("--summary --seed 7", input: script) == CommandResult { stdout: summary }
  })
}

test "a roll takes each relay out in turn, however long they're off" with scenarios {
  script = """
    relays a b c
    capacity a 2
    capacity b 2
    capacity c 2
    session ops on a
    channel ops/shell keys window 4K
    session logs on b
    session db on c
    at 0ms type ops/shell up "uptime" every 50ms
    at 100ms roll a b c off 2m within 10s
    """
  summary = """
    relay  capacity  most  at end     off at    back at  roll
    a             2     2       2      160ms  120,160ms  done
    b             2     2       1  120,260ms  240,260ms  done
    c             2     1       0  240,320ms  360,320ms  done

    Pauses: 4, longest 30ms.
    OK: every stream was received as it was sent.

    """
  expect_summary(script, summary, exit_code: 0)
}

test "a roll spreads sessions over the peers that have room" with scenarios {
  script = """
    relays a b c
    capacity b 1
    session s1 on a
    session s2 on a
    session s3 on c
    at 100ms roll a off 1s within 5s
    """
  summary = """
    relay  capacity  most  at end  off at  back at  roll
    a             -     2       0   200ms  1,200ms  done
    b             1     1       1       -        -  -
    c             -     2       2       -        -  -

    Pauses: 2, longest 30ms.
    OK: every stream was received as it was sent.

    """
  expect_summary(script, summary, exit_code: 0)
}

test "a roll stops at a relay whose sessions have nowhere to go" with scenarios {
  script = """
    relays a b
    capacity b 2
    session s1 on a
    session s2 on a
    session s3 on b
    at 100ms roll a b off 1s within 500ms
    """
  summary = """
    relay  capacity  most  at end  off at  back at  roll
    a             -     2       1       -        -  timed out
    b             2     2       2       -        -  skipped

    Pauses: 1, longest 30ms.
    FAILED: maintenance stopped at a.

    """
  expect_summary(script, summary, exit_code: 1)
}

test "a relay that empties just as its time runs out has timed out" with scenarios {
  script = """
    relays a b
    session s1 on a
    at 100ms roll a off 1s within 60ms
    """
  summary = """
    relay  capacity  most  at end  off at  back at  roll
    a             -     1       0       -        -  timed out
    b             -     1       1       -        -  -

    Pauses: 1, longest 30ms.
    FAILED: maintenance stopped at a.

    """
  expect_summary(script, summary, exit_code: 1)
}

test "a roll stops at a relay that's cut off when it should be back" with scenarios {
  script = """
    relays a b c
    session s1 on a
    at 100ms roll c a b off 1s within 5s
    at 2s isolate a for 1s
    """
  summary = """
    relay  capacity  most  at end   off at  back at  roll
    a             -     1       0  1,160ms        -  not back
    b             -     1       1        -        -  skipped
    c             -     0       0    100ms  1,100ms  done

    Pauses: 1, longest 30ms.
    FAILED: maintenance stopped at a.

    """
  expect_summary(script, summary, exit_code: 1)
}

test "a whole report has the table after the drains, and a stopped roll as its last problem"
    with scenarios {
  report = """
    b began to drain at 10ms, and was down at 20ms.

    relay  capacity  most  at end  off at  back at  roll
    a             -     0       0       -        -  skipped
    b         1,000     1       0    20ms        -  not back

    paused at  session  cause  from  to    pause
         20ms  s        crash  b     -   unended

    session  pauses  longest    total
    s             1  unended  unended

    The run took 61,021ms, and the network lost 0 of 6,101 packets.
    FAILED: 1 session still paused, maintenance stopped at b.

    """
  script = """
    relays a b
    capacity b 1000
    session s on b
    at 0ms crash a
    at 10ms roll b a off 1s within 1s
    at 20ms crash b
    """
  with_tool(() => {
    expect run_command("", input: script) == CommandResult { exit_code: 1, stdout: report }
  })
}

test "room can be lent for a roll, and taken back afterwards" with scenarios {
  script = """
    relays a b
    capacity a 1
    capacity b 1
    session s1 on a
    session s2 on b
    at 50ms capacity a 2
    at 50ms capacity b 2
    at 100ms roll a b off 1s within 5s
    at 5s capacity b 1
    """
  summary = """
    relay  capacity  most  at end   off at  back at  roll
    a             2     2       2    160ms  1,160ms  done
    b             1     2       0  1,260ms  2,260ms  done

    Pauses: 3, longest 30ms.
    OK: every stream was received as it was sent.

    """
  expect_summary(script, summary, exit_code: 0)
}

test "a drain that's waiting for room carries on once a peer is given more" with scenarios {
  script = """
    relays a b
    capacity b 1
    session s1 on a
    session s2 on b
    at 100ms roll a off 1s within 5s
    at 1010ms capacity b 2
    """
  summary = """
    relay  capacity  most  at end   off at  back at  roll
    a             -     1       0  1,060ms  2,060ms  done
    b             2     2       2        -        -  -

    Pauses: 1, longest 30ms.
    OK: every stream was received as it was sent.

    """
  expect_summary(script, summary, exit_code: 0)
}

test "a client that's waiting for room resumes once a relay is given more" with scenarios {
  script = """
    relays a b
    capacity b 1
    session s1 on a
    session s2 on b
    at 100ms crash a
    at 1s capacity b 2
    """
  summary = """
    relay  capacity  most  at end  off at  back at  roll
    a             -     1       0       -        -  -
    b             2     2       2       -        -  -

    Pauses: 1, longest 960ms.
    OK: every stream was received as it was sent.

    """
  expect_summary(script, summary, exit_code: 0)
}

test "a relay that had no capacity can be given one" with scenarios {
  script = """
    relays a b c
    session s1 on a
    session s2 on a
    session s3 on c
    at 50ms capacity b 1
    at 100ms drain a
    """
  summary = """
    relay  capacity  most  at end  off at  back at  roll
    a             -     2       0       -        -  -
    b             1     1       1       -        -  -
    c             -     2       2       -        -  -

    Pauses: 2, longest 30ms.
    OK: every stream was received as it was sent.

    """
  expect_summary(script, summary, exit_code: 0)
}

test "a capacity that's given to a relay that's off outlasts that, and a crash" with scenarios {
  script = """
    relays a b
    capacity a 1
    session s1 on a
    session s2 on b
    at 100ms roll a b off 1s within 5s
    at 500ms capacity a 3
    at 600ms crash a for 100ms
    """
  summary = """
    relay  capacity  most  at end   off at  back at  roll
    a             3     2       2    160ms  1,160ms  done
    b             -     2       0  1,260ms  2,260ms  done

    Pauses: 3, longest 30ms.
    OK: every stream was received as it was sent.

    """
  expect_summary(script, summary, exit_code: 0)
}

test "of two capacities that are given at once, the later line's stands" with scenarios {
  script = """
    relays a b
    capacity b 2
    session s1 on a
    session s2 on a
    at 50ms capacity b 5
    at 50ms capacity b 1
    at 100ms roll a off 1s within 1s
    """
  summary = """
    relay  capacity  most  at end  off at  back at  roll
    a             -     2       1       -        -  timed out
    b             1     1       1       -        -  -

    Pauses: 1, longest 30ms.
    FAILED: maintenance stopped at a.

    """
  expect_summary(script, summary, exit_code: 1)
}

test "the table shows the capacity in force, while sessions use places that were taken back"
    with scenarios {
  script = """
    relays a b
    capacity a 5
    session s1 on a
    session s2 on a
    at 1s capacity a 1
    """
  summary = """
    relay  capacity  most  at end  off at  back at  roll
    a             2     2       2       -        -  -
    b             -     0       0       -        -  -

    Pauses: 0, longest 0ms.
    OK: every stream was received as it was sent.

    """
  expect_summary(script, summary, exit_code: 0)
}

test "a crash may strand the sessions whose places were taken back" with scenarios {
  script = """
    relays a
    session s on a
    session t on a
    at 1s capacity a 1
    at 2s crash a for 10ms
    """
  summary = """
    relay  capacity  most  at end  off at  back at  roll
    a             1     2       1       -        -  -

    Pauses: 2, longest unended.
    FAILED: 1 session still paused.

    """
  expect_summary(script, summary, exit_code: 1)
}

test "a change of capacity to 0, or for a while, is refused" with scenarios {
  script = "relays a b\nsession s1 on a\n"
  with_tool(() => {
    expect run_command("", input: script + "at 1s capacity b 0\n")
      == refusal("line 3: expected a whole number of at least 1, but found `0`")
    expect run_command("", input: script + "at 1s capacity b 2 for 1s\n")
      == refusal("line 3: expected `at TIME capacity RELAY N`")
  })
}

// The client's join reaches b just before the crash, so b's `resume` is still on its way.
test "a session that follows a relay as it crashes, and then finds no room, fails the run"
    with scenarios {
  script = """
    relays a b
    session s on a
    capacity a 1
    session t on b
    at 100ms isolate a for 230ms
    at 335ms crash b
    """
  summary = """
    relay  capacity  most  at end  off at  back at  roll
    a             1     1       1       -        -  -
    b             -     2       0       -        -  -

    Pauses: 3, longest unended.
    FAILED: 1 session still paused.

    """
  expect_summary(script, summary, exit_code: 1)
  with_tool(() => {
    expect run_command("", input: script).stdout
      .contains("340ms  s        silence    a     -   unended")
  })
}

test "a move that outlasts its drain is reported" with scenarios {
  script = "relays a b\nsession s on a\nat 100ms drain a for 25ms\n"
  summary = """
    relay  capacity  most  at end  off at  back at  roll
    a             -     1       0       -        -  -
    b             -     1       1       -        -  -

    Pauses: 1, longest 30ms.
    OK: every stream was received as it was sent.

    """
  with_tool(() => {
    expect run_command("--summary", input: script) == CommandResult { stdout: summary }
    expect run_command("", input: script).stdout.contains("130ms  s        drain  a     b    30ms")
  })
}

test "a move that outlasts its roll is reported" with scenarios {
  script = """
    relays a b
    session s on a
    session t on a
    at 100ms roll a off 1s within 65ms
    """
  summary = """
    relay  capacity  most  at end  off at  back at  roll
    a             -     2       0       -        -  timed out
    b             -     2       2       -        -  -

    Pauses: 2, longest 30ms.
    FAILED: maintenance stopped at a.

    """
  expect_summary(script, summary, exit_code: 1)
}

test "a relay counts a session that has left it only if it's isolated for good" with scenarios {
  (spell, at_end, pauses) = each(
    ("for 1s", 0, "1, longest 240ms"),
    ("for 230ms", 0, "2, longest 230ms"),
    ("", 1, "1, longest 240ms"),
  )
  summary = """
    relay  capacity  most  at end  off at  back at  roll
    a             -     1       {at_end}       -        -  -
    b             -     1       1       -        -  -

    Pauses: {pauses}.
    OK: every stream was received as it was sent.

    """
  with_tool(() => {
    expect run_command("--summary", input: "relays a b\nsession s on a\nat 100ms isolate a {spell}")
      == CommandResult { stdout: summary }
  })
}
