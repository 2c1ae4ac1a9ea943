// Plays scripts and reads their outcomes, for other tests.
import ./parser
import ./simulation { Outcome }
import ./tally { Tally }

// One session on relay a, which sends a file for about 100 ms.
pub const upload = """
  relays a b c
  session s on a
  channel s/shell keys window 1K
  channel s/file bulk window 64K
  at 0ms send s/file up 100K
  at 0ms close s/file up
  at 0ms type s/shell up "ls -l" every 20ms

  """

pub fn play(script: Str, seed: Int = 1) -> Outcome { simulation.run(parser.parse(script), seed) }

pub fn resent_bytes(outcome: Outcome) -> Int { outcome.streams.sum(((_, tally)) => tally.resent) }

// The tally of the stream that the script calls `name`, such as "s/file up".
pub fn tally_of(outcome: Outcome, script: Str, name: Str) -> edit Tally fails parser.ScriptError {
  parsed = parser.parse(script)
  index = outcome.streams.find_where(((id, _)) => parsed.name_of(id) == name)
    else panic("the script declares the stream")
  outcome.streams[index].1
}

// Each pause as its cause, the relays that it left and resumed on, and its length.
pub fn pause_list(outcome: Outcome) -> List<Text> {
  outcome.pauses.map(pause => match pause.resumed {
    some(end) => "{pause.cause.name} {pause.relay}>{end.relay} {end.at - pause.start}"
    none => "{pause.cause.name} {pause.relay}>none"
  })
}
