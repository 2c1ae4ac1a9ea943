import random
import ./outcomes { play, tally_of }
import ./parser
import ./receiver { Delivery }
import ./stories { Percent, RelayCount, Story }

// No script can make a working relay do this, so the test spoils a tally itself.
test "a stream that's wrong is named and fails the run, even if nothing was sent on it" {
  script = "relays a\nsession s on a\nchannel s/c bulk window 4"
  var outcome = play(script)
  tally_of(edit outcome, script, "s/c down").note_delivery(0s, Delivery { bytes: [], closes: true })
  lines = format(parser.parse(script), outcome).lines().map(line => line.words().list().join(" "))
  expect lines.has(
    "s/c down 0 0 0 0 4 0ms WRONG: a closing notice came early, twice or without a close"
  )
  expect lines.last() == "FAILED: 1 stream wrong or incomplete."
}

fn millis(cell: Str) -> Int {
  cell.strip_suffix("ms")?.replace(",", "").to_int() else panic("a time is in milliseconds")
}

test "a report lists every pause, and each session's row adds its own up" (
  seed: Int,
  relay_count: RelayCount,
  loss: Percent,
) {
  set_time_limit(120s)
  var rng = random.new(seed), story = Story(relay_count)
  story.add("network loss {loss}%")
  story.add_sessions(edit rng, :small)
  story.add_spells(edit rng)
  script = parser.parse(story.script)
  outcome = story.play(seed)
  report = format(script, outcome)
  rows = report.lines().map(line => line.words().list())
  pauses = rows.filter(row => row.size == 6 and row[0].ends_with("ms"))
  expect pauses.size == outcome.pauses.size
  for index, pause in outcome.pauses {
    row = pauses[index]
    end = pause.resumed else panic("the run succeeded")
    expect row[1..5].join(" ") == "s{pause.session} {pause.cause.name} r{pause.relay} r{end.relay}"
    expect (millis(row[0]), millis(row[5])) == (pause.start.ms(), end.at.ms() - pause.start.ms())
  }

  for plan in script.sessions {
    lengths = pauses.filter(row => row[1] == plan.name).map(row => millis(row[5]))
    row = rows.first_where(each => each.first() == plan.name) else panic("each session has a row")
    expect (row[1].to_int(), millis(row[2]), millis(row[3]))
      == (lengths.size, lengths.max() else 0, lengths.sum())
  }
}
