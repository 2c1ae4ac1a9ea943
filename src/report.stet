// Words the outcome of a run for the engineer.
import unicode
import ./machine { DrainEnd }
import ./pauses { Pause }
import ./roll { TurnEnd }
import ./script { Script }
import ./simulation { Outcome }
import ./tally { Tally }

pub fn format(script: Script, outcome: Outcome) -> Text {
  sections = [
    drain_list(script, outcome),
    if needs_relay_table(script) { relay_table(script, outcome) } else { "" },
    pause_table(script, outcome),
    session_table(script, outcome),
    stream_table(script, outcome),
    run_line(outcome) + verdict(script, outcome),
  ]
  sections.filter(section => not section.is_empty()).join("\n")
}

pub fn summary(script: Script, outcome: Outcome) -> Text {
  lengths = outcome.pauses.filter_map(pause => pause.length())
  longest = if lengths.size < outcome.pauses.size {
    "unended"
  } else {
    time(lengths.max() else 0ms)
  }

  pauses = "Pauses: {outcome.pauses.size.with_commas()}, longest {longest}.\n"
  relay_table(script, outcome) + "\n" + pauses + verdict(script, outcome)
}

fn drain_list(script: Script, outcome: Outcome) -> Text {
  lines = outcome.drains.map(drain => {
    "{script.relays[drain.relay]} began to drain at {time(drain.start)}, and {fate(drain.end)}.\n"
  })

  lines.join("")
}

fn fate(end: DrainEnd?) -> Text {
  match end {
    some(:emptied(at)) => "was empty at {time(at)}"
    some(:down(at)) => "was down at {time(at)}"
    some(:called_off(at)) => "was back in service at {time(at)}, before it was empty"
    none => "never emptied"
  }
}

// A full report has that table only if the script has a capacity or a roll for it to show.
fn needs_relay_table(script: Script) -> Bool {
  not script.capacities.is_empty()
    or script.events.any(event => event.action is :capacity(_, _) | :roll(_))
}

fn relay_table(script: Script, outcome: Outcome) -> Text {
  var rows = List<List<Text>>()
  for id, held in outcome.relays {
    capacity = held.capacity?.with_commas() else "-"
    counts = [held.most.with_commas(), held.at_end.with_commas()]
    turn = outcome.turns.first_where(each => each.relay == id)
    rows.push([script.relays[id], capacity] + counts + turn_cells(turn?.end))
  }

  headed(["relay", "capacity", "most", "at end", "off at", "back at", "roll"], "lrrrrrl", rows)
}

fn turn_cells(end: TurnEnd?) -> List<Text> {
  match end {
    some(:done(off_at, back_at)) => [time(off_at), time(back_at), "done"]
    some(:timed_out) => ["-", "-", "timed out"]
    some(:not_back(off_at)) => [time(off_at), "-", "not back"]
    some(:skipped) => ["-", "-", "skipped"]
    none => ["-", "-", "-"]
  }
}

fn pause_table(script: Script, outcome: Outcome) -> Text {
  rows = outcome.pauses.map(pause => pause_row(script, pause))
  headed(["paused at", "session", "cause", "from", "to", "pause"], "rllllr", rows)
}

fn pause_row(script: Script, pause: Pause) -> List<Text> {
  [
    time(pause.start),
    script.sessions[pause.session].name,
    pause.cause.name,
    script.relays[pause.relay],
    pause.resumed.map(resumed => script.relays[resumed.relay]) else "-",
    pause.length().map(time) else "unended",
  ]
}

fn session_table(script: Script, outcome: Outcome) -> Text {
  by_session = outcome.pauses.group_by(pause => pause.session)
  var rows = List<List<Text>>()
  for id, plan in script.sessions {
    rows.push([plan.name] + session_cells(by_session.get(id) else []))
  }

  headed(["session", "pauses", "longest", "total"], "lrrr", rows)
}

fn session_cells(pauses: [Pause]) -> List<Text> {
  var longest = 0ms, total = 0ms
  for pause in pauses {
    length = pause.length() else return ["{pauses.size}", "unended", "unended"]
    longest = max(longest, length)
    total += length
  }

  ["{pauses.size}", time(longest), time(total)]
}

// Leaves out the streams on which nothing happened.
fn stream_table(script: Script, outcome: Outcome) -> Text {
  var rows = List<List<Text>>()
  for (id, tally) in outcome.streams {
    if tally.sent == 0 and not tally.is_closed and tally.is_intact() { continue }
    counts = [tally.sent, tally.received, tally.resent, tally.peak_unread, tally.window]
    rows.push(
      [script.name_of(id)] + counts.map(n => n.with_commas()) + [ending(tally), result(tally)]
    )
  }

  titles = ["stream", "sent", "received", "resent", "most unread", "window", "closed at", "result"]
  headed(titles, "lrrrrrrl", rows)
}

fn ending(tally: Tally) -> Text {
  tally.notice_at.map(time) else if tally.is_closed { "never" } else { "open" }
}

fn result(tally: Tally) -> Text {
  if tally.fault is some(fault) { return "WRONG: {fault.text}" }
  if tally.is_intact() { "same" } else { "INCOMPLETE" }
}

fn run_line(outcome: Outcome) -> Text {
  packets = "{outcome.packets_lost.with_commas()} of {outcome.packets_sent.with_commas()}"
  "The run took {time(outcome.ended_at)}, and the network lost {packets} packets.\n"
}

fn verdict(script: Script, outcome: Outcome) -> Text {
  if outcome.is_success() { return "OK: every stream was received as it was sent.\n" }

  broken = outcome.streams.count(((_, tally)) => not tally.is_intact())
  stranded = outcome.pauses.count(pause => pause.resumed is none)
  stuck = outcome.drains.count(drain => drain.end is none)
  var problems = List<Text>()
  if broken > 0 {
    problems.push(broken.with_noun("stream", "streams") + " wrong or incomplete")
  }

  if stranded > 0 {
    problems.push(stranded.with_noun("session", "sessions") + " still paused")
  }

  if stuck > 0 {
    problems.push(stuck.with_noun("relay", "relays") + " not drained")
  }

  if outcome.turns.first_where(turn => turn.end is not :done(_, _)) is some(stopped) {
    problems.push("maintenance stopped at {script.relays[stopped.relay]}")
  }

  "FAILED: {problems.join(", ")}.\n"
}

fn time(duration: Duration) -> Text { "{duration.ms().with_commas()}ms" }

// `sides` has an l or an r to align each column. A table with no rows is left out.
fn headed(titles: [Str], sides: Str, rows: [List<Text>]) -> Text {
  if rows.is_empty() { return "" }
  alignments = sides.bytes.map(side => if side == 'r' { unicode.Align.right } else { :left })
  unicode.format_table([titles.map(title => "{title}")] + rows, alignments)
}
