// A plain model of what a run prints. It takes the water from model.tests and the timing from
// timeline.tests, and calls nothing in output.stet.
import ./model { Snapshot, undisturbed }
import ./scenario { Scenario }
import ./timeline { Story, Timeline }

fn expected_row(played: Timeline, step: Int, water: Snapshot) -> Text {
  var row = "{step}"
  for district, machine in played.machines {
    times = machine.taken.filter(taken => taken.step == step)
    mark = if times.size > 1 { "*" } else { "" }
    row.add(" {water.levels[district]}{mark} {times.first()?.log_size else 0}")
  }

  "{row} {water.canals.sum()} {water.rain} {water.outflow}"
}

fn expected_story(given: Scenario, spare: Int, story: Story) -> List<Text> {
  crash = story.crash
  name = given.board.districts[crash.district].name
  replayed = match story.replayed {
    [] => "nothing"
    [only] => "step {only}"
    [first, .., last] => "steps {first} to {last}"
  }

  takeover = crash.at_tick + crash.down_for
  [
    "tick {crash.at_tick}: {name} crashed at step {story.crashed_at_step}",
    "tick {takeover}: spare {spare} took over from the checkpoint at step {story.checkpoint}",
    match story.caught_up_at {
      some(tick) => "tick {tick}: it caught up, having replayed {replayed}"
      none => "it replayed {replayed} before it crashed too"
    },
  ]
}

// The lines of the output, with one space between words.
pub fn expected_output(given: Scenario, steps_per_row: Int) -> List<Text> {
  played = timeline.play(given)
  history = undisturbed(given.board)
  last = given.board.steps
  columns = given.board.districts.map(district => "{district.name} log").join(" ")
  var lines: List<Text> = ["Water levels and log sizes (* marks a step that was replayed)"]
  lines.push("step {columns} traveling rain outflow")
  for step in 0..last by steps_per_row { lines.push(expected_row(played, step, history[step])) }
  lines.push(expected_row(played, last, history[last]))

  lines.append(["", if given.crashes.is_empty() { "No district crashed." } else { "Crashes" }])
  for index, story in played.stories { lines.append(expected_story(given, index + 1, story)) }

  Snapshot { levels, canals, rain, outflow, .. } = history[last]
  lines.append(["", "district level steps replayed ticks waited checkpoints peak log final log"])
  for id, machine in played.machines {
    counts = "{machine.taken.size - last} {machine.ticks_waited} {machine.checkpoints}"
    name = given.board.districts[id].name
    lines.push("{name} {levels[id]} {counts} {machine.peak_log} {played.log_size(id)}")
  }

  [lost, single, duplicated] = played.sent_by_copies
  lines.append(["", "Ticks: {played.now}"])
  lines.push("Messages: {lost + single + duplicated} sent, {lost} lost, {duplicated} duplicated")
  sources = "{history[0].levels.sum()} at the start + {rain} rain - {outflow} outflow"
  lines + ["Water: {levels.sum()} stored + {canals.sum()} traveling = {sources}"]
}

// If a spell begins at step `first`, this is its last step.
fn end_of_spell(history: [Snapshot], first: Int, holds: fn(Snapshot) -> Bool) -> Int? {
  if holds(history[first - 1]) or not holds(history[first]) { return none }
  var last = first
  while history.get(last + 1) is some(next) and holds(next) { last += 1 }
  last
}

fn expected_steps(first: Int, last: Int) -> Text {
  if last > first { "steps {first} to {last}" } else { "step {first}" }
}

// The lines that --floods adds.
pub fn expected_floods(given: Scenario) -> List<Text> {
  history = undisturbed(given.board)
  var spells = List<Text>()
  for first in 1..history.size {
    for id, district in given.board.districts {
      if end_of_spell(history, first, water => water.stops[id]) is some(last) {
        spells.push("{expected_steps(first, last)}: {district.name} had a pump stop")
      }

      if end_of_spell(history, first, water => water.spills[id] > 0) is some(last) {
        total = history[first..last + 1].sum(water => water.spills[id])
        spells.push("{expected_steps(first, last)}: {district.name} spilled {total}")
      }
    }
  }

  heading = if spells.is_empty() { "No floods or pump stops." } else { "Floods and pump stops" }
  spilled = history.sum(water => water.spills.sum())
  lines: List<Text> = ["", heading]
  lines + spells + ["Outflow: {history[given.board.steps].to_sea} to sea + {spilled} spilled"]
}

// Puts real output in the form that `expected_output` has.
pub fn single_spaced(text: Str) -> List<Text> {
  text.lines().map(line => line.words().list().join(" "))
}
