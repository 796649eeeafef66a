// Writes up the outcome of a run as plain text.
import unicode { Align }
import ./board { Board }
import ./cluster { Balance }
import ./floods { FloodHistory, Spell }
import ./journal { Journal, Recovery, Row }
import ./simulation { Outcome }

pub fn describe(outcome: Outcome) -> Text {
  board = outcome.cluster.board
  var sections: List<Text> = [
    steps_section(board, outcome.journal),
    crashes_section(board, outcome.journal.recoveries),
    districts_section(outcome),
    summary_section(outcome),
  ]

  if outcome.journal.floods is some(histories) {
    sections.push(floods_section(board, histories, outcome.cluster.balance()))
  }

  sections.join("\n")
}

fn steps_section(board: Board, journal: Journal) -> Text {
  var header: List<Text> = ["step"]
  for district in board.districts { header.append(["{district.name} ", "log"]) }
  header.append(["traveling", "rain", "outflow"])

  var lines: List<List<Text>> = [header]
  for step, row in journal.rows { lines.push(step_line(step, row)) }
  "Water levels and log sizes (* marks a step that was replayed)\n"
    + unicode.format_table(lines, List.filled(lines[0].size, Align.right))
}

fn step_line(step: Int, row: Row) -> List<Text> {
  var line: List<Text> = ["{step}"]
  for cell in row.cells {
    line.append(["{cell.level}{if cell.was_replayed { "*" } else { " " }}", "{cell.log_size}"])
  }

  line + ["{row.traveling}", "{row.rain}", "{row.outflow}"]
}

fn crashes_section(board: Board, recoveries: [Recovery]) -> Text {
  if recoveries.is_empty() { return "No district crashed.\n" }

  var text = "Crashes\n"
  for index, recovery in recoveries {
    Recovery { crash, crashed_at_step, checkpoint, .. } = recovery
    name = board.districts[crash.district].name
    text.add("tick {crash.at_tick}: {name} crashed at step {crashed_at_step}\n")
    text.add("  tick {crash.takeover_tick()}: spare {index + 1} took over ")
    text.add("from the checkpoint at step {checkpoint}\n")
    text.add("  {replay_story(recovery)}\n")
  }

  text
}

fn replay_story(recovery: Recovery) -> Text {
  Recovery { checkpoint, replayed, .. } = recovery
  steps = if replayed == 0 { "nothing" } else { step_range(checkpoint + 1, checkpoint + replayed) }
  tick = recovery.caught_up_at else return "it replayed {steps} before it crashed too"
  "tick {tick}: it caught up, having replayed {steps}"
}

fn districts_section(outcome: Outcome) -> Text {
  var lines: List<List<Text>> = [
    ["district", "level", "steps replayed", "ticks waited", "checkpoints", "peak log", "final log"],
  ]

  for district, tally in outcome.journal.tallies {
    node = outcome.cluster.sites[district].running()
    numbers: List<Int> = [
      node.water.level,
      tally.replayed,
      tally.ticks_waited,
      tally.checkpoints,
      tally.peak_log_size,
      node.log_size(),
    ]

    var line: List<Text> = [outcome.cluster.board.districts[district].name]
    for number in numbers { line.push("{number}") }
    lines.push(line)
  }

  unicode.format_table(lines, [Align.left, :right, :right, :right, :right, :right, :right])
}

fn summary_section(outcome: Outcome) -> Text {
  traffic = outcome.traffic
  Balance { start, rain, outflow, stored, traveling, .. } = outcome.cluster.balance()
  """
    Ticks: {outcome.last_tick}
    Messages: {traffic.sent} sent, {traffic.lost} lost, {traffic.duplicated} duplicated
    Water: {stored} stored + {traveling} traveling = {start} at the start + {rain} rain - {outflow} outflow

    """
}

fn floods_section(board: Board, histories: [FloodHistory], balance: Balance) -> Text {
  var lines = List<(Spell, Text)>()
  for district, history in histories {
    name = board.districts[district].name
    for spell in history.stops { lines.push((spell, "{name} had a pump stop")) }
    for spell in history.spills { lines.push((spell, "{name} spilled {spell.spilled}")) }
  }

  // The sort is stable, so spells that begin together stay in the order above.
  lines.sort_by_int(((spell, _)) => spell.first)

  var text = if lines.is_empty() { "No floods or pump stops.\n" } else { "Floods and pump stops\n" }
  for (spell, event) in lines { text.add("{step_range(spell.first, spell.last)}: {event}\n") }
  text + "Outflow: {balance.outflow - balance.spilled} to sea + {balance.spilled} spilled\n"
}

fn step_range(first: Int, last: Int) -> Text {
  if first == last { "step {first}" } else { "steps {first} to {last}" }
}
