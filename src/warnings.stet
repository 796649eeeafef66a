// Finds what's likely to be a slip in a scenario that can still be played.
import ./board { Board, Step }
import ./scenario { Scenario }

pub fn about(scenario: Scenario) -> List<LogLine> {
  var warnings = List<LogLine>()
  if late_rain(scenario.board) is some(step) {
    warnings.push("the run ends at step {scenario.board.steps}, but rain falls until step {step}")
  }

  if late_takeover(scenario) is some(tick) {
    due = last_step_due(scenario)
    warnings.push("the last step is due at tick {due}, but a spare takes over at tick {tick}")
  }

  warnings
}

// The latest step with rain in any district, if the run ends before it.
fn late_rain(board: Board) -> Step? {
  claim if result is some(step) {
    step > board.steps and any district in board.districts { district.rain_in(step) > 0 }
  }

  // No rain is left out in silence.
  claim every district in board.districts, step: Step {
    if step > (result else board.steps) { district.rain_in(step) == 0 }
  }

  var latest = board.steps
  for district in board.districts {
    if district.rain.find_last_where(rain => rain > 0) is some(at) { latest = max(latest, at + 1) }
  }

  if latest > board.steps { latest } else { none }
}

// The tick of the latest takeover, if it's over a million reports after the last step is due. Every
// one of them is simulated, so the run may look like a hang.
fn late_takeover(scenario: Scenario) -> Int? {
  // The claims have README.md's rule in full, so that they check `takeover_tick` too.
  spec timing = scenario.timing
  spec limit = scenario.board.steps * timing.ticks_per_step + 1_000_000 * timing.ticks_per_report
  claim if result is some(tick) {
    tick > limit and any crash in scenario.crashes { crash.at_tick + crash.down_for == tick }
  }

  claim every crash in scenario.crashes { crash.at_tick + crash.down_for <= (result else limit) }

  latest = try scenario.crashes.map(crash => crash.takeover_tick()).max()
  margin = i128(scenario.timing.ticks_per_report) * 1_000_000
  if latest > last_step_due(scenario) + margin { latest } else { none }
}

fn last_step_due(scenario: Scenario) -> i128 {
  i128(scenario.board.steps) * scenario.timing.ticks_per_step
}
