// Finds what's likely to be a slip in a scenario that can still be played.
import ./board { Board, Step }
import ./scenario { Scenario }

pub fn about(scenario: Scenario) -> List<LogLine> {
  var warnings = List<LogLine>()
  if late_rain(scenario.board) is some(step) {
    warnings.push("the run ends at step {scenario.board.steps}, but rain falls until step {step}")
  }

  warnings
}

// The latest step with rain in any district, if the run ends before it.
fn late_rain(board: Board) -> Step? {
  claim if result is some(step) {
    step > board.steps and any district in board.districts { district.rain_in(step) > 0 }
  }

  // No rain is left out in silence.
  claim every district in board.districts, step: Step {
    if step > (result else board.steps) { district.rain_in(step) == 0 }
  }

  var latest = board.steps
  for district in board.districts {
    if district.rain.find_last_where(rain => rain > 0) is some(at) { latest = max(latest, at + 1) }
  }

  if latest > board.steps { latest } else { none }
}
