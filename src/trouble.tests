// Generated timing, networks and crashes, for a board of any size.
import ./board { Board }
import ./model { BoardSketch, Place }
import ./network { Conditions }
import ./scenario { Crash, Scenario, Timing }

type Short = Int where 1 <= it <= 12
type Long = Int where 1 <= it <= 60
type Steps = Int where 0 <= it <= 60
type Percent = Int where 0 <= it <= 100
type Loss = Int where 0 <= it <= 99

// It comes `steps_later` steps' worth of ticks after the crash before, and `ticks_later` more.
data CrashSketch { place: Place, steps_later: Steps?, ticks_later: Steps, down_for: Long }

pub data Trouble {
  steps: Steps,
  seed: Int,
  loss_percent: Loss,
  duplicate_percent: Percent,
  delays: (Short, Short),
  ticks_per_step: Short,
  steps_per_checkpoint: Long,
  ticks_per_save: Short,
  ticks_per_report: Short,
  crashes: [CrashSketch?; 6],
}

// Above this, a lost flow takes hundreds or thousands of reports to replace, so runs are kept
// short.
pub const heavy_loss = 80

pub fn Trouble.scenario(self, sketch: BoardSketch) -> Scenario {
  board = sketch.board(if @loss_percent > heavy_loss { min(@steps, 10) } else { @steps })
  Scenario {
    board,
    timing: Timing {
      ticks_per_step: @ticks_per_step,
      steps_per_checkpoint: @steps_per_checkpoint,
      ticks_per_save: @ticks_per_save,
      ticks_per_report: @ticks_per_report,
    },
    network: Conditions {
      seed: @seed,
      loss_percent: @loss_percent,
      duplicate_percent: @duplicate_percent,
      min_delay: min(@delays.0, @delays.1),
      max_delay: max(@delays.0, @delays.1),
    },
    crashes: @crashes_on(board),
  }
}

fn Trouble.crashes_on(self, board: Board) -> List<Crash> {
  var crashes = List<Crash>(), at_tick = 1, up_again_at = List.filled(board.districts.size, 0)
  for sketch in @crashes.filter_map(crash => crash) {
    district = sketch.place % board.districts.size
    gap = (sketch.steps_later else 0) * @ticks_per_step + sketch.ticks_later
    at_tick = max(at_tick + gap, up_again_at[district])
    up_again_at[district] = at_tick + sketch.down_for
    crashes.push(Crash { district, at_tick, down_for: sketch.down_for })
  }

  crashes
}

// Each crash comes `factor` times as late, and lasts `factor` times as long.
pub fn stretched(crashes: [Crash], factor: Int) -> List<Crash> {
  crashes.map(crash => Crash {
    ..crash,
    at_tick: crash.at_tick * factor,
    down_for: crash.down_for * factor,
  })
}
