// What an observer writes down during a run. It outlives every crash, and no node reads it.
import ./agreement { node_agrees }
import ./board { Board, DistrictId, Step, Units }
import ./floods { FloodHistory }
import ./network { Tick }
import ./node { Node }
import ./scenario { Crash, StepCount }
import ./spells { history_agrees }

// A district as it was when it first finished a step.
pub data Cell { level: Units = 0, log_size: Int = 0, was_replayed: Bool = false }

// The whole board at the end of a step. `rain` and `outflow` are totals since the start.
pub data Row { cells: List<Cell>, traveling: Int = 0, rain: Int = 0, outflow: Int = 0 }

pub data Tally {
  furthest: Step = 0,  // The latest step that any of the district's machines has finished.
  replayed: Int = 0,
  ticks_waited: Int = 0,
  checkpoints: Int = 0,
  peak_log_size: Int = 0,
  latest_recovery: Size? = none,
}

pub data Recovery {
  crash: Crash,
  crashed_at_step: Step,
  checkpoint: Step,
  replayed: Int = 0,
  caught_up_at: Tick?,  // This stays none if the spare crashes first.
}

pub type Journal {
  steps_per_row: StepCount,
  last_step: Step,
  pub readonly rows: Map<Step, Row>,  // in order of step
  pub readonly tallies: List<Tally>,
  pub readonly recoveries: List<Recovery> = [],

  // These are kept only if they're asked for, since they can grow with every step.
  pub readonly floods: List<FloodHistory>?,
}

pub spec fn Journal.notes_floods(self) -> Bool { @floods is not none }

// It has noted each district's steps up to `furthest`, and its floods are an undisturbed run's.
pub spec fn Journal.is_up_to_date(self, board: Board, furthest: [Int]) -> Bool {
  @tallies.size == furthest.size
    and (every district, tally in @tallies { tally.furthest == furthest[district] })
    and if @floods is some(histories) {
      histories.size == furthest.size and every district, history in histories {
        history_agrees(board, district, history, furthest[district])
      }
    }
}

pub fn Journal.new(board: Board, steps_per_row: StepCount, notes_floods: Bool) -> Journal {
  claim result.notes_floods() == notes_floods
  claim result.is_up_to_date(board, board.districts.map(_ => 0))

  start = Row { cells: board.districts.map(district => Cell { level: district.start }) }
  Journal {
    steps_per_row,
    last_step: board.steps,
    rows: Map.of_pairs([(0, start)]),
    tallies: List.filled(board.districts.size, Tally {}),
    floods: if notes_floods { board.districts.map(FloodHistory.new) } else { none },
  }
}

// Call this just after the node has taken a step.
pub fn Journal.note_step(edit self, board: Board, node: Node, now: Tick) {
  claim @notes_floods() == old @notes_floods()
  claim every furthest: List<Int> {
    if (old self).is_up_to_date(board, furthest)
        and node_agrees(board, node)
        and furthest.get(node.district) is some(was)
        and node.water.step <= was + 1 {
      @is_up_to_date(board, furthest.with_item_at(node.district, max(was, node.water.step)))
    }
  }

  edit tally = @tallies[node.district]
  tally.peak_log_size = max(tally.peak_log_size, node.log_size())
  if node.water.step > tally.furthest {
    @note_new_step(board, node)
  } else {
    @note_replay(node, now)
  }
}

fn Journal.note_new_step(edit self, board: Board, node: Node) {
  step = node.water.step
  @tallies[node.district].furthest = step
  if edit @floods is some(histories) { histories[node.district].note_step(node.water) }
  if step % @steps_per_row != 0 and step != @last_step { return }

  district_count = @tallies.size
  edit row = @rows.get_or_insert_by(step, () => Row { cells: List.filled(district_count, Cell {}) })
  row.cells[node.district] = Cell { level: node.water.level, log_size: node.log_size() }
  row.traveling += node.last_sent(board)
  row.rain += node.water.rain
  row.outflow += node.water.outflow
}

fn Journal.note_replay(edit self, node: Node, now: Tick) {
  edit tally = @tallies[node.district]
  edit recovery = @recoveries[tally.latest_recovery else panic("only a crash leads to a replay")]
  tally.replayed += 1
  recovery.replayed += 1
  if node.water.step == tally.furthest { recovery.caught_up_at = now }
  if edit @rows.get(node.water.step) is some(row) { row.cells[node.district].was_replayed = true }
}

// Call this just before the node is lost.
pub fn Journal.note_crash(edit self, crash: Crash, node: Node) {
  edit tally = @tallies[crash.district]
  tally.latest_recovery = @recoveries.size
  @recoveries.push(Recovery {
    crash,
    crashed_at_step: node.water.step,
    checkpoint: node.saved,
    caught_up_at: if node.saved == tally.furthest { crash.takeover_tick() } else { none },
  })
}

pub fn Journal.note_wait(edit self, district: DistrictId, ticks: Int) {
  @tallies[district].ticks_waited += ticks
}

pub fn Journal.note_checkpoint(edit self, district: DistrictId) {
  @tallies[district].checkpoints += 1
}
