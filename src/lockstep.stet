// What the water does in an undisturbed run, in which all districts take each step together. This
// is the specification that the nodes are proved against. None of it is built into the program.
import ./board { Board, District }

// These lists have only pumps. A node's inlets and outlets have twins too, and follow links.stet.
pub spec fn pumps_in(board: Board, district: Int) -> [Int] {
  range_list(0, board.pumps.size).filter(pump => receiver(board, pump) == district)
}

pub spec fn pumps_out(board: Board, district: Int) -> [Int] {
  pumps_out_before(board, district, board.pumps.size)
}

pub spec fn pumps_out_before(board: Board, district: Int, end: Int) -> [Int] {
  range_list(0, end).filter(pump => sender(board, pump) == district)
}

// A number that isn't a pump's joins no districts, and lifts nothing.
pub spec fn sender(board: Board, pump: Int) -> Int {
  if board.pumps.get(pump) is some(found) { found.from } else { -1 }
}

pub spec fn receiver(board: Board, pump: Int) -> Int {
  if board.pumps.get(pump) is some(found) { found.to } else { -1 }
}

pub spec fn obeys(board: Board, pump: Int) -> Bool {
  board.pumps.get(pump) is some(found)
    and not found.exempt
    and board.districts.get(found.to) is some(there)
    and there.pump_stop is not none
}

// A district's stop is in force in this step.
pub spec fn is_stopped(board: Board, district: Int, step: Int) -> Bool {
  decreases (step, 0)

  if step <= 0 { return false }
  here = board.districts.get(district) else return false
  stop = here.pump_stop else return false
  before = level(board, district, step - 1)
  before >= stop.stop_at or (is_stopped(board, district, step - 1) and before > stop.resume_at)
}

// The most that a pump may lift in a step.
pub spec fn rate(board: Board, pump: Int, step: Int) -> Int {
  decreases (step, 1)

  found = board.pumps.get(pump) else return 0
  if is_stopped(board, found.to, step) and not found.exempt { 0 } else { found.rate }
}

pub spec fn rain(board: Board, district: Int, step: Int) -> Int {
  here = board.districts.get(district) else return 0
  here.rain.get(step - 1) else 0
}

// What a district holds partway through a step: after the rain and the canals, before the pumps.
pub spec fn gathered(board: Board, district: Int, step: Int) -> Int {
  decreases (step, 0)

  if step <= 0 { return 0 }
  arriving = pumps_in(board, district).sum(pump => flow(board, pump, step - 1))
  level(board, district, step - 1) + rain(board, district, step) + arriving
}

// The sea pump has the first share of the water above the target.
pub spec fn to_sea(board: Board, district: Int, step: Int) -> Int {
  decreases (step, 1)

  here = board.districts.get(district) else return 0
  max(min(gathered(board, district, step) - here.target, here.sea_pump), 0)
}

// What a pump lifts in a step: the water that the district's earlier pumps can't, up to its rate.
pub spec fn flow(board: Board, pump: Int, step: Int) -> Int {
  decreases (step, 2)

  district = sender(board, pump)
  here = board.districts.get(district) else return 0
  ahead =
    here.sea_pump + pumps_out_before(board, district, pump).sum(other => rate(board, other, step))
  max(min(gathered(board, district, step) - here.target - ahead, rate(board, pump, step)), 0)
}

pub spec fn sent_by(board: Board, district: Int, step: Int) -> Int {
  decreases (step, 3)

  pumps_out(board, district).sum(pump => flow(board, pump, step))
}

pub spec fn after_pumping(board: Board, district: Int, step: Int) -> Int {
  decreases (step, 4)

  gathered(board, district, step) - to_sea(board, district, step) - sent_by(board, district, step)
}

// What a district stores at the end of a step.
pub spec fn level(board: Board, district: Int, step: Int) -> Int {
  decreases (step, 5)

  here = board.districts.get(district) else return 0
  if step <= 0 { here.start } else { min(after_pumping(board, district, step), here.limit) }
}

pub spec fn spilled(board: Board, district: Int, step: Int) -> Int {
  after_pumping(board, district, step) - level(board, district, step)
}

pub spec fn total_rain(board: Board, district: Int, step: Int) -> Int {
  if step <= 0 {
    0
  } else {
    total_rain(board, district, step - 1) + rain(board, district, step)
  }
}

// All that a district has pumped out to sea or spilled, up to the end of a step.
pub spec fn total_outflow(board: Board, district: Int, step: Int) -> Int {
  if step <= 0 { return 0 }
  total_outflow(board, district, step - 1)
    + to_sea(board, district, step)
    + spilled(board, district, step)
}

pub spec fn total_spilled(board: Board, district: Int, step: Int) -> Int {
  if step <= 0 { return 0 }
  total_spilled(board, district, step - 1) + spilled(board, district, step)
}

// All that a pump has lifted, up to the end of a step.
pub spec fn total_flow(board: Board, pump: Int, step: Int) -> Int {
  if step <= 0 { 0 } else { total_flow(board, pump, step - 1) + flow(board, pump, step) }
}
