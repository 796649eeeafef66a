// What the water does in an undisturbed run, in which all districts take each step together. This
// is the specification that the nodes are proved against. None of it is built into the program.
import ./board { Board, District }

pub spec fn inlets(board: Board, district: Int) -> [Int] {
  range_list(0, board.pumps.size).filter(pump => receiver(board, pump) == district)
}

pub spec fn outlets(board: Board, district: Int) -> [Int] {
  outlets_before(board, district, board.pumps.size)
}

pub spec fn outlets_before(board: Board, district: Int, end: Int) -> [Int] {
  range_list(0, end).filter(pump => sender(board, pump) == district)
}

// A number that isn't a pump's joins no districts, and lifts nothing.
pub spec fn sender(board: Board, pump: Int) -> Int {
  if board.pumps.get(pump) is some(found) { found.from } else { -1 }
}

pub spec fn receiver(board: Board, pump: Int) -> Int {
  if board.pumps.get(pump) is some(found) { found.to } else { -1 }
}

pub spec fn rate(board: Board, pump: Int) -> Int {
  if board.pumps.get(pump) is some(found) { found.rate } else { 0 }
}

pub spec fn rain(board: Board, district: Int, step: Int) -> Int {
  here = board.districts.get(district) else return 0
  here.rain.get(step - 1) else 0
}

// What a district holds partway through a step: after the rain and the canals, before the pumps.
pub spec fn gathered(board: Board, district: Int, step: Int) -> Int {
  decreases (step, 0)

  if step <= 0 { return 0 }
  arriving = inlets(board, district).sum(pump => flow(board, pump, step - 1))
  level(board, district, step - 1) + rain(board, district, step) + arriving
}

// The sea pump has the first share of the water above the target.
pub spec fn to_sea(board: Board, district: Int, step: Int) -> Int {
  decreases (step, 1)

  here = board.districts.get(district) else return 0
  max(min(gathered(board, district, step) - here.target, here.sea_pump), 0)
}

// What a pump lifts in a step: the water that the district's earlier pumps can't, up to its rate.
pub spec fn flow(board: Board, pump: Int, step: Int) -> Int {
  decreases (step, 1)

  district = sender(board, pump)
  here = board.districts.get(district) else return 0
  ahead = here.sea_pump + outlets_before(board, district, pump).sum(other => rate(board, other))
  max(min(gathered(board, district, step) - here.target - ahead, rate(board, pump)), 0)
}

pub spec fn sent_by(board: Board, district: Int, step: Int) -> Int {
  decreases (step, 2)

  outlets(board, district).sum(pump => flow(board, pump, step))
}

pub spec fn after_pumping(board: Board, district: Int, step: Int) -> Int {
  decreases (step, 3)

  gathered(board, district, step) - to_sea(board, district, step) - sent_by(board, district, step)
}

// What a district stores at the end of a step.
pub spec fn level(board: Board, district: Int, step: Int) -> Int {
  decreases (step, 4)

  here = board.districts.get(district) else return 0
  if step <= 0 { here.start } else { min(after_pumping(board, district, step), here.limit) }
}

pub spec fn total_rain(board: Board, district: Int, step: Int) -> Int {
  if step <= 0 {
    0
  } else {
    total_rain(board, district, step - 1) + rain(board, district, step)
  }
}

// All that a district has pumped out to sea or spilled, up to the end of a step.
pub spec fn total_outflow(board: Board, district: Int, step: Int) -> Int {
  if step <= 0 { return 0 }
  spilled = after_pumping(board, district, step) - level(board, district, step)
  total_outflow(board, district, step - 1) + to_sea(board, district, step) + spilled
}

// All that a pump has lifted, up to the end of a step.
pub spec fn total_flow(board: Board, pump: Int, step: Int) -> Int {
  if step <= 0 { 0 } else { total_flow(board, pump, step - 1) + flow(board, pump, step) }
}

// The pumps that are served before one of a district's outlets are those listed before it.
pub proof fn earlier_outlets(board: Board, district: Int, end: Int, at: Int) {
  spec listed = outlets_before(board, district, end)

  require 0 <= at < listed.size

  claim sender(board, listed[at]) == district
  claim outlets_before(board, district, listed[at]) == listed[..at]

  if at < outlets_before(board, district, end - 1).size {
    earlier_outlets(board, district, end - 1, at)
  }
}

pub proof fn is_listed_at_both_ends(board: Board, pump: Int) {
  require 0 <= pump < board.pumps.size
  claim outlets(board, sender(board, pump)).has(pump)
  claim inlets(board, receiver(board, pump)).has(pump)

  prove range_list(0, board.pumps.size)[pump] == pump
}

pub proof fn inlets_are_distinct(board: Board, district: Int) {
  spec pumps = inlets(board, district)
  claim every a in 0..pumps.size, b in 0..pumps.size { a == b or pumps[a] != pumps[b] }
}
