import ./board { District, Pump, PumpStop }

// The polder starts with its stop in force, and is down to resume_at after step 2.
const full_valley = Board {
  ..valley,
  districts: [
    valley.districts[0],
    District {
      name: "Polder",
      start: 5,
      limit: 9,
      sea_pump: 1,
      pump_stop: PumpStop { stop_at: 5, resume_at: 3 },
    },
  ],
}

fn order_of(step: Step, is_stop: Bool) -> Flow {
  Flow { link: full_valley.twin(0), step, units: order(is_stop) }
}

test "an order is logged and sent, but isn't water" {
  var polder = Node.restore(full_valley, 1, Checkpoint.at_start(full_valley, 1))
  expect polder.advance(full_valley) == [:flow(order_of(1, is_stop: true))]
  expect polder.log_size() == 1 and polder.last_sent(full_valley) == 0 and polder.water.level == 4
}

test "a pump obeys the order of the step before, and not the latest to arrive" {
  var hill = Node.restore(full_valley, 0, Checkpoint.at_start(full_valley, 0))
  expect hill.advance(full_valley) == [:flow(flow(1, 0))]

  hill.receive_flow(order_of(2, is_stop: false))
  expect not hill.can_advance(full_valley)
  hill.receive_flow(order_of(1, is_stop: true))
  expect hill.advance(full_valley) == [:flow(flow(2, 0))]

  hill.receive_flow(order_of(1, is_stop: true))
  expect hill.advance(full_valley) == [:flow(flow(3, 4))] and hill.water.level == 5
}

// The hill starts at its target, and gets this much rain in step 2. It can pump 2 units to sea.
fn dry_valley(rain: Units) -> Board {
  hill = District { name: "Hill", start: 5, limit: 99, target: 5, sea_pump: 2, rain: [0, rain] }
  Board { ..full_valley, districts: [hill, full_valley.districts[1]] }
}

fn hill_at_step_1(board: Board) -> Node {
  var hill = Node.restore(board, 0, Checkpoint.at_start(board, 0))
  _ = hill.advance(board)
  hill
}

test "a dry district goes on without an order, stops asking for it, and ignores it if it comes" {
  board = dry_valley(rain: each(0..=2))
  var hill = hill_at_step_1(board)
  expect hill.advance(board) == [:flow(flow(2, 0))] and hill.log_size() == 2
  expect hill.report(0).missing == 2

  before = copy hill
  hill.receive_flow(order_of(1, is_stop: each(false, true)))
  expect hill == before
}

test "a district at its target waits for an order if the rain will reach that pump" {
  board = dry_valley(rain: 3)
  var hill = hill_at_step_1(board)
  expect not hill.can_advance(board)
  hill.receive_flow(order_of(1, is_stop: true))
  expect hill.advance(board) == [:flow(flow(2, 0))] and hill.water.level == 6

  // Now it's above its target, so it waits even though the sea pump will lift it all.
  expect not hill.can_advance(board)
}

test "a dry district waits for flows, and then for an order if their water will reach that pump" {
  var board = dry_valley(rain: 1)
  rate = each(1, 2)
  board.pumps.push(Pump { from: 1, to: 0, rate })
  var hill = hill_at_step_1(board)
  expect not hill.can_advance(board)
  hill.receive_flow(Flow { link: 1, step: 1, units: rate })
  expect hill.can_advance(board) == (rate == 1)
}

// After the sea pump, 3 units are left for these.
fn goes_on_with(pumps: List<Pump>) -> Bool {
  board = Board { ..dry_valley(rain: 5), pumps }
  hill_at_step_1(board).can_advance(board)
}

test "an order isn't needed if its pump's rate is 0, or earlier pumps lift all the rain" {
  obeying = Pump { from: 0, to: 1, rate: each(1, Int.max_value()) }
  exempt = Pump { from: 0, to: 1, rate: each(3, Int.max_value()), exempt: true }
  expect goes_on_with([Pump { ..obeying, rate: 0 }])
  expect goes_on_with([exempt, exempt, obeying, obeying])
  expect not goes_on_with([Pump { ..obeying, rate: 0 }, obeying])
  expect not goes_on_with([Pump { ..exempt, rate: 2 }, obeying])
  expect not goes_on_with([obeying, exempt])
}
