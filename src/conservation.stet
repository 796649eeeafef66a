// Proves that an undisturbed run neither makes nor loses water.
import ./board { Board }
import ./lockstep { flow, pumps_in, level, pumps_out, receiver, sender, sent_by }
import ./lockstep { total_flow, total_outflow, total_rain }

// Stored plus traveling water is the starting amount plus rain minus outflow, even if each district
// is at a step of its own. A canal holds all that its pump has sent, less what its receiver has
// taken in.
pub proof fn holds_at_any_steps(board: Board, steps: [Int]) {
  spec districts = range_list(0, board.districts.size)
  spec pumps = range_list(0, board.pumps.size)
  claim districts.sum(id => level(board, id, listed_step(steps, id)))
      + pumps.sum(pump => sent(board, steps, pump) - taken(board, steps, pump))
    == districts.sum(id => level(board, id, 0))
      + districts.sum(id => total_rain(board, id, listed_step(steps, id)))
      - districts.sum(id => total_outflow(board, id, listed_step(steps, id)))

  districts_balance(board, steps, board.districts.size)
  sum_by_district(board, steps, board.pumps.size)
}

// When all districts are at the same step, what's traveling is what they sent in that step.
pub proof fn holds_at_one_step(board: Board, step: Int) {
  spec districts = range_list(0, board.districts.size)
  claim districts.sum(id => level(board, id, step)) + districts.sum(id => sent_by(board, id, step))
    == districts.sum(id => level(board, id, 0))
      + districts.sum(id => total_rain(board, id, step))
      - districts.sum(id => total_outflow(board, id, step))

  spec steps = districts.map(_ => step)
  spec pumps = range_list(0, board.pumps.size)
  holds_at_any_steps(board, steps)
  prove every id in districts { listed_step(steps, id) == step }
  prove districts.sum(id => level(board, id, listed_step(steps, id)))
    == districts.sum(id => level(board, id, step))
  prove districts.sum(id => total_rain(board, id, listed_step(steps, id)))
    == districts.sum(id => total_rain(board, id, step))
  prove districts.sum(id => total_outflow(board, id, listed_step(steps, id)))
    == districts.sum(id => total_outflow(board, id, step))
  prove every pump in pumps {
    sent(board, steps, pump) - taken(board, steps, pump) == flow(board, pump, step)
  }

  prove pumps.sum(pump => sent(board, steps, pump) - taken(board, steps, pump))
    == pumps.sum(pump => flow(board, pump, step))
  sum_by_sender(board, pump => flow(board, pump, step))
}

// Each pump is an outlet of exactly one district.
pub proof fn sum_by_sender(board: Board, amount: fn(Int) -> Int) {
  spec pumps = range_list(0, board.pumps.size)
  claim range_list(0, board.districts.size).sum(id => pumps_out(board, id).sum(amount))
    == pumps.sum(amount)

  sum_by_first_senders(board, board.districts.size, amount)
}

proof fn sum_by_first_senders(board: Board, count: Int, amount: fn(Int) -> Int) {
  spec pumps = range_list(0, board.pumps.size)
  claim range_list(0, count).sum(id => pumps_out(board, id).sum(amount))
    == pumps.sum(pump => if 0 <= sender(board, pump) < count { amount(pump) } else { 0 })

  if count > 0 { sum_by_first_senders(board, count - 1, amount) }
}

// This knows nothing of crashes. A district that's down has whatever step the list gives it.
pub spec fn listed_step(steps: [Int], district: Int) -> Int { steps.get(district) else 0 }

pub spec fn sent(board: Board, steps: [Int], pump: Int) -> Int {
  total_flow(board, pump, listed_step(steps, sender(board, pump)))
}

pub spec fn taken(board: Board, steps: [Int], pump: Int) -> Int {
  total_flow(board, pump, listed_step(steps, receiver(board, pump)) - 1)
}

// What a district has sent less what it has taken in, through the board's first `count` pumps.
spec fn net_export(board: Board, steps: [Int], id: Int, count: Int) -> Int {
  if count <= 0 { return 0 }
  pump = count - 1
  net_export(board, steps, id, pump)
    + (if sender(board, pump) == id { sent(board, steps, pump) } else { 0 })
    - (if receiver(board, pump) == id { taken(board, steps, pump) } else { 0 })
}

proof fn net_export_is(board: Board, steps: [Int], id: Int, count: Int) {
  spec step = listed_step(steps, id)
  claim net_export(board, steps, id, count)
    == range_list(0, count)
        .filter(pump => sender(board, pump) == id)
        .sum(pump => total_flow(board, pump, step))
      - range_list(0, count)
        .filter(pump => receiver(board, pump) == id)
        .sum(pump => total_flow(board, pump, step - 1))

  if count > 0 { net_export_is(board, steps, id, count - 1) }
}

proof fn districts_balance(board: Board, steps: [Int], count: Int) {
  spec districts = range_list(0, count)
  claim districts.sum(id => level(board, id, listed_step(steps, id)))
      + districts.sum(id => net_export(board, steps, id, board.pumps.size))
    == districts.sum(id => level(board, id, 0))
      + districts.sum(id => total_rain(board, id, listed_step(steps, id)))
      - districts.sum(id => total_outflow(board, id, listed_step(steps, id)))

  if count > 0 {
    districts_balance(board, steps, count - 1)
    district_balances(board, count - 1, listed_step(steps, count - 1))
    net_export_is(board, steps, count - 1, board.pumps.size)
  }
}

proof fn district_balances(board: Board, id: Int, step: Int) {
  claim level(board, id, step)
      + pumps_out(board, id).sum(pump => total_flow(board, pump, step))
      - pumps_in(board, id).sum(pump => total_flow(board, pump, step - 1))
    == level(board, id, 0) + total_rain(board, id, step) - total_outflow(board, id, step)

  totals_grow(board, pumps_out(board, id), step)
  totals_grow(board, pumps_in(board, id), step - 1)
  if step > 0 { district_balances(board, id, step - 1) }
}

proof fn totals_grow(board: Board, pumps: [Int], step: Int) {
  claim pumps.sum(pump => total_flow(board, pump, step))
    == pumps.sum(pump => total_flow(board, pump, step - 1))
      + pumps.sum(pump => flow(board, pump, step))
  claim if step <= 0 { pumps.sum(pump => total_flow(board, pump, step)) == 0 }

  prove every pump in pumps {
    total_flow(board, pump, step) == total_flow(board, pump, step - 1) + flow(board, pump, step)
  }
}

// Each pump has one sender and one receiver, so the districts' exports add up to what's traveling.
proof fn sum_by_district(board: Board, steps: [Int], count: Int) {
  require count <= board.pumps.size
  claim range_list(0, board.districts.size).sum(id => net_export(board, steps, id, count))
    == range_list(0, count).sum(pump => sent(board, steps, pump) - taken(board, steps, pump))

  if count > 0 {
    sum_by_district(board, steps, count - 1)
    one_more_pump(board, steps, count - 1, board.districts.size)
  }
}

proof fn one_more_pump(board: Board, steps: [Int], pump: Int, count: Int) {
  require pump >= 0
  claim range_list(0, count).sum(id => net_export(board, steps, id, pump + 1))
    == range_list(0, count).sum(id => net_export(board, steps, id, pump))
      + (if 0 <= sender(board, pump) < count { sent(board, steps, pump) } else { 0 })
      - (if 0 <= receiver(board, pump) < count { taken(board, steps, pump) } else { 0 })

  if count > 0 { one_more_pump(board, steps, pump, count - 1) }
}
