// What it means for a node, a checkpoint or a message to agree with the undisturbed run.
import ./board { Board }
import ./flow_log { LogChanges }
import ./lockstep { earlier_outlets, flow, gathered, inlets, level, outlets, rate, to_sea }
import ./lockstep { total_outflow, total_rain }
import ./node { Checkpoint, Inlet, Message, Node, Outlet, Save }
import ./water { Water }

pub spec fn node_agrees(board: Board, node: Node) -> Bool {
  node.district < board.districts.size
    and water_agrees(board, node.district, node.water)
    and inlets_agree(board, node.district, node.inlets, node.water.step)
    and outlets_agree(board, node.district, node.outlets, node.water.step)
}

pub spec fn checkpoint_agrees(board: Board, district: Int, checkpoint: Checkpoint) -> Bool {
  0 <= district < board.districts.size
    and water_agrees(board, district, checkpoint.water)
    and outlets_agree(board, district, checkpoint.outlets, checkpoint.water.step)
}

pub spec fn save_agrees(board: Board, district: Int, durable: Checkpoint, save: Save) -> Bool {
  water_agrees(board, district, save.water)
    and save.logs.size == durable.outlets.size
    and every at, outlet in durable.outlets {
      changes_agree(board, outlet.link, save.logs[at], durable.water.step, save.water.step)
    }
}

// They carry a log on from step `saved` up to `step`, and every record that they add is right.
pub spec fn changes_agree(
  board: Board,
  link: Int,
  changes: LogChanges,
  saved: Int,
  step: Int,
) -> Bool {
  start = max(changes.first, saved + 1)
  start + changes.added.size == step + 1
    and every at, units in changes.added { units == flow(board, link, start + at) }
}

pub spec fn message_agrees(board: Board, message: Message) -> Bool {
  match message {
    :flow(sent) => sent.link < board.pumps.size and sent.units == flow(board, sent.link, sent.step)
    :report(report) => report.link < board.pumps.size
  }
}

pub spec fn water_agrees(board: Board, district: Int, water: Water) -> Bool {
  water.level == level(board, district, water.step)
    and water.rain == total_rain(board, district, water.step)
    and water.outflow == total_outflow(board, district, water.step)
}

pub spec fn inlets_agree(board: Board, district: Int, held: [Inlet], step: Int) -> Bool {
  pumps = inlets(board, district)
  held.size == pumps.size
    and every at, inlet in held { inlet.link == pumps[at] and inlet_agrees(board, inlet, step) }
}

pub spec fn outlets_agree(board: Board, district: Int, held: [Outlet], step: Int) -> Bool {
  pumps = outlets(board, district)
  held.size == pumps.size and every at, outlet in held {
    outlet.link == pumps[at] and outlet_agrees(board, outlet, step)
  }
}

// It has given up the flows before `step`, and those that it holds are right.
pub spec fn inlet_agrees(board: Board, inlet: Inlet, step: Int) -> Bool {
  inlet.inbox.next == step
    and every sent_in, units in inlet.inbox.flows { units == flow(board, inlet.link, sent_in) }
}

// Its log reaches up to `step`, and every record in it is right.
pub spec fn outlet_agrees(board: Board, outlet: Outlet, step: Int) -> Bool {
  log = outlet.log
  log.first + log.records.size == step + 1
    and every at, units in log.records.items() { units == flow(board, outlet.link, log.first + at) }
}

// Sharing out the surplus in order gives the flows of the undisturbed run.
pub proof fn shares_agree(board: Board, district: Int, step: Int, rates: [Int], flows: [Int]) {
  spec pumps = outlets(board, district)

  require 0 <= district < board.districts.size

  spec here = board.districts[district]
  spec surplus =
    max(gathered(board, district, step) - here.target, 0) - to_sea(board, district, step)

  require rates.size == pumps.size and flows.size == pumps.size
  require every at, pump in pumps { rates[at] == rate(board, pump) }
  require every at, units in flows { units == max(min(surplus - rates[..at].sum(), rates[at]), 0) }

  claim every at, pump in pumps { flows[at] == flow(board, pump, step) }
  claim flows.sum() == pumps.sum(pump => flow(board, pump, step))

  prove every at in 0..pumps.size { flows[at] == flow(board, pumps[at], step) } by {
    earlier_outlets(board, district, board.pumps.size, at)
    prove rates[..at].sum() == pumps[..at].sum(pump => rate(board, pump))
    prove rates[..at].sum() >= 0
  }
}
