// What it means for a node, a checkpoint or a message to agree with the undisturbed run.
import ./board { Board }
import ./flow_log { LogChanges }
import ./links { carried, earlier_outlets, is_link, links_in, links_out, pumps_come_first }
import ./links { is_needless, is_twin, rates_ahead, twin_of, twins_add_nothing }
import ./lockstep { flow, gathered, pumps_in, is_stopped, level, rate, sent_by, to_sea }
import ./lockstep { total_outflow, total_rain, total_spilled }
import ./node { Checkpoint, Inlet, Message, Node, Outlet, Save }
import ./water { Water }

pub spec fn node_agrees(board: Board, node: Node) -> Bool {
  node.district < board.districts.size
    and water_agrees(board, node.district, node.water)
    and inlets_agree(board, node.district, node.inlets, node.water.step)
    and outlets_agree(board, node.district, node.outlets, node.water.step)
}

pub spec fn checkpoint_agrees(board: Board, district: Int, checkpoint: Checkpoint) -> Bool {
  0 <= district < board.districts.size
    and water_agrees(board, district, checkpoint.water)
    and outlets_agree(board, district, checkpoint.outlets, checkpoint.water.step)
}

pub spec fn save_agrees(board: Board, district: Int, durable: Checkpoint, save: Save) -> Bool {
  water_agrees(board, district, save.water)
    and save.logs.size == durable.outlets.size
    and every at, outlet in durable.outlets {
      changes_agree(board, outlet.link, save.logs[at], durable.water.step, save.water.step)
    }
}

// They carry a log on from step `saved` up to `step`, and every record that they add is right.
pub spec fn changes_agree(
  board: Board,
  link: Int,
  changes: LogChanges,
  saved: Int,
  step: Int,
) -> Bool {
  start = max(changes.first, saved + 1)
  start + changes.added.size == step + 1
    and every at, units in changes.added { units == carried(board, link, start + at) }
}

pub spec fn message_agrees(board: Board, message: Message) -> Bool {
  match message {
    :flow(sent) => is_link(board, sent.link) and sent.units == carried(board, sent.link, sent.step)
    :report(report) => is_link(board, report.link)
  }
}

pub spec fn water_agrees(board: Board, district: Int, water: Water) -> Bool {
  water.level == level(board, district, water.step)
    and water.rain == total_rain(board, district, water.step)
    and water.outflow == total_outflow(board, district, water.step)
    and water.spilled == total_spilled(board, district, water.step)
    and water.stops_pumps == is_stopped(board, district, water.step + 1)
}

pub spec fn inlets_agree(board: Board, district: Int, held: [Inlet], step: Int) -> Bool {
  links = links_in(board, district)
  held.size == links.size
    and every at, inlet in held { inlet.link == links[at] and inlet_agrees(board, inlet, step) }
}

pub spec fn outlets_agree(board: Board, district: Int, held: [Outlet], step: Int) -> Bool {
  links = links_out(board, district)
  held.size == links.size and every at, outlet in held {
    outlet.link == links[at] and outlet_agrees(board, outlet, step)
  }
}

// It has given up the flows before `step`, and those that it holds are right.
pub spec fn inlet_agrees(board: Board, inlet: Inlet, step: Int) -> Bool {
  inlet.inbox.next == step
    and every sent_in, units in inlet.inbox.flows { units == carried(board, inlet.link, sent_in) }
}

// Its log reaches up to `step`, and every record in it is right.
pub spec fn outlet_agrees(board: Board, outlet: Outlet, step: Int) -> Bool {
  log = outlet.log
  log.first + log.records.size == step + 1 and every at, units in log.records.items() {
    units == carried(board, outlet.link, log.first + at)
  }
}

// The water that an inlet gives up next.
pub spec fn next_inflow(board: Board, inlet: Inlet) -> Int {
  if is_twin(board, inlet.link) { 0 } else { inlet.inbox.flows.get(inlet.inbox.next) else 0 }
}

// Once every flow is in, the inlets give up the water that arrives in the undisturbed run.
pub proof fn inflow_agrees(board: Board, district: Int, held: [Inlet], step: Int) {
  require inlets_agree(board, district, held, step)
  require every inlet in held {
    inlet.inbox.flows.has(inlet.inbox.next) or is_twin(board, inlet.link)
  }

  claim held.sum(inlet => next_inflow(board, inlet))
    == pumps_in(board, district).sum(pump => flow(board, pump, step))

  spec links = links_in(board, district)
  prove every at, inlet in held { next_inflow(board, inlet) == flow(board, links[at], step) }
  twins_add_nothing(board, district, link => flow(board, link, step))
}

// Sharing out the surplus in order gives the flows of the undisturbed run, even if pumps whose
// orders are needless are held back.
pub proof fn shares_agree(board: Board, district: Int, step: Int, rates: [Int], flows: [Int]) {
  spec links = links_out(board, district)

  require 0 <= district < board.districts.size

  spec here = board.districts[district]
  spec surplus =
    max(gathered(board, district, step) - here.target, 0) - to_sea(board, district, step)

  require rates.size == links.size and flows.size == links.size
  require every at, link in links {
    rates[at] == rate(board, link, step)
      or (rates[at] == 0 and is_needless(board, twin_of(board, link), step - 1))
  }

  require every at, units in flows { units == max(min(surplus - rates[..at].sum(), rates[at]), 0) }

  claim every at, link in links { flows[at] == flow(board, link, step) }
  claim flows.sum() == sent_by(board, district, step)

  spec ordered = links.map(link => rate(board, link, step))
  prove every at in 0..links.size {
    rates[at] == ordered[at] or surplus <= ordered[..at].sum()
  } by {
    rates_ahead(board, district, step, at)
    prove ordered[..at].sum() == links[..at].sum(link => rate(board, link, step))
    prove ordered[..at].sum() >= 0
  }

  prove every at in 0..links.size { flows[at] == flow(board, links[at], step) } by {
    rates_ahead(board, district, step, at)
    idle_pumps_change_nothing(surplus, rates, ordered, at)
    prove ordered[..at].sum() == links[..at].sum(link => rate(board, link, step))
    prove ordered[..at].sum() >= 0
  }

  twins_add_nothing(board, district, link => flow(board, link, step))
}

// The rates of pumps that no water reaches make no difference to what's left for the others.
proof fn idle_pumps_change_nothing(surplus: Int, rates: [Int], ordered: [Int], end: Int) {
  require 0 <= end <= rates.size == ordered.size
  require every at in 0..rates.size { rates[at] >= 0 and ordered[at] >= 0 }
  require every at in 0..rates.size { rates[at] == ordered[at] or surplus <= ordered[..at].sum() }
  claim min(rates[..end].sum(), surplus) == min(ordered[..end].sum(), surplus)

  if end > 0 { idle_pumps_change_nothing(surplus, rates, ordered, end - 1) }
}
