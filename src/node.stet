// The rules that the machine running one district follows. A node knows nothing of clocks, networks
// or disks: each rule changes the node, and returns the messages to send.
//
// Recovery needs no rules of its own. A node that restarts from a checkpoint reports which flows it
// lacks, as it would after a lost message, and its neighbors resend them from their logs.
//
// An order is a flow on its pump's twin, so the rules for flows cover it. What it says, and when a
// dry district can take a step without it, are in orders.stet.
part orders

import ./agreement { changes_agree, checkpoint_agrees, inlet_agrees, inlets_agree, message_agrees }
import ./agreement { node_agrees, outlet_agrees, outlets_agree, save_agrees, shares_agree }
import ./agreement { inflow_agrees, next_inflow, water_agrees }
import ./board { Board, DistrictId, LinkId, PumpId, Step, Units }
import ./flow_log { FlowLog, LogChanges }
import ./inbox { Inbox }
import ./links { is_link, is_listed_at_both_ends, is_needless, link_sender, links_are_in_order }
import ./links { is_twin, links_out, pump_of, rates_ahead, surplus, twin_of, twins_add_nothing }
import ./lockstep
import ./water { Water }

// The most flows that are resent in answer to one report.
const resend_batch = 16

// Both kinds stay true however late they arrive, so they needn't say which machine sent them.
pub type Message = flow(Flow) | report(Report)

// What a pump lifted in a step or, on its twin, the `order` for the step after.
pub data Flow { link: LinkId, step: Step, units: Units }

// Goes to a link's sender: the first flow that the receiver lacks, and the step of its durable
// checkpoint.
pub data Report { link: LinkId, missing: Step, saved: Step }

// `reported` is the step that this machine's latest report on the link named as missing.
pub data Inlet { link: LinkId, inbox: Inbox, reported: Step }

pub data Outlet { link: LinkId, log: FlowLog }

// The logs are saved too. Replay only rebuilds the records that come after the checkpoint, and a
// neighbor that also crashes may need earlier ones.
pub data Checkpoint { water: Water, outlets: List<Outlet> }

// What's written to turn the durable checkpoint into the next. It has only the changes to each
// outlet's log, since a log can grow very long while its receiver is behind.
pub data Save { water: Water, logs: List<LogChanges> }

pub type Node {
  pub readonly district: DistrictId,
  pub readonly water: Water,
  pub readonly inlets: List<Inlet>,
  pub readonly outlets: List<Outlet>,
  pub readonly saved: Step,  // The step of the latest checkpoint that it knows to be durable.
}

pub fn Message.addressee(self, board: Board) -> DistrictId {
  match self {
    :flow(flow) => board.receiver(flow.link)
    :report(report) => board.sender(report.link)
  }
}

pub fn Checkpoint.at_start(board: Board, district: DistrictId) -> Checkpoint {
  claim checkpoint_agrees(board, district, result)
  claim result.water.step == 0 and every outlet in result.outlets { outlet.log.first == 1 }

  Checkpoint {
    water: Water.at_start(board.districts[district]),
    outlets: board.links_out(district).map(link => Outlet { link, log: FlowLog.new() }),
  }
}

pub fn Checkpoint.apply(edit self, save: Save) {
  proved require save.logs.size == @outlets.size
  claim @water == save.water and @outlets.size == old @outlets.size
  claim every at, outlet in @outlets {
    was = (old @outlets)[at]
    outlet.link == was.link and outlet.log.first == max(was.log.first, save.logs[at].first)
  }

  claim every board: Board, district: Int {
    if checkpoint_agrees(board, district, old self)
        and save_agrees(board, district, old self, save) {
      checkpoint_agrees(board, district, self)
    }
  }

  @water = save.water
  for at, edit outlet in @outlets { outlet.apply(save.logs[at]) }
}

fn Outlet.apply(edit self, changes: LogChanges) {
  claim @link == old @link and @log.first == max(old @log.first, changes.first)
  claim every board: Board, saved: Int, step: Int {
    if outlet_agrees(board, old self, saved) and changes_agree(board, @link, changes, saved, step) {
      outlet_agrees(board, self, step)
    }
  }

  @log.apply(changes)
}

// Starts a district on a fresh machine, from its durable checkpoint.
pub fn Node.restore(board: Board, district: DistrictId, checkpoint: Checkpoint) -> Node {
  proved require checkpoint_agrees(board, district, checkpoint)
  claim node_agrees(board, result)

  step = checkpoint.water.step
  Node {
    district,
    water: checkpoint.water,
    inlets: board.links_in(district).map(link => Inlet.new(board, link, step)),
    outlets: checkpoint.outlets,
    saved: step,
  }
}

// The canals start empty, and every machine can tell from the board which stops start in force.
fn Inlet.new(board: Board, link: LinkId, step: Step) -> Inlet {
  claim result.link == link
  claim if is_link(board, link) { inlet_agrees(board, result, step) }

  sender = board.districts[board.sender(link)]
  at_start = if board.is_twin(link) { order(Water.at_start(sender).stops_pumps) } else { 0 }
  inbox = Inbox.new(step, at_start)
  Inlet { link, inbox, reported: inbox.missing }
}

// This flow has reached the node, was skipped, or is part of the checkpoint that it started from.
pub spec fn Node.has_had(self, link: Int, step: Step) -> Bool {
  any inlet in @inlets { inlet.link == link and inlet.inbox.has_had(step) }
}

// This inlet's flow of `step` doesn't hold up the step after. Only an order can be needless.
spec fn Inlet.has_come_or_is_needless(self, board: Board, step: Step) -> Bool {
  @inbox.flows.has(step) or is_needless(board, @link, step)
}

spec fn Node.has_all_it_needs(self, board: Board) -> Bool {
  every inlet in @inlets { inlet.has_come_or_is_needless(board, @water.step) }
}

// Its next step needs a flow or an order that hasn't come on this link.
pub spec fn Node.is_held_up_by(self, board: Board, link: Int) -> Bool {
  not is_needless(board, link, @water.step) and any inlet in @inlets {
    inlet.link == link and not inlet.inbox.flows.has(@water.step)
  }
}

// A node waits for nothing but the flows and orders that its next step needs.
pub fn Node.can_advance(self, board: Board) -> Bool {
  proved require node_agrees(board, self)
  claim never panics
  claim result == (@water.step < board.steps and @has_all_it_needs(board))

  @water.step < board.steps and @awaited_link(board) is none
}

// The first link that holds up its next step.
pub fn Node.awaited_link(self, board: Board) -> LinkId? {
  proved require node_agrees(board, self) and @water.step < board.steps
  claim never panics
  claim (result is none) == @has_all_it_needs(board)
  claim if result is some(link) { @is_held_up_by(board, link) }

  // Pumps come before twins, so if this is a twin, only orders are missing.
  first = try @inlets.first_where(inlet => not inlet.inbox.is_ready())
  proof links_are_in_order(board, @district)
  is_dry = @water.level <= board.districts[@district].target
  if is_dry and board.is_twin(first.link) { @awaited_order(board) } else { first.link }
}

// A boezem may have thousands of links, so a node keeps them in order, to find one by binary
// search.
pub spec fn Node.has_links_in_order(self) -> Bool {
  (every a in 0..@inlets.size, b in 0..a { @inlets[b].link < @inlets[a].link })
    and every a in 0..@outlets.size, b in 0..a { @outlets[b].link < @outlets[a].link }
}

pub fn Node.find_inlet(self, link: LinkId) -> Size {
  proved require @has_links_in_order() and any inlet in @inlets { inlet.link == link }
  claim never panics
  claim result < @inlets.size
  claim every at, inlet in @inlets { (inlet.link == link) == (at == result) }

  @inlets.partition_point(inlet => inlet.link < link)
}

fn Node.find_outlet(self, link: LinkId) -> Size {
  proved require @has_links_in_order() and any outlet in @outlets { outlet.link == link }
  claim never panics
  claim @outlets.get(result)?.link == link

  @outlets.partition_point(outlet => outlet.link < link)
}

// Takes the next step, whether for the first time or as a replay, and logs and sends its flows and
// orders.
pub fn Node.advance(edit self, board: Board) -> List<Message> {
  proved require node_agrees(board, self)
  proved require @can_advance(board)
  claim node_agrees(board, self)
  claim every message in result { message is :flow(_) and message_agrees(board, message) }
  claim @water.step == old @water.step + 1 and @district == old @district and @saved == old @saved
  claim every at, outlet in @outlets { outlet.log.first == (old @outlets)[at].log.first }
  claim every at, inlet in @inlets { inlet.reported == (old @inlets)[at].reported }

  // Each link's flow is sent, and flows that came early are kept for the steps that need them.
  claim result.size == @outlets.size
  claim every at, outlet in @outlets {
    result[at] is :flow(flow) and flow.link == outlet.link and flow.step == @water.step
  }

  // An order that it went without counts as having reached it.
  claim every link: Int, step: Step {
    @has_had(link, step)
      == ((old self).has_had(link, step)
        or (step == old @water.step and any inlet in @inlets { inlet.link == link }))
  }

  rates = @outlets.map(outlet => @next_rate(board, outlet.link))
  inflow = take_inflow(board, edit @inlets)
  proof inflow_agrees(board, @district, old @inlets, @water.step)
  prove @water.level + board.districts[@district].rain_in(@water.step + 1) + inflow
    == lockstep.gathered(board, @district, @water.step + 1)
  flows = @water.advance(board.districts[@district], inflow, rates)
  proof shares_agree(board, @district, @water.step, rates, flows)
  log_and_send(edit @outlets, @water.step, with_orders(board, @outlets, flows, @water.stops_pumps))
}

// Moves each inlet on by a step, even if its order is missing, and adds up the water.
fn take_inflow(board: Board, edit inlets: List<Inlet>) -> Units {
  claim inlets.size == old inlets.size
  claim result == (old inlets).sum(inlet => next_inflow(board, inlet))
  claim every at, inlet in inlets {
    was = (old inlets)[at]
    inlet.link == was.link
      and inlet.reported == was.reported
      and inlet.inbox.next == was.inbox.next + 1
      and (was.inbox.flows.has(was.inbox.next) or board.is_twin(was.link))
      and every step, units in inlet.inbox.flows { was.inbox.flows.get(step) == units }
  }

  claim every at, inlet in inlets {
    every step: Step {
      was = (old inlets)[at].inbox
      inlet.inbox.has_had(step) == (was.has_had(step) or step == was.next)
    }
  }

  var inflow = 0
  for edit inlet in inlets {
    if board.is_twin(inlet.link) {
      inlet.inbox.skip_next()
    } else {
      inflow += inlet.inbox.take_next()
    }
  }

  inflow
}

fn log_and_send(edit outlets: List<Outlet>, step: Step, flows: [Units]) -> List<Message> {
  require flows.size == outlets.size
  claim outlets.size == old outlets.size and result.size == outlets.size
  claim every at, outlet in outlets {
    was = (old outlets)[at]
    outlet.link == was.link
      and outlet.log.first == was.log.first
      and outlet.log.records.items() == was.log.records.items() + [flows[at]]
      and result[at] == :flow(Flow { link: was.link, step, units: flows[at] })
  }

  var messages = List<Message>()
  for at, edit outlet in outlets {
    outlet.log.append(flows[at])
    messages.push(:flow(Flow { link: outlet.link, step, units: flows[at] }))
  }

  messages
}

// Reports on one inlet. Nodes do this regularly, which makes up for any message that's lost.
pub fn Node.report(edit self, at: Size) -> Report {
  proved require at < @inlets.size
  spec was = (old @inlets)[at]
  claim result == Report { link: was.link, missing: was.inbox.missing, saved: @saved }

  edit inlet = @inlets[at]
  inlet.reported = inlet.inbox.missing
  Report { link: inlet.link, missing: inlet.inbox.missing, saved: @saved }
}

// It has all that the latest report can bring, so it shouldn't wait for the next regular one.
pub fn Inlet.needs_extra_report(self) -> Bool { @inbox.missing - @reported >= resend_batch }

pub fn Node.receive_flow(edit self, flow: Flow) {
  proved require @has_links_in_order()
  proved require any inlet in @inlets { inlet.link == flow.link }
  claim every board: Board {
    if node_agrees(board, old self) and message_agrees(board, :flow(flow)) {
      node_agrees(board, self)
    }
  }

  claim identical(self, Node { ..old self, inlets: @inlets })
  claim every at, inlet in @inlets { inlet.reported == (old @inlets)[at].reported }

  claim @inlets.size == old @inlets.size and every at, inlet in @inlets {
    identical(inlet, (old @inlets)[at]) or flow.link == inlet.link == (old @inlets)[at].link
  }

  // It keeps this flow, and forgets no other.
  claim every link: Int, step: Step {
    @has_had(link, step)
      == ((old self).has_had(link, step) or (link == flow.link and step == flow.step))
  }

  @inlets[@find_inlet(flow.link)].inbox.accept(flow.step, flow.units)
}

// Drops the records that the receiver can never need again, and resends those that it lacks.
pub fn Node.receive_report(edit self, report: Report) -> List<Message> {
  proved require @has_links_in_order()
  proved require any outlet in @outlets { outlet.link == report.link }
  claim every board: Board {
    if node_agrees(board, old self) {
      node_agrees(board, self)
        and every message in result { message is :flow(_) and message_agrees(board, message) }
    }
  }

  claim identical(self, Node { ..old self, outlets: @outlets })
    and @outlets.size == old @outlets.size
  claim every at, outlet in @outlets {
    was = (old @outlets)[at]
    outlet.link == was.link
      and (outlet.log.first == was.log.first
        or (outlet.link == report.link and outlet.log.first <= report.saved))
  }

  // All that the checkpoint covers is dropped, and the answer comes from what's left.
  claim any outlet in @outlets {
    outlet.link == report.link
      and outlet.log.first >= min(report.saved, outlet.log.end())
      and is_answer(result, outlet, report.missing)
  }

  at = @find_outlet(report.link)
  @outlets[at].log.drop_covered(report.saved)
  resend(@outlets[at], report.missing)
}

// If the log has the missing record, the answer is that one and those after it, up to 16 in all.
pub spec fn is_answer(messages: [Message], outlet: Outlet, missing: Int) -> Bool {
  log = outlet.log
  messages.size == (if log.first <= missing < log.end() { min(log.end() - missing, 16) } else { 0 })
    and every at, message in messages {
      message is :flow(flow) and flow.link == outlet.link and flow.step == missing + at
    }
}

fn resend(outlet: Outlet, missing: Step) -> List<Message> {
  claim is_answer(result, outlet, missing)
  claim every message in result {
    message is :flow(flow) and flow.link == outlet.link and outlet.log.get(flow.step) == flow.units
  }

  var messages = List<Message>()
  for step in missing..missing + resend_batch {
    // There's no record if the step is still to come, or if a later report has overtaken this.
    units = outlet.log.get(step) else break
    messages.push(:flow(Flow { link: outlet.link, step, units }))
  }

  messages
}

// The last step is always saved, so that the neighbors can empty their logs.
pub fn Node.is_due_to_save(self, board: Board, steps_per_checkpoint: Int) -> Bool {
  unsaved = @water.step - @saved
  unsaved > 0 and (unsaved >= steps_per_checkpoint or @water.step == board.steps)
}

pub fn Node.next_save(self) -> Save {
  Save { water: @water, logs: @outlets.map(outlet => outlet.log.changes_since(@saved)) }
}

// Call this only once the checkpoint is durable, since the neighbors will drop what it covers.
pub fn Node.note_saved(edit self, step: Step) { @saved = step }

pub fn Node.log_size(self) -> Int { @outlets.sum(outlet => outlet.log.size()) }

// What it pumped to its neighbors in its latest step. Ask only while none of them can have saved a
// later step, as the records may then be gone.
pub fn Node.last_sent(self, board: Board) -> Int {
  claim if node_agrees(board, self) { result == lockstep.sent_by(board, @district, @water.step) }

  if @water.step == 0 { return 0 }
  var sent = 0
  for at, outlet in @outlets {
    invariant if node_agrees(board, self) {
      sent == links_out(board, @district)[..at].sum(link => lockstep.flow(board, link, @water.step))
    }

    if board.is_twin(outlet.link) { continue }
    sent += outlet.log.get(@water.step) else panic("no checkpoint covers this flow")
  }

  proof twins_add_nothing(board, @district, link => lockstep.flow(board, link, @water.step))
  sent
}
