// All the machines, their checkpoint storage and the messages between them. The cluster says what
// each event does, and leaves it to its caller to choose which event happens next.
import ./agreement { message_agrees }
import ./board { Board, DistrictId, Step }
import ./causality { message_was_produced, needed_flows_were_produced, site_is_within }
import ./conservation { holds_at_one_step }
import ./inbox { Inbox }
import ./links { is_link, is_listed_at_both_ends, links_are_in_order }
import ./lockstep { level, sent_by, total_outflow, total_rain, total_spilled }
import ./node { Checkpoint, Message, Node, Outlet, Save }
import ./progress { flows_are_sent, holds_the_same, is_acted_on, keeps_flows, loses_nothing }
import ./progress { remembers_reports, report_is_sent, leaves_other_inlets_alone }
import ./safety { is_truthful, site_agrees, site_keeps_records, update_is_safe }
import ./water { Water }

pub type MessageId = Size

pub type Event =
  | advance(DistrictId)  // It takes its next step.
  | report(DistrictId, Size)  // It tells this inlet's sender what it lacks, and what it has saved.
  | begin_save(DistrictId)  // It starts to write a checkpoint, and carries on meanwhile.
  | finish_save(DistrictId)  // That checkpoint becomes durable.
  | crash(DistrictId)  // Its machine is lost, along with any checkpoint that's half written.
  | restart(DistrictId)  // A spare machine takes over, from the durable checkpoint.
  | deliver(MessageId)  // A copy of the message arrives, which may happen any number of times.
  | discard(MessageId)  // No more copies of the message will arrive.

// Where a district runs. Only `durable` survives a crash, since it's on storage that the spares can
// reach.
pub data Site { node: Node?, writing: Save?, durable: Checkpoint }

pub type Cluster {
  pub readonly board: Board,
  pub readonly sites: List<Site>,
  pub readonly in_flight: Map<MessageId, Message>,
  pub readonly messages_sent: Size,  // Messages are numbered from 0, in the order they're sent.

  // The latest step that each district has ever taken. Only claims read it, so it costs nothing.
  pub readonly furthest: ProofOnly<List<Int>>,
}
  claim @sites.size == @board.districts.size == @furthest.size

  // Every level is that of an undisturbed run, so no flow is lost, or taken in twice.
  claim every district, site in @sites { site_agrees(@board, district, site) }

  // A record of a flow or an order is dropped only when its receiver's durable checkpoint covers
  // it.
  claim every site in @sites { site_keeps_records(@board, @sites, site) }

  // No message can mislead a node, however late it arrives.
  claim every _, message in @in_flight { is_truthful(@board, @sites, message) }

  // No flow or order is sent, held or taken in before its sender has produced it.
  claim every _, message in @in_flight { message_was_produced(@board, @furthest, message) }
  claim every district, site in @sites { site_is_within(@board, @furthest, district, site) }
  claim needed_flows_were_produced(@board, @furthest)

  // No number is used for two messages.
  claim every id, _ in @in_flight { id < @messages_sent }

// `spilled` is the part of the outflow that didn't go to sea.
pub data Balance { start: Int, rain: Int, outflow: Int, spilled: Int, stored: Int, traveling: Int }

// This is none while the district is down.
pub spec fn node_of(cluster: Cluster, district: Int) -> Node? {
  if cluster.sites.get(district) is some(site) { site.node } else { none }
}

// A district that's down counts as being at its durable checkpoint.
pub spec fn water_of(site: Site) -> Water {
  if site.node is some(node) { node.water } else { site.durable.water }
}

// A district that's down has the logs in its durable checkpoint.
pub spec fn logs_of(site: Site) -> [Outlet] {
  if site.node is some(node) { node.outlets } else { site.durable.outlets }
}

pub fn Cluster.new(board: Board) -> Cluster {
  claim identical(result.board, board)
  claim every step in result.furthest { step == 0 }
  claim every site in result.sites { site.node?.water.step == 0 }

  sites = List.filled_by(board.districts.size, district => start_site(board, district))
  Cluster {
    board,
    sites,
    in_flight: Map(),
    messages_sent: 0,
    furthest: proof_only(sites.map(_ => 0)),
  }
}

fn start_site(board: Board, district: DistrictId) -> Site {
  claim site_agrees(board, district, result)
  claim every sites: List<Site> { site_keeps_records(board, sites, result) }

  durable = Checkpoint.at_start(board, district)
  Site { node: Node.restore(board, district, durable), writing: none, durable }
}

pub fn Cluster.allows(self, event: Event) -> Bool {
  match event {
    :advance(district) => @sites[district].node is some(node) and node.can_advance(@board)
    :report(district, at) => @sites[district].node is some(node) and at < node.inlets.size
    :crash(district) => @sites[district].node is not none
    :begin_save(district) => @sites[district].node is not none and @sites[district].writing is none
    :finish_save(district) => @sites[district].writing is not none
    :restart(district) => @sites[district].node is none
    :deliver(id) | :discard(id) => @in_flight.has(id)
  }
}

// This is the only way to change a cluster.
// allow(slow-guard): Checking a step goes through one district's inlets, as the step itself does.
pub fn Cluster.apply(edit self, event: Event) {
  require @allows(event)
  claim identical(@board, old @board)

  // The other claims say nothing of a call that panics. These functions can, if an amount of water,
  // a step number or a count outgrows its type.
  claim never panics except [
    Water.advance,
    node.take_inflow,
    node.resend,
    Inbox.accept,
    Cluster.post,
  ]

  // A healthy district never repeats a step. Unless it's the one that crashes, it stays where it is
  // or moves on by one.
  claim every district, was in old @sites {
    if was.node is some(before) and event != :crash(district) {
      @sites[district].node is some(after)
        and after.water.step == before.water.step + if event == :advance(district) { 1 } else { 0 }
    }
  }

  claim every district, site in @sites {
    @furthest[district] == max((old @furthest)[district], water_of(site).step)
  }

  // A district that's down stays down until a spare takes over.
  claim every district, was in old @sites {
    if was.node is none and event != :restart(district) { @sites[district].node is none }
  }

  // A checkpoint only becomes durable when its write finishes.
  claim every district, was in old @sites {
    event == :finish_save(district) or identical(@sites[district].durable, was.durable)
  }

  // Nothing but its own crash makes a district lose a flow that has reached it.
  claim every district, was in old @sites {
    if was.node is some(before) and @sites[district].node is some(after) {
      keeps_flows(before, after)
    }
  }

  // What a district holds changes only by a delivery, or by its own step.
  claim every district, was in old @sites {
    if was.node is some(before) and @sites[district].node is some(after) {
      event is :deliver(_) or event == :advance(district) or holds_the_same(before, after)
    }
  }

  claim if event is :deliver(id) {
    leaves_other_inlets_alone(old self, (old @in_flight)[id], self)
  }

  // A machine remembers just what its latest report on each link named.
  claim remembers_reports(
    old self,
    self,
    if event is :report(district, at) { (district, at) } else { none },
  )

  // A message stays in flight until the network discards it.
  claim every id, message in old @in_flight {
    event == :discard(id) or @in_flight.get(id) == message
  }

  // Each event does its job.
  claim if event is :advance(district) { flows_are_sent(old self, district, self) }
  claim if event is :report(district, at) { report_is_sent(old self, district, at, self) }
  claim if event is :deliver(id) { is_acted_on(old self, (old @in_flight)[id], self) }
  claim if event is :begin_save(district) {
    @sites[district].writing?.water == (old @sites)[district].node?.water
  }

  claim if event is :finish_save(district) {
    (old @sites)[district].writing?.water == @sites[district].durable.water
  }

  claim if event is :crash(district) { @sites[district].node is none }
  claim if event is :restart(district) {
    @sites[district].node?.water == @sites[district].durable.water
  }

  match event {
    :advance(district) => @advance(district)
    :report(district, at) => @report(district, at)
    :begin_save(district) => @begin_save(district)
    :finish_save(district) => @finish_save(district)
    :crash(district) => @crash(district)
    :restart(district) => @restart(district)
    :deliver(id) => @deliver(@in_flight[id])
    :discard(id) => @in_flight.swap_remove(id)
  }
}

fn Cluster.advance(edit self, district: DistrictId) {
  proved require district < @sites.size and @allows(:advance(district))
  claim loses_nothing(old self, self, district) and flows_are_sent(old self, district, self)
  claim remembers_reports(old self, self, none)
  claim every id, site in @sites { id == district or identical(site, (old @sites)[id]) }
  claim every id, site in @sites {
    @furthest[id] == max((old @furthest)[id], water_of(site).step)
  }

  sent = @sites[district].running().advance(@board)
  spec step = water_of(@sites[district]).step
  @furthest = proof_only(@furthest.with_item_at(district, max(@furthest[district], step)))
  proof update_is_safe(@board, old @sites, district, @sites)
  @post(sent)
}

fn Cluster.report(edit self, district: DistrictId, at: Size) {
  proved require district < @sites.size and @allows(:report(district, at))
  claim loses_nothing(old self, self, none) and report_is_sent(old self, district, at, self)
  claim remembers_reports(old self, self, (district, at))
  claim every id, was in old @sites {
    if was.node is some(before) and @sites[id].node is some(after) { holds_the_same(before, after) }
  }

  report = @sites[district].running().report(at)
  proof update_is_safe(@board, old @sites, district, @sites)
  @post([:report(report)])
}

fn Cluster.begin_save(edit self, district: DistrictId) {
  proved require district < @sites.size and @allows(:begin_save(district))

  edit site = @sites[district]
  site.writing = site.running().next_save()
  proof update_is_safe(@board, old @sites, district, @sites)
}

fn Cluster.finish_save(edit self, district: DistrictId) {
  proved require district < @sites.size and @allows(:finish_save(district))

  edit site = @sites[district]
  save = site.writing.take() else panic("no checkpoint is being written")
  site.durable.apply(save)
  site.running().note_saved(site.durable.water.step)
}

fn Cluster.crash(edit self, district: DistrictId) {
  proved require district < @sites.size and @allows(:crash(district))

  @sites[district].node = none
  @sites[district].writing = none
}

fn Cluster.restart(edit self, district: DistrictId) {
  require @sites[district].node is none

  @sites[district].node = Node.restore(@board, district, @sites[district].durable)

  // A spare has had only what its checkpoint covers, and what every machine starts with.
  spec spare = @sites[district].running()
  prove every link: Int, step: Step {
    if spare.has_had(link, step) { is_link(@board, link) and step < max(spare.water.step, 1) }
  }

  prove site_is_within(@board, @furthest, district, @sites[district])
  proof update_is_safe(@board, old @sites, district, @sites)
}

// A message to a district that's down is lost.
fn Cluster.deliver(edit self, message: Message) {
  proved require is_truthful(@board, @sites, message)
  proved require message_was_produced(@board, @furthest, message)
  claim loses_nothing(old self, self, none) and is_acted_on(old self, message, self)
  claim remembers_reports(old self, self, none)
    and leaves_other_inlets_alone(old self, message, self)

  district = message.addressee(@board)
  edit node = @sites[district].node else return
  proof links_are_in_order(@board, district)
  match message {
    :flow(flow) => {
      proof is_listed_at_both_ends(@board, flow.link)
      node.receive_flow(flow)
      proof update_is_safe(@board, old @sites, district, @sites)
    }
    :report(report) => {
      proof is_listed_at_both_ends(@board, report.link)
      sent = node.receive_report(report)
      proof update_is_safe(@board, old @sites, district, @sites)
      @post(sent)
    }
  }
}

pub fn Cluster.is_finished(self) -> Bool {
  @sites.all(site => site.node is some(node) and node.water.step == @board.steps)
}

// Counts the water at the end of a run. What's traveling is read from the senders' logs.
pub fn Cluster.balance(self) -> Balance {
  require @is_finished()
  claim result.stored + result.traveling == result.start + result.rain - result.outflow

  // Each amount is that of an undisturbed run.
  spec districts = range_list(0, @sites.size)
  spec last = @board.steps
  claim result.start == districts.sum(district => level(@board, district, 0))
  claim result.rain == districts.sum(district => total_rain(@board, district, last))
  claim result.outflow == districts.sum(district => total_outflow(@board, district, last))
  claim result.spilled == districts.sum(district => total_spilled(@board, district, last))
  claim result.stored == districts.sum(district => level(@board, district, last))
  claim result.traveling == districts.sum(district => sent_by(@board, district, last))

  proof holds_at_one_step(@board, last)
  var balance = Balance { start: 0, rain: 0, outflow: 0, spilled: 0, stored: 0, traveling: 0 }
  for district, site in @sites {
    spec done = range_list(0, district)

    invariant balance.start == done.sum(each_one => level(@board, each_one, 0))
    invariant balance.rain == done.sum(each_one => total_rain(@board, each_one, last))
    invariant balance.outflow == done.sum(each_one => total_outflow(@board, each_one, last))
    invariant balance.spilled == done.sum(each_one => total_spilled(@board, each_one, last))
    invariant balance.stored == done.sum(each_one => level(@board, each_one, last))
    invariant balance.traveling == done.sum(each_one => sent_by(@board, each_one, last))

    node = site.running()
    balance.start += @board.districts[district].start
    balance.rain += node.water.rain
    balance.outflow += node.water.outflow
    balance.spilled += node.water.spilled
    balance.stored += node.water.level
    balance.traveling += node.last_sent(@board)
  }

  balance
}

fn Cluster.post(edit self, messages: [Message]) {
  proved require every message in messages { is_truthful(@board, @sites, message) }
  proved require every message in messages { message_was_produced(@board, @furthest, message) }
  claim identical(@sites, old @sites) and identical(@board, old @board)
  claim @furthest == old @furthest
  claim @messages_sent == old @messages_sent + messages.size
  claim every at, message in messages { @in_flight.get(old @messages_sent + at) == message }
  claim every id, message in old @in_flight { @in_flight.get(id) == message }

  for message in messages {
    @in_flight[@messages_sent] = message
    @messages_sent += 1
  }
}

pub fn Site.running(self) -> edit Node { @node else panic("the district is down") }
