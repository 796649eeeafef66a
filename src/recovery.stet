// Proves that no run can get stuck. From any state that a cluster can reach, the nodes' own rules
// catch up a crashed district and finish the run, as soon as a report and its answer get through.
//
// The program never calls these functions. They spell out the events that it takes, and can change
// the cluster only by `Cluster.apply`.
import ./board { DistrictId, Step }
import ./cluster { Cluster, Event, node_of }
import ./links { is_needless, link_receiver, link_sender, links_are_in_order, links_in }

// This is -1 while the district is down.
pub spec fn step_or_minus_one(cluster: Cluster, district: Int) -> Int {
  if node_of(cluster, district) is some(node) { node.water.step } else { -1 }
}

// A district's senders are up, and have sent it the flows and orders that it needs, up to `step`.
pub spec fn senders_can_supply(cluster: Cluster, district: Int, step: Int) -> Bool {
  every link: Int, sent_in: Int {
    if link_receiver(cluster.board, link) == district and sent_in <= step {
      reached = step_or_minus_one(cluster, link_sender(cluster.board, link))
      reached >= 0 and (reached >= sent_in or is_needless(cluster.board, link, sent_in))
    }
  }
}

// This district is now at `step`, and every other is where it was.
pub spec fn only_moves(before: Cluster, after: Cluster, district: Int, step: Int) -> Bool {
  identical(after.board, before.board) and every other in 0..before.sites.size {
    step_or_minus_one(after, other)
      == if other == district { step } else { step_or_minus_one(before, other) }
  }
}

// It isn't down, and has nothing left to replay.
pub spec fn is_healthy(cluster: Cluster, district: Int) -> Bool {
  cluster.furthest.get(district) == step_or_minus_one(cluster, district)
}

// If a crashed district's senders are healthy, their logs alone bring its spare back to the
// furthest step that it ever took. No other district moves, in either direction.
pub fn rebuild(edit cluster: Cluster, district: DistrictId, furthest: Step) {
  proved require district < cluster.sites.size and cluster.sites[district].node is none
  proved require furthest == cluster.furthest[district]
  proved require every link: Int {
    if link_receiver(cluster.board, link) == district {
      is_healthy(cluster, link_sender(cluster.board, link))
    }
  }

  claim terminates
  claim only_moves(old cluster, cluster, district, furthest)

  happen(edit cluster, :restart(district))
  catch_up(edit cluster, district, furthest)
}

// Whoever is down, and whatever has been lost, every district can still reach the last step.
pub fn finish(edit cluster: Cluster) {
  claim terminates
  claim identical(cluster.board, old cluster.board) and cluster.is_finished()

  restart_all(edit cluster)
  for step in 0..cluster.board.steps {
    invariant identical(cluster.board, old cluster.board) and all_have_reached(cluster, step)

    bring_all_to(edit cluster, step + 1)
  }
}

// A district can get as far as its senders' records take it, while no other district moves at all.
pub fn catch_up(edit cluster: Cluster, district: DistrictId, step: Step) {
  proved require step_or_minus_one(cluster, district) >= 0 and step <= cluster.board.steps
  proved require senders_can_supply(cluster, district, step - 1)
  claim terminates

  spec start = step_or_minus_one(old cluster, district)
  claim only_moves(old cluster, cluster, district, max(start, step))

  for reached in cluster.sites[district].running().water.step..step {
    invariant only_moves(old cluster, cluster, district, reached)

    step_on_from(edit cluster, district, reached)
  }
}

spec fn all_have_reached(cluster: Cluster, step: Int) -> Bool {
  every district in 0..cluster.sites.size { step_or_minus_one(cluster, district) >= step }
}

fn restart_all(edit cluster: Cluster) {
  claim identical(cluster.board, old cluster.board) and all_have_reached(cluster, 0)

  for district in 0..cluster.sites.size {
    invariant identical(cluster.board, old cluster.board)
    invariant every done in 0..district { step_or_minus_one(cluster, done) >= 0 }

    if cluster.sites[district].node is none { happen(edit cluster, :restart(district)) }
  }
}

fn bring_all_to(edit cluster: Cluster, step: Step) {
  proved require 1 <= step <= cluster.board.steps and all_have_reached(cluster, step - 1)
  claim identical(cluster.board, old cluster.board) and all_have_reached(cluster, step)

  for district in 0..cluster.sites.size {
    invariant identical(cluster.board, old cluster.board) and all_have_reached(cluster, step - 1)
    invariant every done in 0..district { step_or_minus_one(cluster, done) >= step }

    catch_up(edit cluster, district, step)
  }
}

fn step_on_from(edit cluster: Cluster, district: DistrictId, step: Step) {
  proved require step_or_minus_one(cluster, district) == step < cluster.board.steps
  proved require senders_can_supply(cluster, district, step)
  claim only_moves(old cluster, cluster, district, step + 1)

  for at in 0..cluster.sites[district].running().inlets.size {
    invariant only_moves(old cluster, cluster, district, step)
    invariant every done in 0..at { is_ready(cluster, district, done) }

    fetch(edit cluster, district, step, at)
  }

  proof links_are_in_order(cluster.board, district)
  prove node_of(cluster, district) is some(node) and every inlet in node.inlets {
    inlet.inbox.has_had(step) or is_needless(cluster.board, inlet.link, step)
  }

  happen(edit cluster, :advance(district))
}

spec fn is_ready(cluster: Cluster, district: Int, at: Int) -> Bool {
  node_of(cluster, district) is some(node)
    and links_in(cluster.board, district).get(at) is some(link)
    and (node.has_had(link, node.water.step) or is_needless(cluster.board, link, node.water.step))
}

// One round trip brings the flow that an inlet lacks, unless it's an order that's yet to be given.
fn fetch(edit cluster: Cluster, district: DistrictId, step: Step, at: Size) {
  proved require node_of(cluster, district) is some(node) and at < node.inlets.size
  proved require step_or_minus_one(cluster, district) == step
    and senders_can_supply(cluster, district, step)
  claim only_moves(old cluster, cluster, district, step)
  claim is_ready(cluster, district, at)
  claim every other: Int {
    if is_ready(old cluster, district, other) { is_ready(cluster, district, other) }
  }

  if cluster.sites[district].running().inlets[at].inbox.is_ready() { return }
  link = cluster.sites[district].running().inlets[at].link
  prove link_receiver(cluster.board, link) == district and step >= 1
  if cluster.sites[cluster.board.sender(link)].running().water.step < step { return }
  prove step_or_minus_one(cluster, link_sender(cluster.board, link)) >= step

  question = cluster.messages_sent
  happen(edit cluster, :report(district, at))
  prove only_moves(old cluster, cluster, district, step)
  prove cluster.in_flight.get(question) is some(:report(report))
    and report.link == link
    and report.missing == step

  answer = cluster.messages_sent
  happen(edit cluster, :deliver(question))
  prove only_moves(old cluster, cluster, district, step)
  prove cluster.in_flight.get(answer) is some(:flow(flow))
    and flow.link == link
    and flow.step == step

  happen(edit cluster, :deliver(answer))
  prove node_of(cluster, district) is some(node) and node.has_had(link, step)
}

// An event that isn't allowed would panic, and claims say nothing about a call that does.
inline fn happen(edit cluster: Cluster, event: Event) {
  proved require cluster.allows(event)

  cluster.apply(event)
}
