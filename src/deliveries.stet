// The second part of a tick: messages arrive, and may give their receivers a turn.
part of simulation

fn Simulation.deliver_messages(edit self) {
  proved require @is_planned()
  claim @is_planned() and keeps_setup_and_past(old self, self)
  claim every id: Int { stays_put(old self, self, id) }

  while @network.next_event(@now) is some(event) { @deliver(event) }
}

fn Simulation.deliver(edit self, event: Event) {
  proved require event is :deliver(_) | :discard(_)
  proved require @is_planned()
  claim @is_planned() and keeps_setup_and_past(old self, self)
  claim every id: Int { stays_put(old self, self, id) }

  @apply(event)
  if event is :deliver(id) and @cluster.in_flight[id] is :flow(flow) {
    prove (old @cluster).in_flight.get(id) == :flow(flow)
    prove leaves_other_inlets_alone(old @cluster, :flow(flow), @cluster)
    prove every district: Int { @knows_its_inlets_but(district, flow.link) } by {
      flow_changes_one_inlet(old self, flow, self, district)
    }

    @wake_receiver(flow.link)
  }
}

// A flow gives its receiver a turn if it was awaited, or earns an extra report. A turn for each
// flow would have a boezem go through all its inlets for every one of them.
fn Simulation.wake_receiver(edit self, link: LinkId) {
  proved require is_link(@cluster.board, link)
  proved require every id: Int { @has_turn_in_time(id) }
  proved require every id: Int { @knows_its_inlets_but(id, link) }
  claim keeps_setup_and_past(old self, self) and every id: Int { stays_put(old self, self, id) }
  claim every id: Int { @has_turn_in_time(id) }
  claim every id: Int { @knows_its_inlets(id) }

  district = @cluster.board.receiver(link)
  node = @cluster.sites[district].node else return
  proof links_are_in_order(@cluster.board, district)
  proof is_listed_at_both_ends(@cluster.board, link)
  at = node.find_inlet(link)
  prove @knows_its_inlets_but(district, link) and @has_turn_in_time(district)
  prove node.inlets[at].link == link and node.inlets[at].inbox.next == node.water.step
  edit plan = @plans[district]
  if plan.awaited == link and node.inlets[at].inbox.is_ready() {
    plan.awaited = none
    @turns.set(district, @now)
  }

  if node.inlets[at].needs_extra_report() {
    plan.extra_reports.push(at)
    @turns.set(district, @now)
  }

  prove awaits_what_it_needs(@cluster.board, node, plan.awaited)
  prove plan.report_tick <= @now or lists_extra_reports(node, plan.extra_reports)
  prove every id: Int {
    (old self).knows_its_inlets_but(id, link) and @knows_its_inlets(id)
  }
}

// As `knows_its_inlets`, but its plan may not yet allow for a flow that has just come on this link.
spec fn Simulation.knows_its_inlets_but(self, district: Int, link: Int) -> Bool {
  node = node_of(@cluster, district) else return true
  if district != link_receiver(@cluster.board, link) { return @knows_its_inlets(district) }

  plan = @plan_of(district)
  (if plan.awaited == link {
    not is_needless(@cluster.board, link, node.water.step)
  } else {
    awaits_what_it_needs(@cluster.board, node, plan.awaited)
  })
    and (plan.report_tick <= @now or every at, inlet in node.inlets {
      if inlet.link != link and has_whole_answer(inlet) { plan.extra_reports.has(at) }
    })
}

proof fn flow_changes_one_inlet(before: Simulation, flow: Flow, after: Simulation, district: Int) {
  require leaves_other_inlets_alone(before.cluster, :flow(flow), after.cluster)
  require keeps_setup_and_past(before, after) and identical(after.plans, before.plans)
  require stays_put(before, after, district) and before.knows_its_inlets(district)
  claim after.knows_its_inlets_but(district, flow.link)
}
