// When a district sends its regular and extra reports.
part of simulation

fn Simulation.report_if_due(edit self, district: DistrictId) {
  proved require @is_planned() and @turns.tick_of(district) <= @now
  claim @is_planned() and keeps_setup_and_past(old self, self) and identical(@turns, old @turns)
  claim every id: Int { stays_put(old self, self, id) }
  claim @plan_of(district).extra_reports.is_empty()

  // Between regular reports, it sends one only for a link on which it has got 16 flows further.
  spec inlets = (old @cluster).sites[district].running().inlets
  claim @cluster.messages_sent - old @cluster.messages_sent
    == inlets.count(inlet => old @plans[district].report_tick <= @now or has_whole_answer(inlet))

  if @plans[district].report_tick <= @now {
    @send_regular_reports(district)
  } else if not @plans[district].extra_reports.is_empty() {
    @send_extra_reports(district)
  }

  prove @has_asked(district)
  edit plan = @plans[district]
  plan.extra_reports.clear()
  if plan.report_tick <= @now {
    has_inlets = not @cluster.sites[district].running().inlets.is_empty()
    plan.report_tick = if has_inlets { @now + @timing.ticks_per_report } else { not_scheduled }
  }
}

fn Simulation.send_regular_reports(edit self, district: DistrictId) {
  proved require @is_planned() and @is_up(district)
  claim has_only_reported(old self, self) and @has_asked(district)
  claim @cluster.messages_sent - old @cluster.messages_sent == (old self).inlets_of(district).size

  for at in 0..@cluster.sites[district].running().inlets.size {
    invariant every done in 0..at { not has_whole_answer(@inlets_of(district)[done]) }

    @report(district, at)
  }
}

fn Simulation.send_extra_reports(edit self, district: DistrictId) {
  proved require @is_planned() and @is_up(district) and @plan_of(district).report_tick > @now
  claim has_only_reported(old self, self) and @has_asked(district)
  claim @cluster.messages_sent - old @cluster.messages_sent == (old self).reports_earned(district)

  listed = @plans[district].extra_reports.sorted()
  for next, at in listed {
    invariant has_only_reported(old self, self)
    invariant every place, inlet in @inlets_of(district) {
      if has_whole_answer(inlet) { listed[next..].has(place) }
    }

    invariant @cluster.messages_sent - old @cluster.messages_sent
      == (old self).reports_earned(district) - @reports_earned(district)

    // An inlet may be listed more than once.
    if @cluster.sites[district].running().inlets[at].needs_extra_report() { @report(district, at) }
  }
}

fn Simulation.report(edit self, district: DistrictId, at: Size) {
  proved require @is_planned()
  claim has_only_reported(old self, self)
  claim @cluster.messages_sent == old @cluster.messages_sent + 1

  spec were = (old self).inlets_of(district)
  claim were.get(at) is some(was)
    and identical(
      @inlets_of(district),
      were.with_item_at(at, Inlet { ..was, reported: was.inbox.missing }),
    )

  @apply(:report(district, at))
}

fn find_extra_reports(node: Node) -> List<Size> {
  claim lists_extra_reports(node, result)

  var earned = List<Size>()
  for at, inlet in node.inlets {
    if inlet.needs_extra_report() { earned.push(at) }
  }

  earned
}

spec fn has_only_reported(before: Simulation, after: Simulation) -> Bool {
  after.is_planned()
    and keeps_setup_and_past(before, after)
    and identical(after.plans, before.plans)
    and identical(after.turns, before.turns)
    and every id: Int { stays_put(before, after, id) }
}

spec fn Simulation.reports_earned(self, district: Int) -> Int {
  @inlets_of(district).count(inlet => has_whole_answer(inlet))
}

spec fn Simulation.inlets_of(self, district: Int) -> [Inlet] {
  if node_of(@cluster, district) is some(node) { node.inlets } else { [] }
}
