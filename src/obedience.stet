// What the cluster's claims mean for the pump stops, at every moment of every run.
import ./board { Board, DistrictId }
import ./cluster { Cluster, Site, logs_of, node_of }
import ./links { carried, is_needless, pump_of }
import ./lockstep { flow, gathered, is_stopped, level, obeys, pumps_out_before, rate, receiver }
import ./lockstep { sender, spilled }
import ./safety { site_agrees }

// Wherever this flow is logged, traveling or waiting to be taken in, it's 0.
spec fn lifts_nothing(cluster: Cluster, pump: Int, step: Int) -> Bool {
  (every _, message in cluster.in_flight {
    if message is :flow(flow) and flow.link == pump and flow.step == step { flow.units == 0 }
  })
    and every site in cluster.sites {
      logs_nothing(site, pump, step) and holds_nothing(site, pump, step)
    }
}

spec fn logs_nothing(site: Site, pump: Int, step: Int) -> Bool {
  every outlet in logs_of(site) {
    every at, units in outlet.log.records.items() {
      if outlet.link == pump and outlet.log.first + at == step { units == 0 }
    }
  }
}

spec fn holds_nothing(site: Site, pump: Int, step: Int) -> Bool {
  node = site.node else return true
  every inlet in node.inlets {
    every sent_in, units in inlet.inbox.flows {
      if inlet.link == pump and sent_in == step { units == 0 }
    }
  }
}

// An obeying pump lifts nothing in a step in which its receiver's stop is in force.
pub proof fn stops_are_obeyed(cluster: Cluster, pump: Int, step: Int) {
  require 0 <= pump < cluster.board.pumps.size and not cluster.board.pumps[pump].exempt
  require is_stopped(cluster.board, cluster.board.pumps[pump].to, step)
  claim lifts_nothing(cluster, pump, step)

  prove carried(cluster.board, pump, step) == 0
  prove every district, site in cluster.sites {
    logs_nothing(site, pump, step) and holds_nothing(site, pump, step)
  } by {
    site_has_nothing(cluster.board, district, site, pump, step)
  }
}

proof fn site_has_nothing(board: Board, district: Int, site: Site, pump: Int, step: Int) {
  require site_agrees(board, district, site) and carried(board, pump, step) == 0
  claim logs_nothing(site, pump, step)
  claim holds_nothing(site, pump, step)
}

// Once a machine's own level has reached stop_at, only exempt pumps fill it in the next step.
pub proof fn only_exempt_pumps_fill_a_full_district(cluster: Cluster, pump: Int) {
  require 0 <= pump < cluster.board.pumps.size and not cluster.board.pumps[pump].exempt

  spec to = cluster.board.pumps[pump].to
  claim if node_of(cluster, to) is some(node)
      and cluster.board.districts[to].pump_stop is some(stop)
      and node.water.level >= stop.stop_at {
    lifts_nothing(cluster, pump, node.water.step + 1)
  }

  if node_of(cluster, to) is some(node) and is_stopped(cluster.board, to, node.water.step + 1) {
    stops_are_obeyed(cluster, pump, node.water.step + 1)
  }
}

// No district floods for want of a pump that could have run. In a step in which it spills, each of
// its pumps lifts its whole rate, unless it obeys a receiver that's still above resume_at.
pub proof fn no_needless_spill(board: Board, id: Int, step: Int) {
  require 0 <= id < board.pumps.size and step >= 1

  spec pump = board.pumps[id]
  spec stop = board.districts[pump.to].pump_stop

  // A scenario that breaks either of these is refused.
  require board.districts[pump.from].target <= board.districts[pump.from].limit
  require if stop is some(levels) { levels.resume_at < levels.stop_at }

  claim if spilled(board, pump.from, step) > 0 and flow(board, id, step) < pump.rate {
    not pump.exempt and stop is some(levels) and level(board, pump.to, step - 1) > levels.resume_at
  }

  pumps_lift_all_they_can(board, pump.from, step, board.pumps.size)
}

// If any of a district's pumps lifts less than it may, they've taken the whole surplus.
proof fn pumps_lift_all_they_can(board: Board, district: Int, step: Int, end: Int) {
  require 0 <= district < board.districts.size

  spec here = board.districts[district]
  spec surplus = max(gathered(board, district, step) - here.target - here.sea_pump, 0)
  spec pumps = pumps_out_before(board, district, end)
  spec capacity = pumps.sum(pump => rate(board, pump, step))
  claim pumps.sum(pump => flow(board, pump, step)) == min(surplus, capacity)
  claim every pump in 0..end {
    if sender(board, pump) == district and flow(board, pump, step) < rate(board, pump, step) {
      surplus <= capacity
    }
  }

  if end > 0 { pumps_lift_all_they_can(board, district, step, end - 1) }
}

// A district has an inlet, and so can wait, only for a pump that fills it or for the orders to a
// pump of its own that obeys.
pub proof fn only_obeying_pumps_have_orders(cluster: Cluster, district: Int) {
  spec board = cluster.board
  claim if node_of(cluster, district) is some(node) {
    every inlet in node.inlets {
      pump = pump_of(board, inlet.link)
      receiver(board, inlet.link) == district
        or (obeys(board, pump) and sender(board, pump) == district)
    }
  }
}

// No district goes on without a flow. It goes on without an order only if it's at or below its
// target, and that pump lifts nothing in the same step of an undisturbed run.
pub proof fn going_on_holds_no_water_back(cluster: Cluster, district: DistrictId) {
  require district < cluster.sites.size and cluster.allows(:advance(district))

  spec board = cluster.board
  claim node_of(cluster, district) is some(node) and every inlet in node.inlets {
    pump = pump_of(board, inlet.link)
    inlet.inbox.has_had(node.water.step)
      or (obeys(board, pump)
        and node.water.level <= board.districts[district].target
        and flow(board, pump, node.water.step + 1) == 0)
  }
}

// If a district is at or below its target, and its sea pump can keep it there, it needs only flows.
pub proof fn a_dry_district_needs_no_orders(cluster: Cluster, district: DistrictId) {
  require node_of(cluster, district) is not none

  spec board = cluster.board
  spec here = board.districts[district]
  spec node = cluster.sites[district].running()
  spec step = node.water.step

  require step < board.steps and node.water.level <= here.target
  require gathered(board, district, step + 1) <= here.target + here.sea_pump
  require every inlet in node.inlets { board.is_twin(inlet.link) or inlet.inbox.has_had(step) }

  claim cluster.allows(:advance(district))

  prove every inlet in node.inlets {
    inlet.inbox.has_had(step) or is_needless(board, inlet.link, step)
  } by {
    spec earlier = pumps_out_before(board, district, pump_of(board, inlet.link))
    prove earlier.sum(pump => rate(board, pump, step + 1)) >= 0
  }
}
