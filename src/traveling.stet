// Proves that the traveling water is the water that the real logs hold for their receivers.
import ./agreement { outlet_agrees }
import ./board { Board }
import ./causality { was_produced }
import ./cluster { Cluster, Site, logs_of, water_of }
import ./conservation { sent, listed_step, sum_by_sender, taken }
import ./guarantees { water_is_conserved }
import ./links { end_of_links, first_twin, is_twin, link_sender, links_out, twins_add_nothing }
import ./lockstep { flow, pumps_out, receiver, sender, total_flow }
import ./node { Outlet }

pub spec fn steps_or_checkpoints(cluster: Cluster) -> [Int] {
  cluster.sites.map(site => Int(water_of(site).step))
}

// Adds up the records that a receiver at `step` has yet to take in.
pub spec fn held_from(outlet: Outlet, step: Int) -> Int {
  records = outlet.log.records.items()
  records[min(max(step - outlet.log.first, 0), records.size)..].sum()
}

// A twin's log holds orders, and no water.
spec fn held_in(cluster: Cluster, outlet: Outlet) -> Int {
  if is_twin(cluster.board, outlet.link) { return 0 }
  held_from(
    outlet,
    listed_step(steps_or_checkpoints(cluster), receiver(cluster.board, outlet.link)),
  )
}

pub spec fn held_at(cluster: Cluster, site: Site) -> Int {
  logs_of(site).sum(outlet => held_in(cluster, outlet))
}

// The flows that a pump's receiver has taken in, and that a crash has put back in its sender. Until
// they're replayed, that water is counted at both ends.
pub spec fn undone(board: Board, steps: [Int], pump: Int) -> Int {
  from = listed_step(steps, sender(board, pump))
  to = listed_step(steps, receiver(board, pump))
  if to <= from + 1 {
    0
  } else {
    total_flow(board, pump, to - 1) - total_flow(board, pump, from)
  }
}

// The balance holds after every event, with the traveling water read from the logs.
pub proof fn logs_hold_the_traveling_water(cluster: Cluster) {
  spec board = cluster.board
  spec steps = steps_or_checkpoints(cluster)
  spec pumps = range_list(0, board.pumps.size)
  claim cluster.sites.sum(site => water_of(site).level)
      + cluster.sites.sum(site => held_at(cluster, site))
      - pumps.sum(pump => undone(board, steps, pump))
    == board.districts.sum(district => district.start)
      + cluster.sites.sum(site => water_of(site).rain)
      - cluster.sites.sum(site => water_of(site).outflow)

  water_is_conserved(cluster)
  prove every id, site in cluster.sites {
    held_at(cluster, site) == pumps_out(board, id).sum(pump => in_canal(board, steps, pump))
  } by {
    site_holds_its_canals(cluster, id)
  }

  prove cluster.sites.sum(site => held_at(cluster, site))
    == range_list(0, board.districts.size)
      .sum(id => pumps_out(board, id).sum(pump => in_canal(board, steps, pump)))
  sum_by_sender(board, pump => in_canal(board, steps, pump))
}

// Only a sender that a crash has set back has undone flows, and only until it catches up.
pub proof fn only_a_crash_undoes_flows(cluster: Cluster, pump: Int) {
  require 0 <= pump < cluster.board.pumps.size

  spec from = cluster.board.pumps[pump].from

  require water_of(cluster.sites[from]).step == cluster.furthest[from]

  claim undone(cluster.board, steps_or_checkpoints(cluster), pump) == 0

  spec to = cluster.board.pumps[pump].to
  prove was_produced(cluster.board, cluster.furthest, pump, cluster.furthest[to] - 1)
}

// What an undisturbed run has in a canal, if its two ends are at these steps.
spec fn in_canal(board: Board, steps: [Int], pump: Int) -> Int {
  sent(board, steps, pump) - taken(board, steps, pump) + undone(board, steps, pump)
}

proof fn site_holds_its_canals(cluster: Cluster, district: Int) {
  require 0 <= district < cluster.sites.size

  spec board = cluster.board
  spec steps = steps_or_checkpoints(cluster)
  claim held_at(cluster, cluster.sites[district])
    == pumps_out(board, district).sum(pump => in_canal(board, steps, pump))

  spec links = links_out(board, district)
  prove every link in first_twin(board)..end_of_links(board) { in_canal(board, steps, link) == 0 }
  twins_add_nothing(board, district, link => in_canal(board, steps, link))
  prove logs_of(cluster.sites[district]).size == links.size
  prove every at, outlet in logs_of(cluster.sites[district]) {
    held_in(cluster, outlet) == in_canal(board, steps, links[at])
  } by {
    prove outlet.link == links[at] and link_sender(board, outlet.link) == district
    if not is_twin(board, outlet.link) {
      spec to = listed_step(steps, receiver(board, outlet.link))
      prove outlet.log.first <= max(to, 1)
      log_holds_its_canal(board, outlet, listed_step(steps, district), to)
    }
  }

  prove held_at(cluster, cluster.sites[district]) == links.sum(link => in_canal(board, steps, link))
}

proof fn log_holds_its_canal(board: Board, outlet: Outlet, from: Int, to: Int) {
  require not is_twin(board, outlet.link)
  require outlet_agrees(board, outlet, from) and outlet.log.first <= max(to, 1)
  decreases max(from + 1 - to, 0)
  claim held_from(outlet, to)
    == if to > from {
      0
    } else {
      total_flow(board, outlet.link, from) - total_flow(board, outlet.link, to - 1)
    }

  if to <= from { log_holds_its_canal(board, outlet, from, to + 1) }
}
