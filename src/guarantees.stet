// What the cluster's claims mean for the water board, at every moment of every run.
import ./cluster { Cluster, Site, water_of }
import ./conservation { holds_at_any_steps, sent, listed_step, taken }
import ./links { carried, is_link, is_listed_at_both_ends, link_receiver, link_sender }
import ./lockstep { level, total_outflow, total_rain }

// Stored plus traveling water is the starting amount plus rain minus outflow. While a sender is
// replaying, its canal's share can be negative: that's water which the receiver has already taken
// in, and which the sender has yet to pump again.
pub proof fn water_is_conserved(cluster: Cluster) {
  spec board = cluster.board
  spec steps = cluster.sites.map(site => Int(water_of(site).step))
  spec pumps = range_list(0, board.pumps.size)
  spec traveling = pumps.sum(pump => sent(board, steps, pump) - taken(board, steps, pump))
  claim cluster.sites.sum(site => water_of(site).level) + traveling
    == board.districts.sum(district => district.start)
      + cluster.sites.sum(site => water_of(site).rain)
      - cluster.sites.sum(site => water_of(site).outflow)

  spec districts = range_list(0, board.districts.size)
  holds_at_any_steps(board, steps)
  prove every id, site in cluster.sites {
    step = listed_step(steps, id)
    water_of(site).level == level(board, id, step)
      and water_of(site).rain == total_rain(board, id, step)
      and water_of(site).outflow == total_outflow(board, id, step)
  }

  prove board.districts.sum(district => district.start) == districts.sum(id => level(board, id, 0))
  prove cluster.sites.sum(site => water_of(site).level)
    == districts.sum(id => level(board, id, listed_step(steps, id)))
  prove cluster.sites.sum(site => water_of(site).rain)
    == districts.sum(id => total_rain(board, id, listed_step(steps, id)))
  prove cluster.sites.sum(site => water_of(site).outflow)
    == districts.sum(id => total_outflow(board, id, listed_step(steps, id)))
}

// A district that crashed now would not be stranded. Each flow or order that it would need after
// its checkpoint is in its sender's log, unless the sender has yet to reach that step.
pub proof fn replay_finds_its_records(cluster: Cluster, link: Int, step: Int) {
  require is_link(cluster.board, link)

  spec from = link_sender(cluster.board, link)
  spec to = link_receiver(cluster.board, link)

  require step >= 1 and step >= cluster.sites[to].durable.water.step

  claim if cluster.sites[from].node is some(node) and step <= node.water.step {
    any outlet in node.outlets {
      outlet.link == link
        and outlet.log.get(step) is some(units)
        and units == carried(cluster.board, link, step)
    }
  }

  is_listed_at_both_ends(cluster.board, link)
}
