// Says when a run is over.
part of simulation

// Each district has saved its last step, and its logs hold only that step's flows, which nobody
// will take in.
spec fn is_settled(cluster: Cluster) -> Bool {
  every site in cluster.sites {
    site.node is some(node)
      and node.saved == cluster.board.steps
      and every outlet in node.outlets { outlet.log.first >= cluster.board.steps }
  }
}

type LooseEnd =
  | checkpoint(DistrictId)  // It's down, or has yet to save its last step.
  | log(DistrictId, Size)   // This outlet's log holds more than the last step's flow.

// This is asked after every tick, so it searches the board only once the last loose end is gone.
fn Simulation.is_over(edit self) -> Bool {
  claim identical(self, Simulation { ..old self, loose_end: @loose_end })
  claim if result { is_settled(@cluster) }

  // By then every wait has ended, so the journal has them all.
  claim if result and @is_planned() {
    every district, tally in @journal.tallies { tally.ticks_waited == @ticks_waited(district) }
  }

  if not @crashes_to_come.is_empty() { return false }
  if @loose_end is some(end) and end.remains(@cluster) { return false }

  @loose_end = find_loose_end(@cluster)
  @loose_end is none
}

fn LooseEnd.remains(self, cluster: Cluster) -> Bool {
  match self {
    :checkpoint(district) => cluster.sites[district].node?.saved != cluster.board.steps
    :log(district, at) =>
      cluster.sites[district].running().outlets[at].log.first < cluster.board.steps
  }
}

fn find_loose_end(cluster: Cluster) -> LooseEnd? {
  claim (result is none) == is_settled(cluster)

  for district, site in cluster.sites {
    if LooseEnd.checkpoint(district).remains(cluster) { return :checkpoint(district) }
    for at in 0..site.running().outlets.size {
      if LooseEnd.log(district, at).remains(cluster) { return :log(district, at) }
    }
  }

  none
}
