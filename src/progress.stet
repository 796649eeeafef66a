// What each event has to get done. A cluster that did nothing would keep the rules in safety.stet,
// but not these.
import ./board { Step }
import ./cluster { Cluster, Event, Site, node_of }
import ./links { link_receiver, link_sender }
import ./node { Message, Node, Report }
import ./safety { saved_by_receiver }

// The messages that an event sent, counting from 0.
pub spec fn new_message(before: Cluster, after: Cluster, at: Int) -> Message? {
  id = before.messages_sent + at
  if 0 <= id < after.messages_sent { after.in_flight.get(id) } else { none }
}

pub spec fn keeps_flows(before: Node, after: Node) -> Bool {
  every link: Int, step: Step {
    if before.has_had(link, step) { after.has_had(link, step) }
  }
}

pub spec fn holds_the_same(before: Node, after: Node) -> Bool {
  after.inlets.size == before.inlets.size and every at, inlet in after.inlets {
    inlet.link == before.inlets[at].link and identical(inlet.inbox, before.inlets[at].inbox)
  }
}

// A message changes no inlet but the one that it's a flow for.
pub spec fn leaves_other_inlets_alone(before: Cluster, message: Message, after: Cluster) -> Bool {
  every district, site in before.sites {
    if site.node is some(was) and node_of(after, district) is some(node) {
      node.inlets.size == was.inlets.size and every at, inlet in node.inlets {
        identical(inlet, was.inlets[at])
          or (message is :flow(flow)
            and link_receiver(after.board, flow.link) == district
            and flow.link == inlet.link == was.inlets[at].link)
      }
    }
  }
}

// No message or flow is lost, and no district starts, stops or moves, apart from one step by
// `mover`.
pub spec fn loses_nothing(before: Cluster, after: Cluster, mover: Int?) -> Bool {
  identical(after.board, before.board)
    and (every id, message in before.in_flight { after.in_flight.get(id) == message })
    and every district, site in before.sites {
      match site.node {
        none => after.sites[district].node is none
        some(was) => after.sites[district].node is some(node)
          and keeps_flows(was, node)
          and node.water.step == was.water.step + if mover == district { 1 } else { 0 }
      }
    }
}

// A district that takes a step sends each of that step's flows.
pub spec fn flows_are_sent(before: Cluster, district: Int, after: Cluster) -> Bool {
  node_of(after, district) is some(node) and every at, outlet in node.outlets {
    new_message(before, after, at) is some(:flow(flow))
      and flow.link == outlet.link
      and flow.step == node.water.step
  }
}

// A district that reports on a link asks for the first flow that it lacks.
pub spec fn report_is_sent(before: Cluster, district: Int, at: Int, after: Cluster) -> Bool {
  node_of(before, district) is some(node)
    and node.inlets.get(at) is some(inlet)
    and after.messages_sent == before.messages_sent + 1
    and new_message(before, after, 0) is some(:report(report))
    and report == Report { link: inlet.link, missing: inlet.inbox.missing, saved: node.saved }
}

// `reporter` is the district and the inlet that have just reported, if any have.
pub spec fn remembers_reports(before: Cluster, after: Cluster, reporter: (Int, Int)?) -> Bool {
  every district, site in before.sites {
    if site.node is some(was) and node_of(after, district) is some(node) {
      node.inlets.size == was.inlets.size and every at, inlet in was.inlets {
        node.inlets[at].reported
          == if reporter == (district, at) { inlet.inbox.missing } else { inlet.reported }
      }
    }
  }
}

// A running district keeps a flow that reaches it, and answers a report.
pub spec fn is_acted_on(before: Cluster, message: Message, after: Cluster) -> Bool {
  match message {
    :flow(flow) => if node_of(after, link_receiver(after.board, flow.link)) is some(node) {
      node.has_had(flow.link, flow.step)
    }
    :report(report) => is_answered(before, report, after)
  }
}

// The missing flow is sent if its sender has got that far, and its receiver could still need it.
spec fn is_answered(before: Cluster, report: Report, after: Cluster) -> Bool {
  node = node_of(before, link_sender(before.board, report.link)) else return true
  saved = saved_by_receiver(before.board, before.sites, report.link)
  if max(saved, 1) <= report.missing <= node.water.step {
    new_message(before, after, 0) is some(:flow(flow))
      and flow.link == report.link
      and flow.step == report.missing
  }
}
