// No flow is anywhere before its sender has produced it, by pumping the water or giving the order.
// `furthest` has the latest step that each district has ever taken, which a crash doesn't undo.
import ./board { Board, Step }
import ./cluster { Site, water_of }
import ./conservation { listed_step }
import ./links { is_link, is_needless, link_receiver, link_sender }
import ./node { Message }

pub spec fn was_produced(board: Board, furthest: [Int], link: Int, step: Int) -> Bool {
  step <= listed_step(furthest, link_sender(board, link))
}

pub spec fn message_was_produced(board: Board, furthest: [Int], message: Message) -> Bool {
  if message is :flow(flow) { was_produced(board, furthest, flow.link, flow.step) }
}

pub spec fn site_is_within(board: Board, furthest: [Int], district: Int, site: Site) -> Bool {
  water_of(site).step <= listed_step(furthest, district) <= board.steps
    and if site.node is some(node) {
      every link: Int, step: Step {
        if node.has_had(link, step) {
          was_produced(board, furthest, link, step)
            or (step < node.water.step and is_needless(board, link, step))
        }
      }
    }
}

// A step needs the flows of the step before, so no district gets two steps past a sender, unless
// all that it goes without are needless orders.
pub spec fn needed_flows_were_produced(board: Board, furthest: [Int]) -> Bool {
  every link: Int, step: Int {
    if is_link(board, link) and step < listed_step(furthest, link_receiver(board, link)) {
      was_produced(board, furthest, link, step) or is_needless(board, link, step)
    }
  }
}
