// What holds of a cluster after every event.
import ./agreement { checkpoint_agrees, message_agrees, node_agrees, save_agrees }
import ./board { Board }
import ./cluster { Site }
import ./links { link_receiver }
import ./node { Message, Outlet }

// The node and both of its checkpoints agree with the undisturbed run, and the checkpoints are in
// order. The node never believes that more is durable than really is.
pub spec fn site_agrees(board: Board, district: Int, site: Site) -> Bool {
  saved = site.durable.water.step
  if not checkpoint_agrees(board, district, site.durable) { return false }
  node = site.node else return site.writing is none and saved <= board.steps
  node.district == district
    and node_agrees(board, node)
    and node.saved == saved <= node.water.step <= board.steps
    and if site.writing is some(writing) {
      save_agrees(board, district, site.durable, writing)
        and saved <= writing.water.step <= node.water.step
    }
}

// The step of the durable checkpoint of a link's receiver.
pub spec fn saved_by_receiver(board: Board, sites: [Site], link: Int) -> Int {
  if sites.get(link_receiver(board, link)) is some(site) { site.durable.water.step } else { 0 }
}

// Every record that these logs have dropped is covered by its receiver's durable checkpoint.
pub spec fn drops_are_covered(board: Board, sites: [Site], outlets: [Outlet]) -> Bool {
  every outlet in outlets {
    is_covered_before(board, sites, outlet.link, outlet.log.first)
  }
}

spec fn is_covered_before(board: Board, sites: [Site], link: Int, step: Int) -> Bool {
  step <= max(saved_by_receiver(board, sites, link), 1)
}

// That goes for the logs in a site's checkpoints too, as it may restart from them.
pub spec fn site_keeps_records(board: Board, sites: [Site], site: Site) -> Bool {
  drops_are_covered(board, sites, site.durable.outlets)
    and (if site.writing is some(writing) {
      every at, outlet in site.durable.outlets {
        writing.logs.get(at) is some(log)
          and is_covered_before(board, sites, outlet.link, log.first)
      }
    })
    and (if site.node is some(node) { drops_are_covered(board, sites, node.outlets) })
}

pub spec fn is_truthful(board: Board, sites: [Site], message: Message) -> Bool {
  message_agrees(board, message)
    and if message is :report(report) {
      report.saved <= saved_by_receiver(board, sites, report.link)
    }
}

// Changing one site can't harm the others, or a message in flight, unless its durable checkpoint
// goes backward.
pub proof fn update_is_safe(board: Board, before: [Site], district: Int, after: [Site]) {
  require 0 <= district < before.size == after.size
  require identical(after, before.with_item_at(district, after[district]))
  require every at, site in before { site_agrees(board, at, site) }
  require every site in before { site_keeps_records(board, before, site) }
  require site_agrees(board, district, after[district])
  require site_keeps_records(board, before, after[district])
  require after[district].durable.water.step >= before[district].durable.water.step
  claim every at, site in after { site_agrees(board, at, site) }
  claim every site in after { site_keeps_records(board, after, site) }
  claim every message: Message {
    if is_truthful(board, before, message) { is_truthful(board, after, message) }
  }

  prove every link: Int {
    saved_by_receiver(board, before, link) <= saved_by_receiver(board, after, link)
  }
}
