// Which links there are, and what each carries in an undisturbed run. Like lockstep.stet, which
// knows nothing of messages, this is only for claims.
import ./board { Board }
import ./lockstep { flow, gathered, is_stopped, level, obeys, pumps_in, pumps_out }
import ./lockstep { pumps_out_before, rate, receiver, sender }

// The pumps' links come first, and then a number for each pump's twin, which is a link only if that
// pump obeys. The code has its own arithmetic for this, in board.stet, which the claims check.
pub spec fn first_twin(board: Board) -> Int { board.pumps.size }

pub spec fn end_of_links(board: Board) -> Int { 2 * board.pumps.size }

pub spec fn is_twin(board: Board, link: Int) -> Bool { link >= first_twin(board) }

pub spec fn twin_of(board: Board, pump: Int) -> Int { first_twin(board) + pump }

// The pump whose orders a twin carries. For any other link, this is a number that no pump has.
pub spec fn pump_of(board: Board, twin: Int) -> Int { twin - first_twin(board) }

pub spec fn is_link(board: Board, link: Int) -> Bool {
  0 <= link < first_twin(board) or obeys(board, pump_of(board, link))
}

// A twin points the other way from its pump. A number that isn't a link's joins no districts.
pub spec fn link_sender(board: Board, link: Int) -> Int {
  pump = pump_of(board, link)
  if obeys(board, pump) { receiver(board, pump) } else { sender(board, link) }
}

pub spec fn link_receiver(board: Board, link: Int) -> Int {
  pump = pump_of(board, link)
  if obeys(board, pump) { sender(board, pump) } else { receiver(board, link) }
}

pub spec fn links_in(board: Board, district: Int) -> [Int] {
  range_list(0, end_of_links(board)).filter(link => link_receiver(board, link) == district)
}

pub spec fn links_out(board: Board, district: Int) -> [Int] {
  links_out_before(board, district, end_of_links(board))
}

pub spec fn links_out_before(board: Board, district: Int, end: Int) -> [Int] {
  range_list(0, end).filter(link => link_sender(board, link) == district)
}

// A pump's link carries its flow. Its twin carries 1 if the stop is in force in the next step.
pub spec fn carried(board: Board, link: Int, step: Int) -> Int {
  if not is_twin(board, link) { return flow(board, link, step) }
  if is_stopped(board, link_sender(board, link), step + 1) { 1 } else { 0 }
}

// The water above a district's target in a step, less all that its sea pump can lift.
pub spec fn surplus(board: Board, district: Int, step: Int) -> Int {
  here = board.districts.get(district) else return 0
  gathered(board, district, step) - here.target - here.sea_pump
}

// This is a twin, and nobody needs its order of `step`. The pump's district is then at or below its
// target, and the pump would lift nothing in the next step even if it were let run.
pub spec fn is_needless(board: Board, link: Int, step: Int) -> Bool {
  id = pump_of(board, link)
  pump = board.pumps.get(id) else return false
  here = board.districts.get(pump.from) else return false
  ahead = pumps_out_before(board, pump.from, id).sum(other => rate(board, other, step + 1))
  level(board, pump.from, step) <= here.target
    and (pump.rate == 0 or surplus(board, pump.from, step + 1) <= ahead)
}

// The links that are served before one of a district's are those listed before it.
pub proof fn earlier_outlets(board: Board, district: Int, end: Int, at: Int) {
  spec listed = links_out_before(board, district, end)

  require 0 <= at < listed.size

  claim link_sender(board, listed[at]) == district
  claim links_out_before(board, district, listed[at]) == listed[..at]

  if at < links_out_before(board, district, end - 1).size {
    earlier_outlets(board, district, end - 1, at)
  }
}

pub proof fn is_listed_at_both_ends(board: Board, link: Int) {
  require is_link(board, link)
  claim links_out(board, link_sender(board, link)).has(link)
  claim links_in(board, link_receiver(board, link)).has(link)

  prove range_list(0, end_of_links(board))[link] == link
}

pub proof fn links_are_in_order(board: Board, district: Int) {
  claim is_rising(links_in(board, district)) and is_rising(links_out(board, district))
}

spec fn is_rising(links: [Int]) -> Bool {
  every a in 0..links.size, b in 0..links.size { (a < b) == (links[a] < links[b]) }
}

pub proof fn pumps_come_first(board: Board, district: Int, end: Int) {
  require end <= first_twin(board)
  claim links_out_before(board, district, end) == pumps_out_before(board, district, end)

  if end > 0 { pumps_come_first(board, district, end - 1) }
}

// The pumps that get water before one of a district's are those listed before it.
pub proof fn rates_ahead(board: Board, district: Int, step: Int, at: Int) {
  spec links = links_out(board, district)

  require 0 <= at < links.size

  claim if not is_twin(board, links[at]) {
    pumps_out_before(board, district, links[at]).sum(pump => rate(board, pump, step))
      == links[..at].sum(link => rate(board, link, step))
  }

  earlier_outlets(board, district, end_of_links(board), at)
  if not is_twin(board, links[at]) { pumps_come_first(board, district, links[at]) }
}

// An amount that's 0 for every twin can be added up over a district's links or over its pumps.
pub proof fn twins_add_nothing(board: Board, district: Int, amount: fn(Int) -> Int) {
  require every link in first_twin(board)..end_of_links(board) { amount(link) == 0 }
  claim links_out(board, district).sum(amount) == pumps_out(board, district).sum(amount)
  claim links_in(board, district).sum(amount) == pumps_in(board, district).sum(amount)

  first_twins_add_nothing(board, district, end_of_links(board), amount)
}

proof fn first_twins_add_nothing(board: Board, district: Int, end: Int, amount: fn(Int) -> Int) {
  require every link in first_twin(board)..end { amount(link) == 0 }

  spec links = range_list(0, end)
  spec pumps = range_list(0, min(end, first_twin(board)))
  claim links.filter(link => link_sender(board, link) == district).sum(amount)
    == pumps.filter(pump => sender(board, pump) == district).sum(amount)
  claim links.filter(link => link_receiver(board, link) == district).sum(amount)
    == pumps.filter(pump => receiver(board, pump) == district).sum(amount)

  if end > 0 { first_twins_add_nothing(board, district, end - 1, amount) }
}
