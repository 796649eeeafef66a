// What orders add to the rules in node.stet: giving them, obeying them, and going on without them.
// Logging, sending and resending them needs nothing here, since each is a flow on its pump's twin.
part of node

// What a twin carries in place of water.
pub fn order(is_stop: Bool) -> Units {
  if is_stop { 1 } else { 0 }
}

// A twin lifts nothing, and its place among the flows goes to the order.
fn with_orders(
  board: Board,
  outlets: [Outlet],
  take flows: List<Units>,
  is_stop: Bool,
) -> List<Units> {
  proved require flows.size == outlets.size
  claim result.size == outlets.size
  claim every at, outlet in outlets {
    result[at] == if board.is_twin(outlet.link) { order(is_stop) } else { (old flows)[at] }
  }

  for at, outlet in outlets {
    if board.is_twin(outlet.link) { flows[at] = order(is_stop) }
  }

  flows
}

// The most that an outlet may lift in the next step. That's nothing if its order is missing.
fn Node.next_rate(self, board: Board, link: LinkId) -> Units {
  proved require node_agrees(board, self) and link_sender(board, link) == @district
  claim never panics
  claim result
    == if @lacks_order(board, link) { 0 } else { lockstep.rate(board, link, @water.step + 1) }

  if board.is_twin(link) { return 0 }
  if not board.obeys(link) { return board.pumps[link].rate }

  orders = @orders_for(board, link)
  if orders.is_ready() and orders.peek() == order(is_stop: false) {
    board.pumps[link].rate
  } else {
    0
  }
}

fn Node.lacks_order(self, board: Board, link: LinkId) -> Bool {
  proved require node_agrees(board, self) and link_sender(board, link) == @district
  claim never panics
  claim result == any inlet in @inlets {
    inlet.link == twin_of(board, link) and not inlet.inbox.flows.has(@water.step)
  }

  not board.is_twin(link) and board.obeys(link) and not @orders_for(board, link).is_ready()
}

fn Node.orders_for(self, board: Board, pump: PumpId) -> read Inbox {
  proved require node_agrees(board, self)
  proved require lockstep.obeys(board, pump) and lockstep.sender(board, pump) == @district
  claim never panics
  claim any inlet in @inlets { inlet.link == board.twin(pump) }
  claim every inlet in @inlets {
    if inlet.link == board.twin(pump) { identical(inlet.inbox, result) }
  }

  proof links_are_in_order(board, @district)
  proof is_listed_at_both_ends(board, board.twin(pump))
  @inlets[@find_inlet(board.twin(pump))].inbox
}

// The first missing order that a dry district has to wait for. Being at or below the target isn't
// enough to go on without one. If the next step's rain or inflow reaches its pump, that would make
// the levels depend on how late the order is.
fn Node.awaited_order(self, board: Board) -> LinkId? {
  proved require node_agrees(board, self) and @water.step < board.steps
  proved require @water.level <= board.districts[@district].target
  proved require every inlet in @inlets { inlet.inbox.is_ready() or board.is_twin(inlet.link) }
  claim never panics
  claim if result is some(link) { @is_held_up_by(board, link) } else { @has_all_it_needs(board) }

  var left = @next_surplus(board)
  spec links = links_out(board, @district)
  spec next = @water.step + 1
  for at, outlet in @outlets {
    spec ahead = links[..at].sum(link => lockstep.rate(board, link, next))

    invariant max(left, 0) == max(surplus(board, @district, next) - ahead, 0)
    invariant every done in 0..at { @has_order_if_needed(board, links[done]) }

    proof rates_ahead(board, @district, next, at)
    if left <= 0 { continue }
    if @lacks_order(board, outlet.link) and board.pumps[outlet.link].rate > 0 {
      return board.twin(outlet.link)
    }

    left -= @next_rate(board, outlet.link)
  }

  prove every inlet in @inlets { inlet.has_come_or_is_needless(board, @water.step) } by {
    if is_twin(board, inlet.link) { is_listed_at_both_ends(board, pump_of(board, inlet.link)) }
  }

  none
}

spec fn Node.has_order_if_needed(self, board: Board, pump: Int) -> Bool {
  every inlet in @inlets {
    if inlet.link == twin_of(board, pump) { inlet.has_come_or_is_needless(board, @water.step) }
  }
}

// How far above its target the next step would leave it, with only the sea pump running, at its
// full rate. This is an i128 so that asking whether a node can advance never overflows.
fn Node.next_surplus(self, board: Board) -> i128 {
  proved require node_agrees(board, self) and @water.step < board.steps
  proved require every inlet in @inlets { inlet.inbox.is_ready() or board.is_twin(inlet.link) }
  claim never panics
  claim result == surplus(board, @district, @water.step + 1)

  district = board.districts[@district]
  var gathered = i128(@water.level) + district.rain_in(@water.step + 1)
  spec before = gathered
  for at, inlet in @inlets {
    invariant gathered == before + @inlets[..at].sum(done => next_inflow(board, done))
    invariant 0 <= gathered <= (at + 2) * Int.max_value()

    if not board.is_twin(inlet.link) { gathered += inlet.inbox.peek() }
  }

  proof inflow_agrees(board, @district, @inlets, @water.step)
  gathered - district.target - district.sea_pump
}
