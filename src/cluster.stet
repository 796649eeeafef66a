// All the machines, their checkpoint storage and the messages between them. The cluster says what
// each event does, and leaves it to its caller to choose which event happens next.
import ./board { Board, DistrictId }
import ./node { Checkpoint, Message, Node }

pub type MessageId = Size

pub type Event =
  | advance(DistrictId)  // It takes its next step.
  | report(DistrictId)  // It tells its upstream neighbors what it lacks, and what it has saved.
  | begin_save(DistrictId)  // It starts to write a checkpoint, and carries on meanwhile.
  | finish_save(DistrictId)  // That checkpoint becomes durable.
  | crash(DistrictId)  // Its machine is lost, along with any checkpoint that's half written.
  | restart(DistrictId)  // A spare machine takes over, from the durable checkpoint.
  | deliver(MessageId)  // A copy of the message arrives, which may happen any number of times.
  | discard(MessageId)  // No more copies of the message will arrive.

// Where a district runs. Only `durable` survives a crash, since it's on storage that the spares can
// reach.
pub data Site { node: Node?, writing: Checkpoint?, durable: Checkpoint }

pub type Cluster {
  pub readonly board: Board,
  pub readonly sites: List<Site>,
  pub readonly in_flight: Map<MessageId, Message>,
  pub readonly messages_sent: Size,  // Messages are numbered from 0, in the order they're sent.
}

pub data Balance { start: Int, rain: Int, outflow: Int, stored: Int, traveling: Int }

pub fn Cluster.new(board: Board) -> Cluster {
  sites = List.filled_by(board.districts.size, district => start_site(board, district))
  Cluster { board, sites, in_flight: Map(), messages_sent: 0 }
}

fn start_site(board: Board, district: DistrictId) -> Site {
  durable = Checkpoint.at_start(board, district)
  Site { node: Node.restore(board, district, durable), writing: none, durable }
}

pub fn Cluster.allows(self, event: Event) -> Bool {
  match event {
    :advance(district) => @sites[district].node is some(node) and node.can_advance(@board)
    :report(district) | :crash(district) => @sites[district].node is not none
    :begin_save(district) => @sites[district].node is not none and @sites[district].writing is none
    :finish_save(district) => @sites[district].writing is not none
    :restart(district) => @sites[district].node is none
    :deliver(id) | :discard(id) => @in_flight.has(id)
  }
}

// This is the only way to change a cluster.
pub fn Cluster.apply(edit self, event: Event) {
  require @allows(event)

  match event {
    :advance(district) => {
      sent = @sites[district].advance(@board)
      @post(sent)
    }
    :report(district) => @post(@sites[district].running().reports())
    :begin_save(district) => @sites[district].begin_save()
    :finish_save(district) => @sites[district].finish_save()
    :crash(district) => @sites[district].crash()
    :restart(district) => @sites[district].restart(@board, district)
    :deliver(id) => {
      message = @in_flight[id]
      sent = @sites[message.addressee(@board)].receive(message)
      @post(sent)
    }
    :discard(id) => @in_flight.swap_remove(id)
  }
}

pub fn Cluster.is_finished(self) -> Bool {
  @sites.all(site => site.node is some(node) and node.water.step == @board.steps)
}

// Counts the water at the end of a run. What's traveling is read from the senders' logs.
pub fn Cluster.balance(self) -> Balance {
  require @is_finished()

  var balance = Balance { start: 0, rain: 0, outflow: 0, stored: 0, traveling: 0 }
  for district, site in @sites {
    node = site.running()
    balance.start += @board.districts[district].start
    balance.rain += node.water.rain
    balance.outflow += node.water.outflow
    balance.stored += node.water.level
    balance.traveling += node.last_sent()
  }

  balance
}

fn Cluster.post(edit self, messages: [Message]) {
  for message in messages {
    @in_flight[@messages_sent] = message
    @messages_sent += 1
  }
}

pub fn Site.running(self) -> edit Node { @node else panic("the district is down") }

fn Site.advance(edit self, board: Board) -> List<Message> { @running().advance(board) }

fn Site.begin_save(edit self) { @writing = @running().checkpoint() }

fn Site.finish_save(edit self) {
  @durable = @writing.take() else panic("no checkpoint is being written")
  @running().note_saved(@durable.water.step)
}

fn Site.crash(edit self) {
  @node = none
  @writing = none
}

fn Site.restart(edit self, board: Board, district: DistrictId) {
  @node = Node.restore(board, district, @durable)
}

// A message to a district that's down is lost.
fn Site.receive(edit self, message: Message) -> List<Message> {
  edit node = @node else return []
  match message {
    :flow(flow) => {
      node.receive_flow(flow)
      []
    }
    :report(report) => node.receive_report(report)
  }
}
