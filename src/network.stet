// A simulated network that loses, duplicates, delays and reorders messages. It sees only their
// numbers, so it can't change what they say.
import json { Json }
import random
import ./cluster { Event, MessageId }

// Simulated time is counted in ticks, and the first is tick 1.
pub type Tick = Size
pub type Ticks = Size where it >= 1

type Percent = Int where 0 <= it <= 100
type LossPercent = Int where 0 <= it <= 99  // If nothing got through, the run would never end.

pub data Conditions {
  seed: Int = 1,
  loss_percent: LossPercent = 0,
  duplicate_percent: Percent = 0,
  min_delay: Ticks = 1,
  max_delay: Ticks? = none,
} where min_delay <= (max_delay else min_delay), "min_delay is above max_delay"

Conditions is Json { null_is_none = false }

pub fn Conditions.longest_delay(self) -> Ticks { @max_delay else @min_delay }

pub data Traffic { sent: Size = 0, lost: Size = 0, duplicated: Size = 0 }

// The network can't make a district step, save or crash.
type MessageEvent = Event where it is :deliver(_) | :discard(_)

// `order` breaks ties, so that a message is discarded only after its last copy has arrived.
data Pending { due: Int, order: Int, event: MessageEvent }

pub type Network {
  conditions: Conditions,
  rng: random.Rng,
  pending: Heap<Pending> = Heap(),
  scheduled: Int = 0,
  pub readonly traffic: Traffic = Traffic {},
}

pub fn Network.new(conditions: Conditions) -> Network {
  Network { conditions, rng: random.new(conditions.seed) }
}

pub fn Network.send(edit self, id: MessageId, now: Tick) {
  var last_arrival: Int = now
  for _ in 0..@choose_copies() {
    arrival = now + @rng.between(@conditions.min_delay, @conditions.longest_delay())
    @schedule(arrival, :deliver(id))
    last_arrival = max(last_arrival, arrival)
  }

  @schedule(last_arrival, :discard(id))
}

// The tick of the next delivery or discard.
pub fn Network.next_due(self) -> Int? { @pending.peek()?.due }

// Returns the next delivery or discard that's due by now.
pub fn Network.next_event(edit self, now: Tick) -> Event? {
  claim result is none | some(:deliver(_) | :discard(_))

  if (try @next_due()) > now { return none }
  @pending.pop(is_earlier)?.event
}

// Decides how many copies of a message arrive.
fn Network.choose_copies(edit self) -> Int {
  @traffic.sent += 1
  if @rng.below(100) < @conditions.loss_percent {
    @traffic.lost += 1
    0
  } else if @rng.below(100) < @conditions.duplicate_percent {
    @traffic.duplicated += 1
    2
  } else {
    1
  }
}

fn Network.schedule(edit self, due: Int, event: MessageEvent) {
  @pending.push(Pending { due, order: @scheduled, event }, is_earlier)
  @scheduled += 1
}

fn is_earlier(a: Pending, b: Pending) -> Bool { (a.due, a.order) < (b.due, b.order) }
