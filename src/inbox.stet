// The flows that have reached a district from one link. They may arrive in any order and any number
// of times, but they're taken in order, and each is taken once.
import ./board { Step, Units }

pub type Inbox {
  pub readonly next: Step,     // The step whose flow is taken next.
  pub readonly missing: Step,  // The first step from `next` on whose flow hasn't arrived.
  pub readonly flows: Map<Step, Units>,
}
  claim @next <= @missing and not @flows.has(@missing)
  claim every step in @next..@missing { @flows.has(step) }
  claim @missing >= 1  // No log has a record for step 0, so it would be no use to ask for one.

// The inbox of a district that starts, or restarts, at `step`. The first step needn't wait for
// anyone, since it takes `at_start` in place of a flow.
pub fn Inbox.new(step: Step, at_start: Units = 0) -> Inbox {
  if step == 0 {
    return Inbox { next: 0, missing: 1, flows: Map.of_pairs([(0, at_start)]) }
  }

  Inbox { next: step, missing: step, flows: Map() }
}

// This step's flow is here, or has been taken or skipped.
pub spec fn Inbox.has_had(self, step: Step) -> Bool { step < @next or @flows.has(step) }

pub fn Inbox.is_ready(self) -> Bool {
  claim result == @flows.has(@next)

  @next < @missing
}

// Ignores a flow that is here already, or has been taken.
pub fn Inbox.accept(edit self, step: Step, units: Units) {
  claim @next == old @next
  claim if step >= @next { @flows.has(step) }
  claim every other: Step {
    is_new = other == step and step >= @next and not (old @flows).has(step)
    @flows.get(other) == if is_new { some(units) } else { (old @flows).get(other) }
  }

  if step < @next or @flows.has(step) { return }
  @flows[step] = units
  while @flows.has(@missing) {
    decreases @flows.keys().count(held => held >= @missing)

    @missing += 1
  }
}

// The flow that's taken next.
pub fn Inbox.peek(self) -> Units {
  require @is_ready()

  @flows[@next]
}

pub fn Inbox.take_next(edit self) -> Units {
  require @is_ready()
  claim @next == old @next + 1
  claim (old @flows).get(old @next) == result
  claim every step, units in @flows { (old @flows).get(step) == units }
  claim every step: Step { @has_had(step) == (old self).has_had(step) }

  units = @flows.swap_remove(@next) else panic("a ready inbox holds its next flow")
  @next += 1
  units
}

// Moves on whether or not the next flow has arrived. From now on, it counts as having been taken.
pub fn Inbox.skip_next(edit self) {
  claim @next == old @next + 1
  claim every step, units in @flows { (old @flows).get(step) == units }
  claim every step: Step {
    @has_had(step) == (step == old @next or (old self).has_had(step))
  }

  // The 0 only fills the gap, so that `missing` moves on. On a twin it would mean "run", but nobody
  // sees it: it's thrown away here, and a pump's rate is 0 in a step that goes without its order.
  @accept(@next, 0)
  _ = @take_next()
}

test "flows that overtake each other are taken in order" {
  var inbox = Inbox.new(4)
  inbox.accept(5, 50)
  expect not inbox.is_ready() and inbox.missing == 4
  inbox.accept(4, 40)
  expect inbox.missing == 6
  expect inbox.take_next() == 40 and inbox.take_next() == 50 and not inbox.is_ready()
}

test "a flow that comes again is ignored, before or after it's taken" {
  var inbox = Inbox.new(4)
  inbox.accept(4, 40)
  inbox.accept(4, 40)
  expect inbox.take_next() == 40
  inbox.accept(4, 40)
  expect not inbox.is_ready() and inbox.flows.is_empty()
}

test "a flow that's skipped is no longer missing, and is ignored if it comes" {
  var inbox = Inbox.new(4)
  inbox.accept(5, 50)
  inbox.skip_next()
  expect inbox.missing == 6
  inbox.accept(4, 40)
  expect inbox.take_next() == 50 and inbox.flows.is_empty()
}

test "nothing flows in during the first step" {
  var inbox = Inbox.new(0)
  expect inbox.take_next() == 0 and not inbox.is_ready()
}
