import ./board { District, Pump }

// The hill pumps 4, 4, 1 and then nothing into the polder.
const valley = Board {
  steps: 40,
  districts: [
    District { name: "Hill", start: 9, limit: 9 },
    District { name: "Polder", start: 0, limit: 99 },
  ],
  pumps: [Pump { from: 0, to: 1, rate: 4 }],
}

fn started(district: DistrictId, steps: Size = 0) -> Node {
  var node = Node.restore(valley, district, Checkpoint.at_start(valley, district))
  for _ in 0..steps { _ = node.advance(valley) }
  node
}

fn flow(step: Step, units: Units) -> Flow { Flow { link: 0, step, units } }

fn report(missing: Step, saved: Step) -> Report { Report { link: 0, missing, saved } }

test "a step logs and sends what it pumps" {
  var hill = started(0)
  expect hill.advance(valley) == [:flow(flow(1, 4))]
  expect hill.water.level == 5 and hill.log_size() == 1
  expect Message.flow(flow(1, 4)).addressee(valley) == 1
  expect Message.report(report(1, 0)).addressee(valley) == 0
}

test "a node waits for the flow of the step before, and takes it once" {
  var polder = started(1, steps: 1)
  expect not polder.can_advance(valley)
  polder.receive_flow(flow(1, 4))
  _ = polder.advance(valley)
  polder.receive_flow(flow(1, 4))
  expect polder.water.level == 4 and not polder.can_advance(valley)
}

test "a node with no inlets never waits, and stops at the last step" {
  expect not started(0, steps: 40).can_advance(valley)
}

test "a report names a checkpoint only once it's durable" {
  var polder = started(1, steps: 1)
  save = polder.next_save()
  expect polder.report(0) == report(1, saved: 0)
  polder.note_saved(save.water.step)
  expect polder.report(0) == report(1, saved: 1)
}

test "a report is answered from the log, and drops only what's saved" {
  var hill = started(0, steps: 4)
  expect hill.receive_report(report(3, saved: 2)) == [:flow(flow(3, 1)), :flow(flow(4, 0))]
  expect hill.log_size() == 3 and hill.water.step == 4

  // One that was overtaken on the way asks for a record that has gone.
  expect hill.receive_report(report(1, saved: 0)).is_empty()
  expect hill.log_size() == 3
}

test "a long backlog is resent in batches" {
  var hill = started(0, steps: 40)
  expect hill.receive_report(report(1, saved: 0)).size == 16
  expect hill.receive_report(report(33, saved: 0)).size == 8
}

test "a restored node still has its old records, and replay rebuilds the rest" {
  var checkpoint = Checkpoint.at_start(valley, 0)
  checkpoint.apply(started(0, steps: 2).next_save())
  var hill = Node.restore(valley, 0, checkpoint)
  expect hill.advance(valley) == [:flow(flow(3, 1))]
  expect hill.receive_report(report(1, saved: 0))
    == [:flow(flow(1, 4)), :flow(flow(2, 4)), :flow(flow(3, 1))]
}

test "a node saves every few steps, and after its last" {
  expect not started(0, steps: 4).is_due_to_save(valley, 5)
  expect started(0, steps: 5).is_due_to_save(valley, 5)

  var hill = started(0, steps: 40)
  hill.note_saved(39)
  expect hill.is_due_to_save(valley, 5)
  hill.note_saved(40)
  expect not hill.is_due_to_save(valley, 5)
}
