# Notes

## Rules that must always hold
1. No water appears or vanishes: stored plus traveling water is exactly the starting amount plus
   rain minus outflow.
2. No water is delivered twice. Whatever crashes and whatever the network does, every level and
   the whole flood report are those that an undisturbed run gives.
3. A healthy district never repeats a step.
4. The record of a flow or an order is dropped only when its receiver's durable checkpoint covers it.
5. A district waits for a neighbor only while it lacks a flow or an order that its next step needs
   (README.md, "What a step needs"). Otherwise, a running district whose next step is due takes it
   in that tick.
6. A crashed district catches up, and the run ends, however far ahead a polder gets. Districts that
   stop each other never wait on each other for ever.
7. While its senders are up with the records in their logs, and the network loses nothing, a spare
   never has to wait for its second regular report to get the flows and orders that it missed.
8. A machine sends at most one extra report on a pump for every 16 different flows that reach it
   from that pump, however the network repeats or delays them. The same goes for a pump's orders.
9. An obeying pump lifts nothing in a step in which its receiver's stop is in force.
10. A warning is printed if, and only if, its rule in README.md says so, and changes neither standard
    output nor the exit code. Rain is never left out in silence.

An order's sender is the district that has the stop, and its receiver is the one that has the pump.

## Other rules

### Scenarios
- A scenario is refused if it has no districts, a blank, unprintable or repeated name, a start or a
  target above the limit, a pump from a district to itself, a loss of 100%, a crash of a district
  that's already down, or a run that would go on past tick 2^56.
- A member that's unknown or malformed is refused. A malformed one, such as a `pump_stop` that's
  null or lacks a number, is named by its place in the file, as in `districts[0].pump_stop`.
- Only playing a run shows that it would go on past tick 2^56, so any warnings come before that
  refusal. In a run of no steps, the warnings count the last step as step 0, due at tick 0.
- Names are the same if they differ only in extra spaces, the kind of space, invisible characters or
  how an accent is typed. Case counts.
- Steps after the end of a district's `rain` list are dry.
- The same scenario and seed always give the same output.

### Crashes, checkpoints and logs
- A crashed machine stops for good, so two machines never run the same district at once.
- Checkpoints are on simulated storage that every spare can reach. One that's half written when its
  machine crashes is lost, and the one before it stands.
- A checkpoint at step n covers the flows of the steps before n, since step n's flow arrives in step
  n + 1. So each log ends with one record, for the water that's still traveling or the last order.
- A log has no limit on its size.

### Messages
- A pump that lifts nothing still sends a flow, so that its receiver knows not to wait. One whose
  rate is 0 still obeys a stop, and has orders.
- A district reports at the end of its turn in a tick. Its flows go before its orders, and its
  reports on flows before those on orders. Each kind goes in the order in which the pumps are listed.
- Regular reports begin in a machine's first tick, and extra ones don't move them. An extra report
  goes out even if the district isn't behind or no flows are left to come. If both kinds fall on one
  pump in one tick, one report is sent.
- A message to a district that's down is dropped, and isn't counted among those that the network
  lost.

### The output
- A row of the table shows each district as it first finished that step, whenever that was.
