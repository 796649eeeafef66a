# Notes

## Open questions
None.

## Rules that must always hold
1. No water appears or vanishes: stored plus traveling water is exactly the starting amount plus
   rain minus outflow.
2. No water is delivered twice. Whatever crashes and whatever the network does, every level is the
   one that an undisturbed run gives.
3. A healthy district never repeats a step.
4. A flow record is dropped only when its receiver's durable checkpoint covers it.
5. A district waits for a neighbor only while it lacks the flow that its next step needs.
6. A crashed district catches up, and the run ends.
7. While its senders are up with the records in their logs, and the network loses nothing, a spare
   never has to wait for its second regular report to get the flows that it missed.
8. A machine sends at most one extra report on a pump for every 16 different flows that reach it
   from that pump, however the network repeats or delays them.

## Other rules
- Water above a storage limit spills out of the model, and counts as outflow. Being full doesn't by
  itself hold back a neighbor's pump.
- A crashed machine stops for good, and a spare takes over after the given time. Two machines never
  run the same district at once.
- A district goes on reporting when it has no news, and each report is simulated and counted.
- Steps after the end of a district's `rain` list are dry.
- A checkpoint at step n covers the flows of the steps before n, since step n's flow arrives in step
  n + 1. So each log ends with one record, for the water that's still traveling.
- Checkpoints are on simulated storage that every spare can reach. One that's half written when its
  machine crashes is lost, and the one before it stands.
- A sender never waits for its receiver, so its log has no limit.
- A pump that lifts nothing still sends a flow, so that its receiver knows not to wait.
- One report is answered with at most 16 flows. A message to a district that's down is dropped, and
  isn't counted among those that the network lost.
- A district's reports go out at the end of its turn in a tick, with pumps in the order listed. An
  extra report goes out in the tick in which it's earned, even if the district isn't behind or no
  flows are left to come, and is counted like any message.
- Regular reports begin in a machine's first tick, and extra ones don't move them. If both kinds
  fall on one pump in one tick, one report is sent.
- "Ticks waited" counts the ticks in which a running district's next step was due, but a flow was
  missing. A spare has "caught up" when it reaches the furthest step that its district ever took.
- A row of the table shows each district as it first finished that step, whenever that was. Its rain
  and outflow are totals since the start.
- The run lasts until every crash has happened, even one that's set for after the last step.
- A scenario is refused if it has an unknown member, no districts, a blank, unprintable or repeated
  name, a start or a target above the limit, a pump from a district to itself, a loss of 100%, a
  crash of a district that's already down, or a run that would go on past tick 2^56.
- Names are the same if they differ only in extra spaces, the kind of space, invisible characters or
  how an accent is typed. Case counts.
- The same scenario and seed always give the same output.
