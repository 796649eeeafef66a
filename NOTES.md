# Notes

## Open questions
- SPEC.md doesn't say where water goes above a storage limit. Here it spills out of the model and
  counts as outflow. A full district doesn't hold back its neighbors' pumps.
- SPEC.md doesn't say how a crash is noticed. Here a crashed machine stops for good, and a spare
  takes over after a given time. Two machines never run the same district at once.

## Rules that must always hold
1. No water appears or vanishes: stored plus traveling water is exactly the starting amount plus
   rain minus outflow.
2. No water is delivered twice. Whatever crashes and whatever the network does, every level is the
   one that an undisturbed run gives.
3. A healthy district never repeats a step.
4. A flow record is dropped only when its receiver's durable checkpoint covers it.
5. A district waits for a neighbor only while it lacks the flow that its next step needs.
6. A crashed district catches up, and the run ends.
