# districts

This program shows how a water model that's spread over several computers recovers when one of them
crashes.

A Dutch water board looks after connected drainage *districts*. A *polder* is a low district that's
kept dry by pumping. A *boezem* is the system of canals and lakes that polders pump into, and which
holds the water until it's pumped out to sea. The program treats both alike, as districts that store
whole units of water.

Each district is modeled by a *node* on a simulated machine of its own. The model moves in *steps*,
such as an hour of weather. After each step, a node sends its neighbors a *flow* for each of its
pumps, which says how much that pump lifted, and keeps a record of it in a *log*. Every few steps it
saves a *checkpoint*, which is *durable* once it has been written in full.

When a machine crashes, a *spare* takes over from the durable checkpoint, and *replays* the steps
since then with the flows from its neighbors' logs. No neighbor rolls back, even if the network
loses, repeats or delays messages. The machines and the network run on a simulated clock, whose unit
is a *tick*. By default, a step is due every 10 ticks and a message takes 1 tick.

## An example

A run is described by a *scenario*. In examples/polder.json, a polder pumps the rain of a storm into
a boezem, whose machine crashes at tick 75 and is replaced 15 ticks later.

    {
      "steps": 8,
      "districts": [
        {"name": "Polder", "start": 40, "target": 30, "limit": 60, "rain": [5, 20, 25]},
        {"name": "Boezem", "start": 80, "limit": 120, "sea_pump": 6}
      ],
      "pumps": [{"from": "Polder", "to": "Boezem", "rate": 8}],
      "crashes": [{"district": "Boezem", "at_tick": 75, "down_for": 15}]
    }

Build the program and play the scenario, from the top of the project:

    stet build
    tmp/main examples/polder.json

The second command prints this:

    Water levels and log sizes (* marks a step that was replayed)
    step  Polder   log  Boezem   log  traveling  rain  outflow
       0      40     0      80     0          0     0        0
       1      37     1      74     0          8     5        6
       2      49     2      76     0          8    25       12
       3      60     3      78     0          8    50       24
       4      52     4      80     0          8    50       30
       5      44     5      82     0          8    50       36
       6      36     2      84*    0          8    50       42
       7      30     3      86*    0          6    50       48
       8      30     4      86     0          0    50       54

    Crashes
    tick 75: Boezem crashed at step 7
      tick 90: spare 1 took over from the checkpoint at step 5
      tick 93: it caught up, having replayed steps 6 to 7

    district  level  steps replayed  ticks waited  checkpoints  peak log  final log
    Polder       30               0             0            2         5          1
    Boezem       86               2             2            2         0          0

    Ticks: 101
    Messages: 30 sent, 0 lost, 0 duplicated
    Water: 116 stored + 0 traveling = 120 at the start + 50 rain - 54 outflow

**The first table** has a row for each step. It shows each district's level, which is the water that
it stores, and how many records its log holds. `traveling` is the water that was pumped in that step
and arrives in the next. `rain` and `outflow` are totals since the start, and outflow is what has
gone to sea or spilled. In step 3 the polder is at its limit of 60, and spills 6 units. Its log
shrinks in step 6, since the boezem has saved step 5 and no longer needs the records before it.

**The crash story** says that the boezem had reached step 7, but had only saved step 5. So its spare
took steps 6 and 7 again, and they're marked with `*` in the table. A spare has "caught up" when it
reaches the furthest step that its district ever took, even if later steps are overdue.

**The second table** has each district's totals. "Ticks waited" counts the ticks in which a running
district's next step was due, but it lacked something that the step needs. The spare waited 2 ticks
to ask for the polder's records and get them. The polder neither waited nor repeated a step.

**The last lines** give the length of the run, the network's traffic, and the balance of the water.

## Running it

The program takes a scenario's file, or reads standard input if there's none. It has four options:

- `--seed N` gives the network other faults. The water comes out the same.
- `--calm` leaves out the crashes and uses a perfect network, to compare with.
- `--every N` shows only every Nth step, and the last.
- `--floods` adds a report of the spills and the pump stops.

There are three more examples to try them on:

    tmp/main examples/storm.json --seed 7    # one crash, on a lossy network
    tmp/main examples/ring.json --every 5    # crashes that overlap
    tmp/main examples/stop.json --floods     # a pump stop, and where it floods

The program exits with 1 for a bad scenario, 2 for a bad option or an unreadable file, and 3 if the
output was lost.

## Writing a scenario

Only `steps`, `districts`, and a district's `name`, `start` and `limit` are required. A district's
`start` is its level before the first step, and its `rain` lists what falls in steps 1, 2, 3 and so
on. Its `sea_pump` and a pump's `rate` are the most that each can lift in a step.

In each step, a district takes in its rain and what its neighbors pumped to it in the step before.
Of the water above its `target`, the sea pump lifts what it can, and then its other pumps do, in the
order listed. What's still above its `limit` spills. Outflow is what goes to sea or spills. Being
full doesn't by itself hold back a neighbor's pump.

A scenario may also set the timing and the network:

    "timing": {"ticks_per_step": 10, "steps_per_checkpoint": 5, "ticks_per_save": 3, "ticks_per_report": 5},
    "network": {"seed": 1, "loss_percent": 20, "duplicate_percent": 10, "min_delay": 1, "max_delay": 4}

The timing shown is the default. Step n can be taken from tick n × `ticks_per_step` on, and a
district that's behind takes up to one step a tick. A checkpoint takes `ticks_per_save` to become
durable. Every `ticks_per_report`, a node sends a *report* to each neighbor that pumps into it, to
say which flow it lacks and which step it has saved.

The default network is perfect, with a delay of 1 tick. A missing `max_delay` equals `min_delay`,
and one that's below `min_delay` is refused. NOTES.md lists the other reasons for a refusal.

### Pump stops and floods

A *pump stop* lets a district that's nearly full stop the pumps into it. To give a district one,
write `"pump_stop": {"stop_at": 110, "resume_at": 100}`, where `target` ≤ `resume_at` < `stop_at` ≤
`limit`.

The stop comes into force in the step after the district's level reaches `stop_at`, or in step 1 if
it starts that high. It's lifted in the step after the level is down to `resume_at`.

Every pump into the district obeys, unless the pump has `"exempt": true`. During the stop, an
obeying pump acts as if its rate were 0, so its sender's later pumps may lift that water. Water
that's already traveling still arrives.

`--floods` ends the output with each unbroken spell of a stop or of spilling, whatever `--every` is,
and splits the outflow. `--calm` keeps the stops. For examples/stop.json, the report is:

    Floods and pump stops
    steps 6 to 10: Boezem had a pump stop
    step 6: Boezem spilled 1
    step 7: Polder spilled 4
    Outflow: 108 to sea + 5 spilled

### Warnings

A warning is one line on standard error, printed before the scenario is played. The run then goes
on, even if the warning can't be written.

Rain after the last step is left out. If any of it is above 0, a warning names the latest such step:

    districts: warning: the run ends at step 1, but rain falls until step 2

A run lasts until every spare has taken over, so a mistyped crash can make it take minutes. There's
a warning, after any about rain, if the latest takeover (`at_tick` + `down_for`) is more than
1,000,000 × `ticks_per_report` ticks after the last step is due. `--calm` leaves out the crashes,
and so this warning.

    districts: warning: the last step is due at tick 240, but a spare takes over at tick 1799400010

### Time and memory

A run's time grows with its steps, districts and messages: a year of hourly steps for 50 districts
and 100 pumps, with 400 crashes, takes about a second. A district costs nothing in the ticks in
which it has nothing to do, so a fine clock costs about what a coarse one does: that year for 400
polders and a boezem takes 15 to 20 seconds, whether its ticks are seconds or milliseconds. But
every report is simulated, so raise `ticks_per_report` along with the other times.

Memory grows with the rows shown times the districts, so a long run needs `--every`. A year of
one-minute steps for 50 polders and a boezem uses 3.8 GB, but under 20 MB with `--every 1000`.

## What a step needs

A district's first step needs nothing from its neighbors. Each later step needs the previous step's
flow from every pump that fills the district. So a district that's held up also holds up those that
it pumps into.

Each later step also needs an *order* for each of the district's own pumps that obeys a stop. The
pump's receiver sends it, to say whether its stop is in force in that step. A district goes on
without an order only if both of these are so, and it may then get any number of steps ahead:

- It's at or below its target before the step.
- That pump would lift nothing in the step even if it were let run. That's so if its rate is 0, or
  if the sea pump and the earlier pumps leave nothing of the step's rain and inflow above the
  target. Otherwise, going on could keep water that a run with no faults pumps away.

## The rules that a node follows

The plain rules are in src/node.stet, and what orders add to them is in src/orders.stet. When each
thing happens is decided in src/simulation.stet and its parts.

- A node takes a step once it has all that the step needs. It logs and sends what its own pumps
  lift, and ignores any flow that it has had before.
- Every few steps it writes a checkpoint of its water and its logs.
- Every few ticks it reports on each pump that fills it, even if it has no news. A report names the
  first flow that it lacks, needed or not, and the step of its durable checkpoint.
- It sends an extra report on a pump as soon as the first flow that it lacks is 16 or more steps
  past the one that its latest report on that pump named.
- When it gets either kind of report, it drops the records which that checkpoint covers, and resends
  up to 16 flows from its log.

With each step, a district that has a pump stop also sends an order for each obeying pump, saying
whether the stop is in force in the next step. An order is a flow on the pump's *twin*, which points
upstream and carries no water. So it follows all the rules above, and counts in log sizes and
messages. The code calls pumps and twins *links*.

Once a machine has taken a step without an order, that order counts as having reached it. So its
reports no longer ask for it, it counts toward an extra report, and it's ignored if it comes. Its
sender still logs and sends it.

A spare starts from the durable checkpoint, and follows the same rules.

If a report or a flow is lost, or a report finds its sender down, the next regular report is what
makes up for it. So on a lossy network, reports that are too rare leave a district ever further
behind.

## What's proved, and what's tested

The compiler proves the rules below for every board, and for any order of steps, saves, crashes,
restarts, and lost, repeated or late messages. The proofs are about what the simulated machines hold
and do, so long as the program doesn't panic. They compare a run with an *undisturbed run*, which
has no faults, and in which all districts take each step together (src/lockstep.stet).

### The three promises

These are the promises in SPEC.md, and all three are proved.

1. **No water appears or vanishes.** Stored plus traveling water is exactly the starting amount plus
   rain minus outflow, in the final balance and after every event (src/cluster.stet,
   src/guarantees.stet and src/traveling.stet).
2. **Replay never delivers water twice, or makes a healthy district repeat a step.** Each district's
   level is always the one that an undisturbed run has at that step, so no water is lost either. A
   district never goes back or repeats a step, unless it crashes itself (src/cluster.stet).
3. **A flow record is dropped only when its receiver's durable checkpoint covers it.** The same goes
   for the record of an order (src/cluster.stet and src/safety.stet).

In the middle of a run, traveling water is what the senders' logs hold and their receivers have yet
to take in, and a district that's down counts as its checkpoint. A crash can undo flows that a
receiver has already taken in. That water is then at both ends, so the balance subtracts it once.
This lasts only while the sender has steps left to replay.

A sender that crashes loses the records that it hadn't saved, and logs each one again as it replays
that step.

### What's only tested

Reading the scenario, filling in the output's tables and printing are only tested. So is each of
these, for orders as for flows:

- That a run does end, and how soon a spare catches up. The proofs show that every district can
  reach the last step. They don't show that the timers and the random network get it there, or that
  the last checkpoints and reports then end the run.
- That if its senders are up and nothing is lost, a spare gets all the flows that it missed without
  a second regular report, 16 in each round trip.
- That over a whole run, a machine sends at most one extra report on a pump for every 16 different
  flows that reach it. The proofs give the rule for each tick, but don't add the ticks up.
- That crashes, takeovers, checkpoints, regular reports and deliveries happen at the ticks that the
  scenario sets, and that a run is refused as too long only if it would pass tick 2^56.
- That the output is right, including each row's levels and totals, the replayed steps, log sizes,
  counts of checkpoints and ticks of catching up. Every word of a generated run's output is compared
  with plain models of the water (src/model.tests), the timing (src/timeline.tests) and the wording
  (src/printout.tests). Those runs have up to 6 districts, 10 pumps, 6 crashes and 60 steps, or 10
  steps if over 80% of messages are lost.
- That if flows arrive in time, a crash holds up only the districts that it can reach by pumps and
  twins. With no pump stops, those are the ones downstream of it.
- That a run's time follows its messages, on large boards and fine clocks too (test/scaling.sh).
- That the program doesn't panic. A machine's steps, saves, restarts and handling of messages are
  proved not to, apart from five functions whose numbers can overflow (see `Cluster.apply`).
  Overflow is checked at run time, and a scenario whose water doesn't fit in a 64-bit integer is
  refused.

### Also proved: recovery

Here and under waiting, flows include orders, pumps include their twins, and a district's senders
include those that send it orders. These claims are in src/cluster.stet, src/node.stet and
src/recovery.stet.

- No flow arrives before it has been pumped, and no order before it has been given.
- A running district keeps each flow that reaches it, until it takes it in or crashes. Its reports
  ask for the first flow that it lacks. A node whose log has that record answers with it and those
  after it, up to 16 in all.
- If a crashed district's senders are up and have nothing to replay, its spare can get back to the
  furthest step that the district ever took, while no other district moves. That holds however far
  it had got ahead of its orders. The output calls this "caught up".
- No state is a dead end, even if districts stop each other. Whoever is down and whatever was lost,
  there are restarts, reports, deliveries and steps that bring every district to the last step.

### Also proved: waiting

These claims are in src/simulation.stet, src/reports.stet, src/quiet_ticks.stet and src/ending.stet,
and their terms are in src/waiting.stet.

- In every tick, a running district whose next step is due takes it, unless it still lacks a flow
  that the step needs. Those ticks, and no others, are counted as waited. No step is taken early.
- Once a machine has all 16 flows that its latest report on a pump could bring, it reports on that
  pump again in the same tick. It sends no other reports between the regular ones.
- A district goes down only when a crash that's set for it is due.
- If a run gives a result, every district has taken the last step, and each log holds only that
  step's record.

### Also proved: pump stops and floods

These claims are in src/obedience.stet, src/node.stet and src/simulation.stet, and the terms for
spells are in src/spells.stet.

- An obeying pump lifts nothing in a step in which its receiver's stop is in force.
- If a district spills, each of its pumps to a neighbor lifts its whole rate in that step, unless it
  obeys a receiver that was above `resume_at` after the step before. This needs `target` ≤ `limit`
  and `resume_at` < `stop_at`, which are checked when the scenario is read.
- A district gets orders, and can wait for them, only for its own pumps that obey.
- A district can take a step without an order if, and only if, it's at or below its target and that
  pump would lift nothing even if it were let run. It always waits for the pumps that fill it.
- The spells that a run gathers for `--floods`, their totals, and the spilled part of the outflow
  are those of an undisturbed run. No spell is missed or split, or goes past the last step. The
  order in which they're printed is only tested.

### Also proved: warnings

Late rain and a late takeover are each found if, and only if, their rule says so, and what's found
is the latest (src/warnings.stet). Wording the warnings and printing them are only tested.

### Running the checks

    stet prove --thorough
    stet test --thorough --scripts

Most modules' tests are in them or beside them. The tests of the whole command are in src/main.tests
and src/features/, which has a file for each feature. The scripts in test/ run the built program,
mostly on large boards.
