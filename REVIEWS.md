# Reviews

## 2027-01-08, of commit 946d064

One bug, of speed. No wrong answer, lost water, stuck run or panic was found.

### Bug: a large board takes minutes if its ticks are milliseconds and its delays vary

The input is a dry year of hourly steps for 400 polders and one boezem. Ticks are milliseconds,
reports go every 15 minutes, and a message takes up to 5 seconds. Nothing crashes or is lost.

    python3 - > tmp/slow.json <<'END'
    import json
    names = [f"P{i}" for i in range(400)]
    print(json.dumps({
      "steps": 8760,
      "districts": [{"name": n, "start": 30, "target": 30, "limit": 60} for n in names]
        + [{"name": "B", "start": 90, "target": 90, "limit": 120, "sea_pump": 5 * len(names),
            "pump_stop": {"stop_at": 110, "resume_at": 100}}],
      "pumps": [{"from": n, "to": "B", "rate": 5} for n in names],
      "timing": {"ticks_per_step": 3600000, "ticks_per_save": 3000, "ticks_per_report": 900000},
      "network": {"max_delay": 5000}}))
    END
    tmp/main tmp/slow.json --every 1000

- **Right answer:** the output in 20 seconds or so. README.md says that ticks in which nothing
  happens cost nothing, if `ticks_per_report` is raised too. The same year in seconds, with those
  four times divided by 1,000, sends 41 million messages in 16 s. In milliseconds with a `max_delay`
  of 1, it sends 35 million in 8 s.
- **What it did:** it took 4 min 11 s for 42 million messages. The water balance was right. With 50,
  100 and 200 polders it took 5, 15 and 67 s, so twice the board takes about four times as long.
  With 400 polders, rain and no pump stop, it took 2 min 14 s for 21 million messages.

Each time is from one run, with up to four running at once on four cores.

### For the owner to decide

README.md or NOTES.md names each of these, so they aren't counted as bugs. Each changes this
scenario, in which A waits 0 ticks and B waits 1.

    {"steps": 300,
     "districts": [{"name": "A", "start": 5, "target": 5, "limit": 9},
                   {"name": "B", "start": 0, "limit": 9, "sea_pump": 9,
                    "pump_stop": {"stop_at": 8, "resume_at": 4}}],
     "pumps": [{"from": "A", "to": "B", "rate": 2}],
     "timing": {"ticks_per_step": 60},
     "crashes": [{"district": "B", "at_tick": 30, "down_for": 14400}]}

1. **Should a polder at its target wait when rain is coming?** Give A `"rain": [0, 1]`, and it waits
   14,311 ticks to take step 2. The ticket says that it takes that step when it's due. That would
   let a crash change the levels, which an earlier ticket forbids. This is NOTES.md's open question.
2. **Should a dry polder with an inlet from its boezem wait?** Add a pump from B to A, even of rate
   0, and A waits 14,312 ticks for its flows. That's as the ticket says, but such a polder gains
   nothing from it.
3. **Should a spare ask again when its sender comes back?** Remove the stop, set `ticks_per_report`
   to 900, and crash A too, at tick 14431 for 1 tick. B's spare then waits 901 ticks, and not 1.
4. **Should a run warn that its reports are too rare for its losses?** Remove the stop and the
   crash, and set 1,440 steps, `ticks_per_report` 900 and `loss_percent` 30. The last step is due at
   tick 86,400, but the run ends at 156,602, and A's log reaches 811 records.
5. **Should "caught up" mean back on time?** Unchanged, the scenario prints `tick 14430: it caught
   up`, when B is at step 0 and step 240 is due. Nothing says when B is back on time.

### What was tried

- 8,000 random scenarios, against a separate model of the water in Python. They had up to 9
  districts and 120 steps, stops, dry spells, overlapping and back-to-back crashes, and up to 99%
  loss. Every level, total and flood report matched.
- The 3,980 of those that had a fixed delay and no loss, against a model of the timing too. Every
  wait, replay, log size, checkpoint count, crash story and count of messages sent matched.
- 3,000 scenarios with no loss, at most one crash and very rare reports. Nobody had to wait for a
  second regular report.
- Empty, cut, doubled and deeply nested JSON, repeated members, a byte order mark, bad UTF-8, odd
  names, bad options, a link, a folder, a full disk, and the program piped into itself.
- Water and rates of 2^63 - 1, times around 2^56, 40,000 districts, and a year with 1,000 polders.

## 2027-01-08, of commit 4793014

No new bug was found. The code is the same as in the review above, and its bug is still open: with
100 and 200 polders, that input took 38 and 133 s here.

### For the owner to decide

An owner could fairly want each of these, so they aren't counted as bugs.

1. **Should rain past the last step be ignored without a word?** This run reports 1 unit of rain and
   `No floods or pump stops.`, though the 500 would spill in step 2. So someone who lengthens a storm
   and forgets `steps` can miss a flood. NOTES.md has a rule for a list that's too short, but none
   for one that's too long.

       echo '{"steps": 1, "districts": [{"name": "A", "start": 5, "limit": 9, "rain": [1, 500]}]}' \
         | tmp/main --floods

2. **Should a crash that's long after the last step be refused, or warned of?** Here a Unix time was
   given as the tick. The last step is due at tick 240, but the run prints nothing for 2 min 16 s,
   and sends 720 million messages. A `down_for` of 999999999, meant as "for good", took 34 s on a
   board of the same size. Both follow from NOTES.md: a run lasts until every crash has happened, and
   each report is simulated.

       {"steps": 24,
        "districts": [{"name": "A", "start": 5, "target": 5, "limit": 9},
                      {"name": "B", "start": 0, "limit": 9, "sea_pump": 9,
                       "pump_stop": {"stop_at": 8, "resume_at": 4}}],
        "pumps": [{"from": "A", "to": "B", "rate": 2}],
        "crashes": [{"district": "B", "at_tick": 1799400000, "down_for": 10}]}

3. **Should README.md say that a long run needs `--every`?** A year of one-minute steps for 50
   polders and a boezem uses 3.8 GB to print a table of 292 MB. With `--every 1000`, it uses 13 MB.
4. **Does one boezem ever have thousands of polders?** A dry year of hourly steps for 3,000 polders,
   with pump stops and the default timing, takes 182 s if they share one boezem. Spread over 100, they
   send as many messages in 59 s. With 500 and 1,000 polders on one boezem, it takes 12 and 34 s.

Each time is from one run, with up to four running at once on four cores.

### What was tried

- Timing on a faulty network, which the review above didn't model. 3,950 random scenarios were
  compared with a separate Python model that draws the same random numbers, and every word of the
  output matched. 3,154 of them lost messages. They had duplicates, varying delays, up to 30 districts
  and 400 steps, crashes in the same tick, negative seeds, `--every`, `--seed` and `--calm`. Another
  50 were too long for the model. All 4,000 had the levels and flood report of their calm run.
- The two tickets' promises that old scenarios print what they did before, against builds of the
  commits before them. 2,000 scenarios with only exempt pumps matched cf63e90 byte for byte, and
  2,000 with no stops matched bd46c00.
- Whether running ahead makes anyone wait longer than in cf63e90. Of 3,000 scenarios with a fixed
  delay, no loss and at most one crash, one did, by 3 ticks.
- 4,000 scenarios in which 2 to 30 districts are down together and come back in the same tick, with
  no loss and very rare reports. Every spare caught up, and nobody waited for a second regular report.
- Runs of 525,600 steps, with full rain lists, 100,000 crashes, a flood in every other step, or 10,000
  crashes of polders that are far ahead of their boezem. Each took 11 s or less. Also chains of 200
  stops at 30% loss and of 50 at 90%, and a scenario with 105 million rain values.
- Numbers with a point, an exponent or quotes, misspelled members, no steps, Windows line ends,
  UTF-16, terminal escapes in names and paths, a file name that isn't UTF-8, a slow pipe, and closed
  standard input and output.
