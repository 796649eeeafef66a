# Reviews

## 2027-01-08, of commit 946d064

One bug, of speed. No wrong answer, lost water, stuck run or panic was found.

### Bug: a large board takes minutes if its ticks are milliseconds and its delays vary

The input is a dry year of hourly steps for 400 polders and one boezem. Ticks are milliseconds,
reports go every 15 minutes, and a message takes up to 5 seconds. Nothing crashes or is lost.

    python3 - > tmp/slow.json <<'END'
    import json
    names = [f"P{i}" for i in range(400)]
    print(json.dumps({
      "steps": 8760,
      "districts": [{"name": n, "start": 30, "target": 30, "limit": 60} for n in names]
        + [{"name": "B", "start": 90, "target": 90, "limit": 120, "sea_pump": 5 * len(names),
            "pump_stop": {"stop_at": 110, "resume_at": 100}}],
      "pumps": [{"from": n, "to": "B", "rate": 5} for n in names],
      "timing": {"ticks_per_step": 3600000, "ticks_per_save": 3000, "ticks_per_report": 900000},
      "network": {"max_delay": 5000}}))
    END
    tmp/main tmp/slow.json --every 1000

- **Right answer:** the output in 20 seconds or so. README.md says that ticks in which nothing
  happens cost nothing, if `ticks_per_report` is raised too. The same year in seconds, with those
  four times divided by 1,000, sends 41 million messages in 16 s. In milliseconds with a `max_delay`
  of 1, it sends 35 million in 8 s.
- **What it did:** it took 4 min 11 s for 42 million messages. The water balance was right. With 50,
  100 and 200 polders it took 5, 15 and 67 s, so twice the board takes about four times as long.
  With 400 polders, rain and no pump stop, it took 2 min 14 s for 21 million messages.

Each time is from one run, with up to four running at once on four cores.

### For the owner to decide

README.md or NOTES.md names each of these, so they aren't counted as bugs. Each changes this
scenario, in which A waits 0 ticks and B waits 1.

    {"steps": 300,
     "districts": [{"name": "A", "start": 5, "target": 5, "limit": 9},
                   {"name": "B", "start": 0, "limit": 9, "sea_pump": 9,
                    "pump_stop": {"stop_at": 8, "resume_at": 4}}],
     "pumps": [{"from": "A", "to": "B", "rate": 2}],
     "timing": {"ticks_per_step": 60},
     "crashes": [{"district": "B", "at_tick": 30, "down_for": 14400}]}

1. **Should a polder at its target wait when rain is coming?** Give A `"rain": [0, 1]`, and it waits
   14,311 ticks to take step 2. The ticket says that it takes that step when it's due. That would
   let a crash change the levels, which an earlier ticket forbids. This is NOTES.md's open question.
2. **Should a dry polder with an inlet from its boezem wait?** Add a pump from B to A, even of rate
   0, and A waits 14,312 ticks for its flows. That's as the ticket says, but such a polder gains
   nothing from it.
3. **Should a spare ask again when its sender comes back?** Remove the stop, set `ticks_per_report`
   to 900, and crash A too, at tick 14431 for 1 tick. B's spare then waits 901 ticks, and not 1.
4. **Should a run warn that its reports are too rare for its losses?** Remove the stop and the
   crash, and set 1,440 steps, `ticks_per_report` 900 and `loss_percent` 30. The last step is due at
   tick 86,400, but the run ends at 156,602, and A's log reaches 811 records.
5. **Should "caught up" mean back on time?** Unchanged, the scenario prints `tick 14430: it caught
   up`, when B is at step 0 and step 240 is due. Nothing says when B is back on time.

### What was tried

- 8,000 random scenarios, against a separate model of the water in Python. They had up to 9
  districts and 120 steps, stops, dry spells, overlapping and back-to-back crashes, and up to 99%
  loss. Every level, total and flood report matched.
- The 3,980 of those that had a fixed delay and no loss, against a model of the timing too. Every
  wait, replay, log size, checkpoint count, crash story and count of messages sent matched.
- 3,000 scenarios with no loss, at most one crash and very rare reports. Nobody had to wait for a
  second regular report.
- Empty, cut, doubled and deeply nested JSON, repeated members, a byte order mark, bad UTF-8, odd
  names, bad options, a link, a folder, a full disk, and the program piped into itself.
- Water and rates of 2^63 - 1, times around 2^56, 40,000 districts, and a year with 1,000 polders.
