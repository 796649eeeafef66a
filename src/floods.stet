// The spells in which one district had a pump stop or spilled, for the flood report.
import ./agreement { water_agrees }
import ./board { Board, District, PumpStop, Step, Units }
import ./spells { are_apart, covers, history_agrees }
import ./water { Water }

// An unbroken run of steps. A spell of spilling also has the total that spilled.
pub data Spell { first: Step, last: Step, spilled: Units = 0 }

pub type FloodHistory {
  pub readonly latest: Water,  // The district after the latest step that was noted.
  pub readonly stops: List<Spell> = [],
  pub readonly spills: List<Spell> = [],
}

pub fn FloodHistory.new(district: District) -> FloodHistory {
  FloodHistory { latest: Water.at_start(district) }
}

// Call this once for each step, in order, and so not for a replay.
pub fn FloodHistory.note_step(edit self, water: Water) {
  claim every board: Board, district: Int {
    if history_agrees(board, district, old self, water.step - 1)
        and water_agrees(board, district, water) {
      history_agrees(board, district, self, water.step)
    }
  }

  spilled = water.spilled - @latest.spilled
  if @latest.stops_pumps { add_step(edit @stops, water.step, spilled: 0) }
  if spilled > 0 { add_step(edit @spills, water.step, spilled) }
  @latest = water
}

fn add_step(edit spells: List<Spell>, step: Step, spilled: Units) {
  claim if step >= 1 and are_apart(old spells, step - 1) {
    are_apart(spells, step) and every other: Int {
      covers(spells, other) == (other == step or covers(old spells, other))
    }
  }

  if edit spells.last() is some(spell) and spell.last == step - 1 {
    spell.last = step
    spell.spilled += spilled
  } else {
    spells.push(Spell { first: step, last: step, spilled })
  }
}

fn history_of(district: District) -> FloodHistory {
  var history = FloodHistory.new(district), water = Water.at_start(district)
  for _ in district.rain {
    _ = water.advance(district, 0, [])
    history.note_step(water)
  }

  history
}

test "a step in which nothing spills ends a spell, even if the district stays full" {
  history = history_of(District { name: "A", start: 8, limit: 9, rain: [1, 2, 3, 0, 4] })
  expect history.spills
    == [Spell { first: 2, last: 3, spilled: 5 }, Spell { first: 5, last: 5, spilled: 4 }]
}

test "a stop begins after the level reaches stop_at, and ends after it's down to resume_at" {
  // From step 0 on, the levels are 7, 6, 5, 6, 7, 6, 5 and 7.
  history = history_of(District {
    name: "A",
    start: 7,
    limit: 9,
    sea_pump: 1,
    rain: [0, 0, 2, 2, 0, 0, 3],
    pump_stop: PumpStop { stop_at: 7, resume_at: 5 },
  })

  expect history.stops == [Spell { first: 1, last: 2 }, Spell { first: 5, last: 6 }]
}
