// What it means for a flood history to agree with the undisturbed run.
import ./agreement { water_agrees }
import ./board { Board }
import ./floods { FloodHistory, Spell }
import ./lockstep { is_stopped, spilled, total_spilled }

pub spec fn history_agrees(board: Board, district: Int, history: FloodHistory, end: Int) -> Bool {
  opaque

  history.latest.step == end
    and water_agrees(board, district, history.latest)
    and stops_agree(board, district, history.stops, end)
    and spills_agree(board, district, history.spills, end)
}

// The spells cover just the steps up to `end` in which the district's stop was in force.
pub spec fn stops_agree(board: Board, district: Int, spells: [Spell], end: Int) -> Bool {
  are_apart(spells, end)
    and every step in 1..=end { covers(spells, step) == is_stopped(board, district, step) }
}

// The spells cover just the steps in which it spilled, and each has its total.
pub spec fn spills_agree(board: Board, district: Int, spells: [Spell], end: Int) -> Bool {
  are_apart(spells, end)
    and (every step in 1..=end { covers(spells, step) == (spilled(board, district, step) > 0) })
    and every spell in spells {
      spell.spilled
        == total_spilled(board, district, spell.last)
          - total_spilled(board, district, spell.first - 1)
    }
}

// They're in order, with at least one step between any two, and none goes past `end`.
pub spec fn are_apart(spells: [Spell], end: Int) -> Bool {
  (every spell in spells { 1 <= spell.first <= spell.last <= end })
    and every at in 1..spells.size { spells[at - 1].last + 1 < spells[at].first }
}

pub spec fn covers(spells: [Spell], step: Int) -> Bool {
  any spell in spells { spell.first <= step <= spell.last }
}
