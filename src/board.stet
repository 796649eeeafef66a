// The water board's districts, and the pumps between them. None of this changes during a run, so
// every machine has it, including the spares.

import json { Json }
import ./lockstep

pub type Units = Int where it >= 0
pub type DistrictId = Size
pub type PumpId = Size

// A link takes one record a step from one machine to another. Each pump's link has the pump's
// number.
pub type LinkId = Size

// Steps are numbered from 1. A district that is "at step 0" hasn't taken one yet.
pub type Step = Size

pub data District {
  name: Text,
  start: Units,
  limit: Units,            // Water that is still above this after pumping spills out.
  target: Units = 0,       // The pumps only lift water that is above this.
  sea_pump: Units = 0,     // The most that it pumps out to sea in a step.
  rain: List<Units> = [],  // The rain in steps 1, 2, 3 and so on. Later steps are dry.
  pump_stop: PumpStop? = none,
}

District is Json { null_is_none = false }

// The levels at which a district stops the pumps into it, and lets them run again.
pub data PumpStop is Json { stop_at: Int, resume_at: Int }

// What a pump lifts in one step travels by canal, and arrives in the next step.
pub data Pump { from: DistrictId, to: DistrictId, rate: Units }

pub data Board { steps: Step, districts: List<District>, pumps: List<Pump> }
  where every pump in pumps { pump.from < districts.size and pump.to < districts.size }

pub fn District.rain_in(self, step: Step) -> Units {
  if 1 <= step <= @rain.size { @rain[step - 1] } else { 0 }
}

// Whether its stop is in force in the next step, given the level and the stop of the step before.
pub fn District.stops_pumps(self, level: Units, was_in_force: Bool) -> Bool {
  stop = @pump_stop else return false
  level >= stop.stop_at or (was_in_force and level > stop.resume_at)
}

// The pumps that fill a district.
pub fn Board.inlets(self, district: DistrictId) -> List<PumpId> {
  claim result == lockstep.inlets(self, district)

  @pumps_where(pump => pump.to == district)
}

// The pumps that drain a district, in the order in which they get its water.
pub fn Board.outlets(self, district: DistrictId) -> List<PumpId> {
  claim result == lockstep.outlets(self, district)

  @pumps_where(pump => pump.from == district)
}

fn Board.pumps_where(self, is_wanted: fn(Pump) -> Bool) -> List<PumpId> {
  var found = List<PumpId>()
  for id, pump in @pumps {
    if is_wanted(pump) { found.push(id) }
  }

  found
}

test "steps after the end of the rainfall are dry" {
  district = District { name: "A", start: 0, limit: 9, rain: [4, 7] }
  expect district.rain_in(1) == 4 and district.rain_in(2) == 7 and district.rain_in(3) == 0
}

test "a district's pumps are listed in the board's order" {
  district = District { name: "A", start: 0, limit: 9 }
  board = Board {
    steps: 1,
    districts: [district, district, district],
    pumps: [
      Pump { from: 0, to: 2, rate: 1 },
      Pump { from: 1, to: 2, rate: 1 },
      Pump { from: 0, to: 1, rate: 1 },
    ],
  }

  expect board.outlets(0) == [0, 2] and board.inlets(0).is_empty()
  expect board.inlets(2) == [0, 1] and board.outlets(2).is_empty()
}
