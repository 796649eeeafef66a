// The water board's districts, and the pumps between them. None of this changes during a run, so
// every machine has it, including the spares.

import json { Json }
import ./links { link_receiver, link_sender }

pub type Units = Int where it >= 0
pub type DistrictId = Size
pub type PumpId = Size

// A link takes one record a step from one machine to another. Each pump's link has the pump's
// number. A pump that obeys a stop also has a twin, which is a link that takes orders upstream.
pub type LinkId = Size

// Steps are numbered from 1. A district that is "at step 0" hasn't taken one yet.
pub type Step = Size

pub data District {
  name: Text,
  start: Units,
  limit: Units,            // Water that is still above this after pumping spills out.
  target: Units = 0,       // The pumps only lift water that is above this.
  sea_pump: Units = 0,     // The most that it pumps out to sea in a step.
  rain: List<Units> = [],  // The rain in steps 1, 2, 3 and so on. Later steps are dry.
  pump_stop: PumpStop? = none,
}

District is Json { null_is_none = false }

// The levels at which a district stops the pumps into it, and lets them run again.
pub data PumpStop is Json { stop_at: Int, resume_at: Int }

// What a pump lifts in one step travels by canal, and arrives in the next step.
pub data Pump { from: DistrictId, to: DistrictId, rate: Units, exempt: Bool = false }

pub data Board { steps: Step, districts: List<District>, pumps: List<Pump> }
  where every pump in pumps { pump.from < districts.size and pump.to < districts.size }

pub fn District.rain_in(self, step: Step) -> Units {
  if 1 <= step <= @rain.size { @rain[step - 1] } else { 0 }
}

// Whether its stop is in force in the next step, given the level and the stop of the step before.
pub fn District.stops_pumps(self, level: Units, was_in_force: Bool) -> Bool {
  stop = @pump_stop else return false
  level >= stop.stop_at or (was_in_force and level > stop.resume_at)
}

pub fn Board.obeys(self, pump: PumpId) -> Bool {
  not @pumps[pump].exempt and @districts[@pumps[pump].to].pump_stop is not none
}

pub fn Board.twin(self, pump: PumpId) -> LinkId { @pumps.size + pump }

pub fn Board.is_twin(self, link: LinkId) -> Bool { link >= @pumps.size }

pub fn Board.sender(self, link: LinkId) -> DistrictId {
  if @is_twin(link) { @pumps[link - @pumps.size].to } else { @pumps[link].from }
}

pub fn Board.receiver(self, link: LinkId) -> DistrictId {
  if @is_twin(link) { @pumps[link - @pumps.size].from } else { @pumps[link].to }
}

// The pumps that fill a district, and then the twins that bring it orders.
pub fn Board.links_in(self, district: DistrictId) -> List<LinkId> {
  claim result == links.links_in(self, district)

  var pumps = List<LinkId>(), twins = List<LinkId>()
  for id, pump in @pumps {
    invariant pumps == range_list(0, id).filter(link => link_receiver(self, link) == district)
    invariant twins == range_list(@pumps.size, @pumps.size + id)
      .filter(link => link_receiver(self, link) == district)

    if pump.to == district { pumps.push(id) }
    if pump.from == district and @obeys(id) { twins.push(@twin(id)) }
  }

  prove range_list(0, 2 * @pumps.size)
    == range_list(0, @pumps.size) + range_list(@pumps.size, 2 * @pumps.size)
  pumps + twins
}

// The pumps that drain a district, in the order in which they get its water, and then the twins
// that take its orders.
pub fn Board.links_out(self, district: DistrictId) -> List<LinkId> {
  claim result == links.links_out(self, district)

  var pumps = List<LinkId>(), twins = List<LinkId>()
  for id, pump in @pumps {
    invariant pumps == range_list(0, id).filter(link => link_sender(self, link) == district)
    invariant twins == range_list(@pumps.size, @pumps.size + id)
      .filter(link => link_sender(self, link) == district)

    if pump.from == district { pumps.push(id) }
    if pump.to == district and @obeys(id) { twins.push(@twin(id)) }
  }

  prove range_list(0, 2 * @pumps.size)
    == range_list(0, @pumps.size) + range_list(@pumps.size, 2 * @pumps.size)
  pumps + twins
}

test "steps after the end of the rainfall are dry" {
  district = District { name: "A", start: 0, limit: 9, rain: [4, 7] }
  expect district.rain_in(1) == 4 and district.rain_in(2) == 7 and district.rain_in(3) == 0
}

test "a district's pumps are listed in the board's order" {
  district = District { name: "A", start: 0, limit: 9 }
  board = Board {
    steps: 1,
    districts: [district, district, district],
    pumps: [
      Pump { from: 0, to: 2, rate: 1 },
      Pump { from: 1, to: 2, rate: 1 },
      Pump { from: 0, to: 1, rate: 1 },
    ],
  }

  expect board.links_out(0) == [0, 2] and board.links_in(0).is_empty()
  expect board.links_in(2) == [0, 1] and board.links_out(2).is_empty()
}

test "only a pump that obeys has a twin" {
  plain = District { name: "A", start: 0, limit: 9 }
  board = Board {
    steps: 1,
    districts: [plain, District { ..plain, pump_stop: PumpStop { stop_at: 5, resume_at: 2 } }],
    pumps: [
      Pump { from: 0, to: 1, rate: 1, exempt: true },
      Pump { from: 0, to: 1, rate: 0 },
      Pump { from: 1, to: 0, rate: 1 },
    ],
  }

  expect board.links_out(0) == [0, 1] and board.links_in(1) == [0, 1]
  expect board.links_out(1) == [2, board.twin(1)] and board.links_in(0) == [2, board.twin(1)]
}
