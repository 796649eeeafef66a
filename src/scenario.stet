// Reads a scenario from its JSON file. Every number and name is checked here, where it comes in.
import json { Json }
import unicode
import ./board { Board, District, DistrictId, Pump, Step, Units }
import ./network { Conditions, Tick, Ticks }

pub data Scenario {
  board: Board,
  timing: Timing = Timing {},
  network: Conditions = Conditions {},
  crashes: List<Crash> = [],  // in order of time
}

pub type StepCount = Int where it >= 1

pub data Timing is Json {
  ticks_per_step: Ticks = 10,  // The rain of step n is known at n times this many ticks.
  steps_per_checkpoint: StepCount = 5,
  ticks_per_save: Ticks = 3,  // How long a checkpoint takes to become durable.
  ticks_per_report: Ticks = 5,
}

pub data Crash { district: DistrictId, at_tick: Ticks, down_for: Ticks }

// The tick at which a spare machine takes over.
pub fn Crash.takeover_tick(self) -> Int { @at_tick + @down_for }

pub data Invalid { reason: Text }

// The file refers to districts by their names.
data ScenarioFile is Json {
  steps: Step,
  districts: List<District>,
  pumps: List<PumpEntry> = [],
  timing: Timing = Timing {},
  network: Conditions = Conditions {},
  crashes: List<CrashEntry> = [],
}

data PumpEntry is Json { from: Text, to: Text, rate: Units, exempt: Bool = false }
data CrashEntry is Json { district: Text, at_tick: Ticks, down_for: Ticks }

pub fn parse(source: [u8]) -> Scenario {
  file = json.decode_strict<ScenarioFile>(source) catch e { fail Invalid { reason: "{e}" } }
  ids = number_districts(file.districts)
  check_total_water(file.districts)
  pumps = file.pumps.map(entry => resolve_pump(entry, ids))
  Scenario {
    board: Board { steps: file.steps, districts: file.districts, pumps },
    timing: file.timing,
    network: file.network,
    crashes: resolve_crashes(file.crashes, ids),
  }
}

fn number_districts(districts: [District]) -> Map<Text, DistrictId> {
  if districts.is_empty() { fail Invalid { reason: "there are no districts" } }

  var ids = Map<Text, DistrictId>()
  for id, district in districts {
    name = district.name
    key = name_key(name)
    if key.is_empty() or name.chars.any(char => char.is_unsafe_to_print() or char is '\n' | '\t') {
      fail Invalid { reason: "district {id + 1} needs a name that can be printed on one line" }
    }

    if ids.has(key) { fail Invalid { reason: "two districts are named {name}" } }
    if district.start > district.limit { fail Invalid { reason: "{name} starts above its limit" } }
    if district.target > district.limit {
      fail Invalid { reason: "{name} has a target above its limit" }
    }

    if district.pump_stop is some(stop)
        and not (district.target <= stop.resume_at < stop.stop_at <= district.limit) {
      fail Invalid { reason: "{name}'s pump stop needs target <= resume_at < stop_at <= limit" }
    }

    ids[key] = id
  }

  ids
}

// Names are the same if they differ only in spacing, in invisible characters or in how an accent is
// typed. Unlike with `unicode.name_key`, case counts.
fn name_key(name: Str) -> Text {
  var visible = ""
  for char in name.chars {
    if not unicode.is_default_ignorable(char) { visible.push_char(char) }
  }

  unicode.nfc(unicode.words(visible).join(" "))
}

// No amount in a run can exceed all the water that there is, so none overflows if this sum doesn't.
fn check_total_water(districts: [District]) {
  var total = 0
  for district in districts {
    total = add_water(total, district.start)
    for rain in district.rain { total = add_water(total, rain) }
  }
}

fn add_water(total: Int, units: Units) -> Int {
  total.checked_add(units) else fail Invalid {
    reason: "the starting water and the rain add up to more than {Int.max_value()} units",
  }
}

fn resolve_pump(entry: PumpEntry, ids: Map<Text, DistrictId>) -> Pump {
  from = find_district(entry.from, ids)
  to = find_district(entry.to, ids)
  if from == to {
    fail Invalid { reason: "a pump leads from {entry.from} to itself" }
  }

  Pump { from, to, rate: entry.rate, exempt: entry.exempt }
}

fn resolve_crashes(entries: [CrashEntry], ids: Map<Text, DistrictId>) -> List<Crash> {
  var crashes = List<Crash>(), up_again_at = List.filled(ids.size, 0)
  for entry in entries.sorted_by(entry => entry.at_tick) {
    CrashEntry { district: name, at_tick, down_for } = entry
    district = find_district(name, ids)
    if at_tick < up_again_at[district] {
      fail Invalid { reason: "{name} can't crash at tick {at_tick}, as it's already down" }
    }

    crash = Crash { district, at_tick, down_for }
    up_again_at[district] = Tick.of(crash.takeover_tick())
      else fail Invalid { reason: "{name} would be down past the last tick that can be counted" }

    crashes.push(crash)
  }

  crashes
}

fn find_district(name: Str, ids: Map<Text, DistrictId>) -> DistrictId {
  ids.get(name_key(name)) else fail Invalid { reason: "no district is named {name}" }
}
