// The water in one district, and what a step does to it. A step depends only on its arguments,
// which is why replaying it gives the same flows again.
import ./board { District, Step, Units }

// `rain`, `outflow` and `spilled` are totals since the start of the run.
pub data Water {
  step: Step,
  level: Units,
  rain: Units,
  outflow: Units,
  spilled: Units = 0,         // The part of the outflow that didn't go to sea.
  stops_pumps: Bool = false,  // The district's stop is in force in the next step.
}

pub fn Water.at_start(district: District) -> Water {
  stops_pumps = district.stops_pumps(district.start, was_in_force: false)
  Water { step: 0, level: district.start, rain: 0, outflow: 0, stops_pumps }
}

// Takes the next step, in which `inflow` arrives by canal. Returns what each of the district's
// pumps lifts, given their rates.
pub fn Water.advance(edit self, district: District, inflow: Units, rates: [Units]) -> List<Units> {
  claim 0 <= @level <= district.limit
  claim @level + @outflow - @rain + result.sum() == old @level + old @outflow - old @rain + inflow

  rain = district.rain_in(@step + 1)
  gathered = @level + rain + inflow
  surplus = max(gathered - district.target, 0)
  to_sea = min(surplus, district.sea_pump)
  flows = share_out(surplus - to_sea, rates)
  remaining = gathered - to_sea - flows.sum()
  spilled = max(remaining - district.limit, 0)
  level = remaining - spilled
  self = Water {
    step: @step + 1,
    level,
    rain: @rain + rain,
    outflow: @outflow + to_sea + spilled,
    spilled: @spilled + spilled,
    stops_pumps: district.stops_pumps(level, @stops_pumps),
  }

  flows
}

// Each pump lifts as much as it can of what the earlier ones left.
fn share_out(surplus: Units, rates: [Units]) -> List<Units> {
  claim result.size == rates.size
  claim result.sum() == min(surplus, rates.sum())
  claim every at, flow in result { flow == max(min(surplus - rates[..at].sum(), rates[at]), 0) }

  var left = surplus, flows = List<Units>()
  for rate in rates {
    flow = min(left, rate)
    flows.push(flow)
    left -= flow
  }

  flows
}

const polder = District { name: "A", start: 10, limit: 20, target: 8, sea_pump: 3, rain: [5, 40] }

test "the sea pump goes first, and the others follow in order" {
  var water = Water.at_start(polder)
  expect water.advance(polder, 1, [4, 4, 4]) == [4, 1, 0]
  expect water == Water { step: 1, level: 8, rain: 5, outflow: 3 }
}

test "what the pumps can't keep under the limit spills" {
  var water = Water { step: 1, level: 8, rain: 5, outflow: 3 }
  expect water.advance(polder, 0, [4]) == [4]
  expect water == Water { step: 2, level: 20, rain: 45, outflow: 3 + 3 + 21, spilled: 21 }
}

test "nothing is pumped from below the target" {
  var water = Water { step: 2, level: 5, rain: 0, outflow: 0 }
  expect water.advance(polder, 2, [4]) == [0]
  expect water == Water { step: 3, level: 7, rain: 0, outflow: 0 }
}
