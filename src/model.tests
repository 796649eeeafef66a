// Generated boards, and a plain model of what their water does. The model moves one unit at a
// time on a single machine, and calls none of the program's rules.
import ./board { Board, District, Pump, PumpStop }

pub type Few = Int where 0 <= it <= 9

// Names a district, by its remainder if the board has fewer than six.
pub type Place = Int where 0 <= it <= 5

pub data DistrictSketch {
  start: Few,
  target: Few,
  room: Few,
  sea_pump: Few,
  rain: [Few; 6],
  stop: (Few, Few)?,
}

pub data PumpSketch { from: Place, to: Place, rate: Few, exempt: Bool }

pub data BoardSketch {
  first: DistrictSketch,
  others: [DistrictSketch?; 5],
  pumps: [PumpSketch?; 10],
}

// The drawn numbers pick two levels from the target to the limit, by their remainders.
fn DistrictSketch.pump_stop(self, limit: Int) -> PumpStop? {
  (low, gap) = try @stop
  if limit == @target { return none }
  resume_at = @target + low % (limit - @target)
  PumpStop { resume_at, stop_at: resume_at + 1 + gap % (limit - resume_at) }
}

// The rain repeats for as long as the run lasts, apart from the last two steps.
pub fn BoardSketch.board(self, steps: Size) -> Board {
  var sketches: List<DistrictSketch> = [@first]
  sketches.append(@others.filter_map(sketch => sketch))
  count = sketches.size
  districts = List.filled_by(count, id => {
    sketch = sketches[id]
    limit = max(sketch.start, sketch.target) + sketch.room
    District {
      name: "D{id}",
      start: sketch.start,
      limit,
      target: sketch.target,
      sea_pump: sketch.sea_pump,
      rain: List.filled_by(max(steps - 2, 0), step => sketch.rain[step % 6]),
      pump_stop: sketch.pump_stop(limit),
    }
  })

  pumps = @pumps.filter_map(pump => pump).map(pump => Pump {
    from: pump.from % count,
    to: pump.to % count,
    rate: pump.rate,
    exempt: pump.exempt,
  })

  Board { steps, districts, pumps: pumps.filter(pump => pump.from != pump.to) }
}

pub fn obeys(board: Board, pump: Pump) -> Bool {
  board.districts[pump.to].pump_stop is not none and not pump.exempt
}

// The pumps, and then a twin that points upstream for each one that obeys a stop.
pub fn pumps_and_twins(board: Board) -> List<Pump> {
  obeying = board.pumps.filter(pump => obeys(board, pump))
  board.pumps + obeying.map(pump => Pump { from: pump.to, to: pump.from, rate: 0 })
}

// The whole board at the end of a step. `canals` has what each pump lifted in that step, and
// `could_lift` whether it would have lifted anything if it were let run. `spills` has what each
// district spilled in it, and `stops` whether its stop was in force in it.
pub data Snapshot {
  levels: List<Int>,
  canals: List<Int>,
  could_lift: List<Bool>,
  spills: List<Int>,
  stops: List<Bool>,
  rain: Int,
  to_sea: Int,
  outflow: Int,
}

// Returns a snapshot for each step from 0 to the last.
pub fn undisturbed(board: Board) -> List<Snapshot> {
  var now = Snapshot {
    levels: board.districts.map(district => district.start),
    canals: List.filled(board.pumps.size, 0),
    could_lift: List.filled(board.pumps.size, false),
    spills: List.filled(board.districts.size, 0),
    stops: List.filled(board.districts.size, false),
    rain: 0,
    to_sea: 0,
    outflow: 0,
  }

  var history: List<Snapshot> = [now]
  for step in 0..board.steps {
    for id, district in board.districts {
      stop = district.pump_stop else continue
      if now.levels[id] <= stop.resume_at { now.stops[id] = false }
      if now.levels[id] >= stop.stop_at { now.stops[id] = true }
    }

    for id, pump in board.pumps { now.levels[pump.to] += replace(edit now.canals[id], 0) }
    for id, district in board.districts {
      rain = district.rain.get(step) else 0
      now.levels[id] += rain
      now.rain += rain
      to_sea = lift(edit now.levels[id], district.target, district.sea_pump)
      now.to_sea += to_sea
      now.outflow += to_sea
    }

    for id, pump in board.pumps {
      target = board.districts[pump.from].target
      now.could_lift[id] = now.levels[pump.from] > target and pump.rate > 0
      if now.stops[pump.to] and not pump.exempt { continue }
      now.canals[id] = lift(edit now.levels[pump.from], target, pump.rate)
    }

    for id, district in board.districts {
      now.spills[id] = lift(edit now.levels[id], district.limit, Int.max_value())
      now.outflow += now.spills[id]
    }

    history.push(now)
  }

  history
}

fn lift(edit level: Int, floor: Int, most: Int) -> Int {
  var lifted = 0
  while level > floor and lifted < most {
    level -= 1
    lifted += 1
  }

  lifted
}
