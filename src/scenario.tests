const two_districts = `
  "districts": [
    {"name": "A", "start": 3, "limit": 9, "rain": [1, 2]},
    {"name": "B", "start": 0, "limit": 5, "target": 1, "sea_pump": 2}
  ]
  `

// A scenario of districts A and B, with some more members.
fn with_members(members: Str) -> Text { "\{\"steps\": 4, {two_districts}, {members}}" }

fn with_districts(districts: Str) -> Text { "\{\"steps\": 4, \"districts\": [{districts}]}" }

fn refusal(source: Str) -> Text {
  _ = parse(source) catch e { return e.reason }
  "accepted"
}

test "pumps name their districts" {
  board = parse(with_members(`"pumps": [{"from": "B", "to": "A", "rate": 7}]`)).board
  expect board.steps == 4
  expect board.districts[0] == District { name: "A", start: 3, limit: 9, rain: [1, 2] }
  expect board.districts[1] == District { name: "B", start: 0, limit: 5, target: 1, sea_pump: 2 }
  expect board.pumps == [Pump { from: 1, to: 0, rate: 7 }]
}

test "a pump has to join two different districts" {
  expect refusal(with_members(`"pumps": [{"from": "A", "to": "C", "rate": 1}]`))
    == "no district is named C"
  expect refusal(with_members(`"pumps": [{"from": "A", "to": "A", "rate": 1}]`))
    == "a pump leads from A to itself"
}

test "districts that make no sense are refused" {
  expect refusal(with_districts("")) == "there are no districts"
  expect refusal(with_districts(`{"name": "A", "start": 2, "limit": 1}`))
    == "A starts above its limit"
  expect refusal(with_districts(`{"name": "A", "start": 0, "limit": 1, "target": 2}`))
    == "A has a target above its limit"

  twin = `{"name": "A", "start": 0, "limit": 1}`
  expect refusal(with_districts("{twin}, {twin}")) == "two districts are named A"
}

fn with_stop(stop: Str) -> Text {
  with_districts(`{"name": "A", "start": 0, "target": 2, "limit": 4, "pump_stop": ` + stop + "}")
}

test "a pump stop's levels have to lie in order, from the target to the limit" {
  resume_at = each(-1..=5)
  stop_at = each(-1..=5)
  is_in_order = (resume_at, stop_at) is (2, 3) | (2, 4) | (3, 4)
  expect refusal(with_stop("\{\"stop_at\": {stop_at}, \"resume_at\": {resume_at}}"))
    == if is_in_order {
      "accepted"
    } else {
      "A's pump stop needs target <= resume_at < stop_at <= limit"
    }
}

test "a pump stop has both numbers, and nothing else" {
  stop =
    each(`{"stop_at": 4}`, `{"resume_at": 2}`, `{"stop_at": 4, "resume_at": 2, "x": 1}`, "null")
  expect refusal(with_stop(stop)).contains("districts[0].pump_stop")
}

test "a name has to be printable" {
  name = each("", " ", `a\nb`, `\u001b[2J`)
  expect refusal(with_districts("\{\"name\": \"{name}\", \"start\": 0, \"limit\": 1}"))
    == "district 1 needs a name that can be printed on one line"
}

fn with_names(names: [Str]) -> Text {
  with_districts(names.map(name => json.encode(District { name, start: 0, limit: 1 })).join(","))
}

test "a name is repeated even if its accent is typed another way" {
  expect refusal(with_names(["Frysl\u{e2}n", "Frysla\u{302}n"]))
    == "two districts are named Frysla\u{302}n"
}

test "no space, invisible character or other way of typing a letter makes a new name" {
  for code in 0..0x110000 {
    char = Char.of(u32(code)) else continue
    typed = "{char}"
    if char.is_space() or unicode.is_default_ignorable(char) {
      expect refusal(with_names([typed])) != "accepted"
      expect refusal(with_names(["De Hoek", "{typed}De {typed}Hoek{typed}"])) != "accepted"
    } else if unicode.nfd(typed) != typed {
      expect refusal(with_names([typed, unicode.nfd(typed)])).starts_with("two districts are named")
    }
  }
}

test "pumps and crashes find a district however its name is typed" {
  source = `
    {
      "steps": 1,
      "districts": [
        {"name": "De Hoek", "start": 0, "limit": 1},
        {"name": "Frysl\u00e2n", "start": 0, "limit": 1}
      ],
      "pumps": [{"from": "De\u00a0Hoek", "to": "Frysla\u0302n", "rate": 1}],
      "crashes": [{"district": "Frysla\u0302n ", "at_tick": 1, "down_for": 1}]
    }
    `
  given = parse(source)
  expect given.board.pumps == [Pump { from: 0, to: 1, rate: 1 }] and given.crashes[0].district == 1
}

test "names that can be told apart are different" {
  expect refusal(with_names(["De Hoek", "de hoek", "DeHoek", "De Ho\u{eb}k"])) == "accepted"
}

test "water comes in whole units that can be added up" {
  rain = each("-1", "0.5")
  expect refusal(
    with_districts("\{\"name\": \"A\", \"start\": 0, \"limit\": 1, \"rain\": [{rain}]}")
  ).contains("districts[0].rain[0]")
  expect refusal(
    with_districts(`{"name": "A", "start": 0, "limit": 1, "rain": [9223372036854775807]}`)
  ) == "accepted"
  expect refusal(
    with_districts(`{"name": "A", "start": 1, "limit": 1, "rain": [9223372036854775807]}`)
  ) == "the starting water and the rain add up to more than 9223372036854775807 units"
}

test "a misspelled member is refused" {
  expect refusal(with_members(`"pump": []`)).contains("pump")
}

test "timing and the network have defaults, and are checked" {
  given = parse(with_members(`"timing": {"ticks_per_save": 7}, "network": {"loss_percent": 99}`))
  expect given.timing == Timing { ticks_per_save: 7 }
  expect given.network == Conditions { loss_percent: 99 }
  expect refusal(with_members(`"timing": {"ticks_per_step": 0}`)).contains("timing.ticks_per_step")
  expect refusal(with_members(`"network": {"loss_percent": 100}`)).contains("network.loss_percent")
  expect refusal(with_members(`"network": {"max_delay": null}`)).contains("network.max_delay")
  expect refusal(with_members(`"network": {"min_delay": 2, "max_delay": 1}`))
    .contains("min_delay is above max_delay")
}

test "a network that's accepted still is, whichever of its members are left out" (
  conditions: Conditions,
  is_kept: [Bool; 5],
) {
  var members = List<Text>()
  for at, member in json.encode(conditions).trim_prefix("\{").trim_suffix("}").split(',').list() {
    if is_kept[at] { members.push(member) }
  }

  expect refusal(with_members("\"network\": \{{members.join(",")}}")) == "accepted"
}

fn with_crashes(second_district: Str, second_tick: Int) -> Text {
  first = `{"district": "A", "at_tick": 10, "down_for": 5}`
  second = "\{\"district\": \"{second_district}\", \"at_tick\": {second_tick}, \"down_for\": 1}"
  with_members("\"crashes\": [{second}, {first}]")
}

test "crashes may be listed in any order, but a district has to be up to crash" {
  expect parse(with_crashes("A", 15)).crashes == [
    Crash { district: 0, at_tick: 10, down_for: 5 },
    Crash { district: 0, at_tick: 15, down_for: 1 },
  ]
  expect refusal(with_crashes("B", 14)) == "accepted"
  expect refusal(with_crashes("A", 14)) == "A can't crash at tick 14, as it's already down"
  expect refusal(with_crashes("A", 10)) == "A can't crash at tick 10, as it's already down"
  expect refusal(with_crashes("C", 14)) == "no district is named C"
}

fn with_outage(down_for: Int) -> Text {
  with_members("\"crashes\": [\{\"district\": \"B\", \"at_tick\": 5, \"down_for\": {down_for}}]")
}

test "a spare has to take over at a tick that can be counted" {
  last_tick = 1 << 56
  expect refusal(with_outage(last_tick - 5)) == "accepted"
  expect refusal(with_outage(each(last_tick - 4, last_tick)))
    == "B would be down past the last tick that can be counted"
}

const ring: [u8] = embed "../examples/ring.json"

test "a damaged file is read or refused, and never causes a panic" (position: u16, new_byte: u8?) {
  var source = copy ring
  index = Int(position) % source.size
  if new_byte is some(byte) { source[index] = byte } else { source.truncate(index) }
  _ = parse(source) catch invalid { expect not invalid.reason.is_empty() }
}
