const two_districts = `
  "districts": [
    {"name": "A", "start": 3, "limit": 9, "rain": [1, 2]},
    {"name": "B", "start": 0, "limit": 5, "target": 1, "sea_pump": 2}
  ]
  `

// A scenario of districts A and B, with some more members.
fn with_members(members: Str) -> Text { "\{\"steps\": 4, {two_districts}, {members}}" }

fn with_districts(districts: Str) -> Text { "\{\"steps\": 4, \"districts\": [{districts}]}" }

fn refusal(source: Str) -> Text {
  _ = parse(source) catch e { return e.reason }
  "accepted"
}

test "pumps name their districts" {
  board = parse(with_members(`"pumps": [{"from": "B", "to": "A", "rate": 7}]`)).board
  expect board.steps == 4
  expect board.districts[0] == District { name: "A", start: 3, limit: 9, rain: [1, 2] }
  expect board.districts[1] == District { name: "B", start: 0, limit: 5, target: 1, sea_pump: 2 }
  expect board.pumps == [Pump { from: 1, to: 0, rate: 7 }]
}

test "a pump has to join two different districts" {
  expect refusal(with_members(`"pumps": [{"from": "A", "to": "C", "rate": 1}]`))
    == "no district is named C"
  expect refusal(with_members(`"pumps": [{"from": "A", "to": "A", "rate": 1}]`))
    == "a pump leads from A to itself"
}

test "districts that make no sense are refused" {
  expect refusal(with_districts("")) == "there are no districts"
  expect refusal(with_districts(`{"name": "A", "start": 2, "limit": 1}`))
    == "A starts above its limit"
  expect refusal(with_districts(`{"name": "A", "start": 0, "limit": 1, "target": 2}`))
    == "A has a target above its limit"

  twin = `{"name": "A", "start": 0, "limit": 1}`
  expect refusal(with_districts("{twin}, {twin}")) == "two districts are named A"
}

test "a name has to be printable" {
  name = each("", " ", `a\nb`, `\u001b[2J`)
  expect refusal(with_districts("\{\"name\": \"{name}\", \"start\": 0, \"limit\": 1}"))
    == "district 1 needs a name that can be printed on one line"
}

test "water comes in whole units that can be added up" {
  rain = each("-1", "0.5")
  expect refusal(
    with_districts("\{\"name\": \"A\", \"start\": 0, \"limit\": 1, \"rain\": [{rain}]}")
  ).contains("districts[0].rain[0]")
  expect refusal(
    with_districts(`{"name": "A", "start": 0, "limit": 1, "rain": [9223372036854775807]}`)
  ) == "accepted"
  expect refusal(
    with_districts(`{"name": "A", "start": 1, "limit": 1, "rain": [9223372036854775807]}`)
  ) == "the starting water and the rain add up to more than 9223372036854775807 units"
}

test "a misspelled member is refused" {
  expect refusal(with_members(`"pump": []`)).contains("pump")
}
