# Writes a scenario's JSON, for the scripts that play large boards. It's loaded before the script's
# own awk program, which describes the board in any order and then calls print_scenario.

# `members` has its numbers, as in "start=30 limit=60".
function district(name, members,    pairs, count, at, pair) {
  add("districts", name)
  count = split(members, pairs, " ")
  for (at = 1; at <= count; at++) {
    split(pairs[at], pair, "=")
    set(name, pair[1], pair[2])
  }
}

function pump_stop(name, stop_at, resume_at) {
  add(name, sprintf("\"pump_stop\": {\"stop_at\": %d, \"resume_at\": %d}", stop_at, resume_at))
}

# Gives a district the rain for one more step.
function rain(name, units) { add(name " rain", units) }

function pump(from, to, rate) {
  add("pumps", sprintf("{\"from\": \"%s\", \"to\": \"%s\", \"rate\": %d}", from, to, rate))
}

function crash(name, at_tick, down_for) {
  add("crashes", sprintf("{\"district\": \"%s\", %s, %s}", name,
                         member("at_tick", at_tick), member("down_for", down_for)))
}

# Sets a number in "timing", in "network" or in the district that has this name.
function set(object, key, number) { add(object, member(key, number)) }

function print_scenario(steps,    at, name) {
  printf "{%s, \"districts\": [", member("steps", steps)
  for (at = 0; at < sizes["districts"]; at++) {
    name = items["districts", at]
    print_list(comma(at) "{\"name\": \"" name "\", ", name, ", ")
    print_list("\"rain\": [", name " rain", "]}")
  }

  print_list("], \"pumps\": [", "pumps", "], ")
  print_list("\"crashes\": [", "crashes", "], ")
  print_list("\"timing\": {", "timing", "}, ")
  print_list("\"network\": {", "network", "}}\n")
}

# In some awks, %d stops at 2^31.
function member(key, number) { return sprintf("\"%s\": %.0f", key, number) }

function add(list, item) { items[list, sizes[list]++] = item }

function comma(at) { return at == 0 ? "" : ", " }

function print_list(before, list, after,    at) {
  printf "%s", before
  for (at = 0; at < sizes[list]; at++) printf "%s%s", comma(at), items[list, at]
  printf "%s", after
}
