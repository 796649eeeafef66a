// The example in README.md runs as it's shown.
import server/scenarios { run_command }
import ../main { with_tool }

const readme: Str = embed "../../README.md"
const polder: Str = embed "../../examples/polder.json"

fn as_block(text: Str) -> Text {
  lines = text.lines().map(line => if line.is_empty() { "\n" } else { "    {line}\n" })
  "\n\n{lines.join("")}\n"
}

test "README.md shows its example's scenario, and all that it prints" with scenarios {
  with_tool(() => {
    ran = run_command("", input: polder)
    expect ran.exit_code == 0 and ran.stderr == ""
    expect readme.contains(as_block(polder)) and readme.contains(as_block(ran.stdout))
  })
}
