// These tests run the real main on a simulated machine.
import server/scenarios { CommandResult, run_command }

const lone = `{"steps": 2, "districts": [{"name": "A", "start": 3, "limit": 9}]}`

fn with_tool(scene: fn()) {
  scenarios.run(main, autostart: false, files: [("lone.json", lone)], scene)
}

test "a scenario comes from a file or from standard input" with scenarios {
  with_tool(() => {
    expect run_command("lone.json") == CommandResult { stdout: "1 district\n" }
    expect run_command("", input: lone) == run_command("lone.json")
  })
}

test "a bad scenario exits with 1, and a missing one with 2" with scenarios {
  with_tool(() => {
    expect run_command("", input: `{"steps": 1, "districts": []}`)
      == CommandResult { exit_code: 1, stderr: "districts: there are no districts\n" }
    expect run_command("x")
      == CommandResult { exit_code: 2, stderr: "districts: \"x\": no such file or folder\n" }
  })
}
