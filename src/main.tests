// These tests run the real main on a simulated machine.
import server/scenarios { CommandResult, run_command }

const one_hike = `{"type":"Feature","properties":{"name":"Lake"},"geometry":{"type":"LineString","coordinates":[[8,47,900],[8.001,47,910]]}}`

fn with_tool(scene: fn()) {
  scenarios.run(main, autostart: false, files: [("in", one_hike), ("bad", "[]")], scene)
}

test "each hike is listed with its length" with scenarios {
  with_tool(() => {
    expect run_command("in") == CommandResult { stdout: "\"Lake\": 76 m\n" }
  })
}

test "input that can't be used exits with 1, and a wrong command line with 2" with scenarios {
  with_tool(() => {
    expect run_command("x")
      == CommandResult { exit_code: 1, stderr: "trailnet: \"x\": no such file or folder\n" }
    expect run_command("bad").exit_code == 1
    expect run_command("").exit_code == 2
  })
}
