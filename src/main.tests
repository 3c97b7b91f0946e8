// These tests run the real main on a simulated machine.
import server/scenarios { CommandResult, run_command }

fn with_tool(scene: fn()) { scenarios.run(main, autostart: false, scene) }

test "describes the plate" with scenarios {
  with_tool(() => {
    expect run_command("--plate 96") == CommandResult { stdout: "8x12 plate, with 36 edge wells\n" }
    expect run_command("--plate 97").exit_code == 2
  })
}
