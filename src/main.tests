// These tests run the real main on a simulated machine.
import server/scenarios { run_command }

fn with_tool(scene: fn()) { scenarios.run(main, autostart: false, scene) }

test "it shows the chosen cat at the chosen width" with scenarios {
  with_tool(() => {
    lines = run_command("--cat domino --width 20").stdout.lines().map(line => Text(line))
    expect lines.size == 9 and lines[..8].all(line => line.size == 20)
    expect lines[8] == "Domino, a tuxedo cat"
  })
}
