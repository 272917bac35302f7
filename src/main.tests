// These tests run the real main on a simulated machine.
import server/scenarios { run_command }

fn with_tool(scene: fn()) { scenarios.run(main, autostart: false, scene) }

test "a run with no seed prints the one that repeats it" with scenarios {
  with_tool(() => {
    first = run_command("--candidates 300")
    expect first.exit_code == 0
    expect run_command("--candidates 300 --{first.stdout.lines()[0]}") == first
  })
}

test "a bad option is refused before any work" with scenarios {
  arguments = each("--candidates 0", "--seed -1", "--seed holly", "extra")
  with_tool(() => {
    refusal = run_command(arguments)
    expect (refusal.exit_code, refusal.stdout) == (2, "")
  })
}
