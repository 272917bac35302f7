// These tests run the real main on a simulated machine. Rendering is slow there, so test/ has the
// checks on finished sheets.
import server/scenarios { CommandResult, run_command }

fn with_tool(scene: fn()) {
  scenarios.run(main, autostart: false, files: [("list.txt", "socks\n")], scene)
}

test "a search that finds too little says so" with scenarios {
  with_tool(() => {
    expect run_command("--seed 1 --candidates 1") == CommandResult {
      exit_code: 1,
      stdout: "seed 1\nscreened 1: 1 flew apart, 0 collapsed to a point, 0 settled into a loop, 0 chaotic\n",
      stderr: "giftwrap: only made 0 of 6; try more --candidates\n",
    }
  })
}

test "a folder that can't be made is refused before any work" with scenarios {
  with_tool(() => {
    refusal = run_command("--out list.txt")
    expect (refusal.exit_code, refusal.stdout) == (3, "")
    expect refusal.stderr.contains("list.txt")
  })
}

test "a bad option is refused before any work" with scenarios {
  arguments = each("--candidates 0", "--seed -1", "--seed holly", "extra", "-n 0", "--paper a9")
  with_tool(() => {
    refusal = run_command(arguments)
    expect (refusal.exit_code, refusal.stdout) == (2, "")
  })
}
