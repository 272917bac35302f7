// These tests run the real main on a simulated machine. Rendering is slow there, so test/ has the
// checks on finished sheets.
import server/scenarios { CommandResult, run_command }

fn with_tool(scene: fn()) {
  scenarios.run(main, autostart: false, files: [("list.txt", "socks\n")], scene)
}

test "a search that finds too little says so" with scenarios {
  with_tool(() => {
    expect run_command("--seed 1 --candidates 1") == CommandResult {
      exit_code: 1,
      stdout: "seed 1\nscreened 1: 1 flew apart, 0 collapsed to a point, 0 settled into a loop, 0 chaotic\n",
      stderr: "giftwrap: only made 0 of 6; try more --candidates\n",
    }
  })
}

test "a folder that can't be made is refused before any work" with scenarios {
  with_tool(() => {
    refusal = run_command("--out list.txt")
    expect (refusal.exit_code, refusal.stdout) == (3, "")
    expect refusal.stderr.contains("list.txt")
  })
}

test "a bad option is refused before any work" with scenarios {
  arguments = each("--candidates 0", "--seed -1", "--seed holly", "extra", "-n 0", "--paper a9")
  with_tool(() => {
    refusal = run_command(arguments)
    expect (refusal.exit_code, refusal.stdout) == (2, "")
  })
}

// Returns the message, which has to name `option`.
fn refusal_of(arguments: Str, option: Str) -> Text {
  refusal = run_command("--seed 1 --out paper {arguments}")
  expect (refusal.exit_code, refusal.stdout) == (2, "")
  expect refusal.stderr.contains(option)
  refusal.stderr
}

test "a badly written --box is refused, and so is one beside --sheets" with scenarios {
  arguments = each(
    "--box 100x100x100 --box 200x0x50",
    "--box 2001x1x1",
    "--box 5x5",
    "--box -5x5x5",
    "--box=",
    "--box",
    "--sheets 6 --box 100x100x100",
    "--box 100x100x100 -n 1",
  )
  with_tool(() => { _ = refusal_of(arguments, "--box") })
}

test "a present of more than 64 pages is refused, with advice on paper" with scenarios {
  with_tool(() => {
    expect refusal_of("--box 50x50x50 --box 2000x500x240", "--box").contains(
      "--box 2000x500x240 needs 72 pages, and the most is 64; try larger paper, such as --paper a3"
    )
    expect refusal_of("--paper a2 --box 2000x2000x2000", "--box").contains(
      "needs 140 pages, and the most is 64; it would take larger paper than --paper offers"
    )
  })
}

test "presents that get no map get no line, and are counted as presents" with scenarios {
  with_tool(() => {
    // The first of these takes just 64 pages.
    expect run_command("--seed 1 --candidates 1 --box 2000x500x230 --box 50x50x50")
      == CommandResult {
        exit_code: 1,
        stdout: "seed 1\nscreened 1: 1 flew apart, 0 collapsed to a point, 0 settled into a loop, 0 chaotic\n",
        stderr: "giftwrap: only made 0 of 2; try more --candidates\n",
      }
  })
}

test "a badly written name is refused" with scenarios {
  arguments = each(
    "--map PGTKKKYKCBPZ",
    "--map PGTKKKYKCBP",
    "--map PGTKKKYKCBPKA",
    "--map pgtkkkykcbpk",
    "--map PGTKKKYKCBPK,BMLRKUCQFQJX",
    "--map PGTKKKYKCBPK --map 123456789012",
    "--map=",
    "--map",
  )
  with_tool(() => { _ = refusal_of(arguments, "--map") })
}

test "more names than places are refused, with advice" with scenarios {
  two = "--map PGTKKKYKCBPK --map BMLRKUCQFQJX"
  five = "--map TWHMLFEVQYCM --map INSLBPKXPQTN --map PEJNXDKDMTWD --map BOTOTOBRPUPS "
    + "--map RLQPVEWIYKBP"
  (arguments, message) = each(
    ("--box 50x50x50 {two}", "2 maps, but there's only room for 1; give each a --box"),
    ("-n 1 {two}", "2 maps, but there's only room for 1; try more --sheets"),
    ("{two} {five}", "7 maps, but there's only room for 6; try more --sheets"),
  )
  with_tool(() => { expect refusal_of(arguments, "--map").contains(message) })
}

test "a map that can't be printed is refused, with the reason" with scenarios {
  (name, reason) = each(
    ("PGTKKKYKCBPK", "is given twice"),
    ("YYYYYYYYYYYY", "isn't chaotic"),
    ("BNSBFYTQHLBV", "isn't fit to print"),
  )
  with_tool(() => {
    expect refusal_of("--map PGTKKKYKCBPK --map {name}", "--map").contains("--map {name} {reason}")
  })
}
