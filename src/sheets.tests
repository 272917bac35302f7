import ./samples

fn lace_winners(count: Size) -> List<Winner> {
  List.filled(count, winners.choose([samples.code(samples.lace)], 1, 9000)[0])
}

test "every palette is used before any is used again" (seed: u64) {
  used = design(seed, lace_winners(Palette.all.size), :a4).map(sheet => sheet.palette.name)
  expect Set.of(used).size == Palette.all.size
}

test "asking for more sheets leaves the first ones as they were" (seed: u64) {
  expect design(seed, lace_winners(25), :a4)[..3] == design(seed, lace_winners(3), :a4)
}

test "other paper keeps the same maps, colors and angles" (seed: u64, paper: Paper) {
  chosen = lace_winners(12)
  expect design(seed, chosen, paper)
    == design(seed, chosen, :a4).map(sheet => Sheet { ..sheet, paper })
}
