import ./samples

fn lace_winners(count: Size) -> List<Winner> { List.filled(count, samples.winner()) }

test "every palette is used before any is used again" (seed: u64) {
  used = design(seed, lace_winners(Palette.all.size), :a4, []).map(sheet => sheet.palette.name)
  expect Set.of(used).size == Palette.all.size
}

test "asking for more sheets leaves the first ones as they were" (seed: u64) {
  expect design(seed, lace_winners(25), :a4, [])[..3] == design(seed, lace_winners(3), :a4, [])
}

test "other paper keeps the same maps, colors and angles" (seed: u64, paper: Paper) {
  chosen = lace_winners(12)
  expect design(seed, chosen, paper, [])
    == design(seed, chosen, :a4, []).map(sheet => Sheet { ..sheet, paper })
}

test "a tile doesn't depend on what its film was used for before" {
  (earlier_repeat, repeat) = (each(15, 30, 60), each(15, 30, 60))
  sheets = design(1, lace_winners(2), :a4, [])
  (earlier, sheet) = (Sheet { ..sheets[0], repeat: earlier_repeat }, Sheet { ..sheets[1], repeat })
  var used = blank_film(30), fresh = blank_film(repeat)
  _ = earlier.tile(edit used)
  expect sheet.tile(edit used) == sheet.tile(edit fresh)
}

test "a present takes its sheet's place, and only changes the repeat" (seed: u64, paper: Paper) {
  presents = ["49x49x35", "330x200x120", "50x50x50", "1x1x1"].map(samples.present)
  (plain, repeats) = (design(seed, lace_winners(3), paper, []), [300, 1200, 600])
  expect design(seed, lace_winners(3), paper, presents)
    == List.filled_by(3, i => Sheet { ..plain[i], present: presents[i], repeat: repeats[i] })
}
