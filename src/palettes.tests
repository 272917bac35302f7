fn brightness(c: Color) -> F64 { 0.3 * c.red + 0.59 * c.green + 0.11 * c.blue }

test "every ink stands out from its paper" {
  palette = each(Palette.all)
  for tenths in 0..=10 {
    ink = palette.ink(F64(tenths) / 10.0)
    expect (brightness(ink) - brightness(color(palette.paper))).abs() > 90.0
  }
}

test "shades run through a palette's three inks" {
  expect [0.0, 0.5, 1.0].map(shade => Palette.midnight.ink(shade).bytes())
    == [[0x5f, 0xd4, 0xff], [0xff, 0xf3, 0xd6], [0xff, 0xb2, 0x38]]
}
