// A present's size, and the paper that it takes to wrap it. Lengths are in millimeters.

pub type Side = Int where 1 <= it <= 2000

pub data Present { long: Side, middle: Side, short: Side } where long >= middle >= short

Present is Shown {
  fn text(self) -> Text { "{@long}x{@middle}x{@short}" }
}

pub Present is FromText {
  misfit = "must be three sides from 1 to 2000 mm, as in 330x200x120"

  fn read(text: Str) -> Present? {
    var sides = List<Side>()
    for digits in text.split('x') { sides.push(try Side.of(try digits.parse_digits(10))) }
    [short, middle, long] = sides.sorted() else return none
    Present { long, middle, short }
  }
}

// This much is left over in each direction, to overlap and tape.
const allowance = 30

pub data Cut { around: Size, along: Size }

pub fn Present.cut(self) -> Cut {
  claim result.around == 2 * (@middle + @short) + 30 and result.along == @long + @short + 30

  Cut { around: 2 * (@middle + @short) + allowance, along: @long + @short + allowance }
}

// How far apart the pattern repeats. A small present gets a small one, so that it shows whole.
pub fn Present.repeat_inches(self) -> Int {
  if @middle >= 100 { 4 } else if @middle >= 50 { 2 } else { 1 }
}
