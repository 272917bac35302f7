# Strange Attractor Gift Wrap

`giftwrap` makes wrapping paper for people who want every present wrapped differently. Each sheet
has its own strange attractor, which is the lacy shape that a chaotic formula draws when it's
repeated millions of times. The program tries 100,000 random formulas, called maps, picks the
laciest, and saves them as repeating patterns in 300 dpi PNG files that are ready to print.

## Making some sheets
Build the program, and ask it for two A3 sheets:

    stet build -o tmp/giftwrap
    tmp/giftwrap --seed 1 --sheets 2 --paper a3 --out tmp/paper

It saves them in tmp/paper, and prints this report:

    seed 1
    screened 100000: 76258 flew apart, 14777 collapsed to a point, 7148 settled into a loop, 1817 chaotic
    wrap-1-place1-TWHMLFEVQYCM-a3.png: map TWHMLFEVQYCM, exponent 0.063, sherbet
    wrap-1-place2-INSLBPKXPQTN-a3.png: map INSLBPKXPQTN, exponent 0.102, peony

Each sheet's line gives its file, its map's name, an exponent that says how chaotic the map is, and
its colors. The same seed always gives the same sheets. With no options, the program picks a new
seed, and saves six A4 sheets in the current folder. `--help` lists the options.

## Wrapping a present
Give `--box` once for each present, in place of `--sheets`. It takes the three sides in any order,
as whole millimeters from 1 to 2000.

    tmp/giftwrap --seed 1 --box 198x129x20 --box 35x49x49 --out tmp/paper

After the search's two lines, that prints:

    box 198x129x20: cut 328 x 248 mm, pages 2 across by 1 down, repeat 4 in
    wrap-1-place1-TWHMLFEVQYCM-a4-198x129x20-r1c1.png: map TWHMLFEVQYCM, exponent 0.063, sherbet
    wrap-1-place1-TWHMLFEVQYCM-a4-198x129x20-r1c2.png: map TWHMLFEVQYCM, exponent 0.063, sherbet
    box 49x49x35: cut 198 x 114 mm, pages 1 across by 1 down, repeat 1 in
    wrap-1-place2-INSLBPKXPQTN-a4-49x49x35-r1c1.png: map INSLBPKXPQTN, exponent 0.102, peony

- **The cut** is the paper that you need: 2 × (middle + short) + 30 mm around the present, by
  long + short + 30 mm along it.
- **The pages** are whole, upright pages of `--paper`, as few as will cover the cut. A present that
  needs more than 64 is refused, so try larger paper.
- **The repeat** is 4 inches if the middle side is at least 100 mm, 2 if it's at least 50, and
  otherwise 1. It's the same design, drawn smaller.

To print and join them:
1. Print each page upright, on the paper that's in its name, at 100% or "actual size". Turn off "fit
   to page", and any enlarging for borderless printing. With a ruler, the pattern should repeat just
   as the report says.
2. Lay the pages out by their names, since nothing is printed on them to tell them apart. `r1c1` is
   at the top left, `r1c2` is to its right, and `r2c1` is below it.
3. Neighbors share a strip 180 dots wide, which is 0.6 in or about 15 mm. Trim about half of that,
   with the white rim, off each page's left and top edges, wherever it has a neighbor there.
4. Glue each trimmed edge over its neighbor so that the pattern matches, row by row from the top
   left.
5. Measure out the cut, which may lie either way round on the joined pages. If it only just fits, it
   takes in some of the white rim at the outer edges. Fold that under, or use larger paper.

## Printing a favorite again
Give `--map` once for each favorite, with its name from a report: twelve capital letters, each from
A to Y. It works with any seed, and the search needn't have drawn that map.

    tmp/giftwrap --seed 1 -n 2 --map PGTKKKYKCBPK --out tmp/paper

After the search's two lines, that prints:

    wrap-1-place1-PGTKKKYKCBPK-a4.png: map PGTKKKYKCBPK, exponent 0.244, sherbet
    wrap-1-place2-TWHMLFEVQYCM-a4.png: map TWHMLFEVQYCM, exponent 0.063, peony

- **Favorites take the first places,** in the order given. A place is a sheet's or a present's
  number in the report. The search's other winners fill the rest, best first. There are still as
  many places as `--sheets`, or as presents, or else six.
- **Colors and angle** go by the seed and the place, so a favorite usually comes out in new ones.
- **The search always runs,** and its line counts only its own candidates. If it can't fill the other
  places, "only made 2 of 3" counts the favorites too.
- **A name is refused** if it's badly written or given twice, or if its map isn't chaotic, flies
  apart later or ends up drawing too little. So are more names than places. The exit code is then 2,
  and no report, file or folder is made.

### Getting its old colors
Repeat the run that made it. Or else give the seed that's in the old file's name, and put the map in
the same place. Favorites come first, so one from place 4 needs three other names before it. Any
three from your reports will do. This makes wrap-1-place4-BOTOTOBRPUPS-a4.png again, in holly:

    tmp/giftwrap --seed 1 -n 4 --out tmp/paper \
      --map PGTKKKYKCBPK --map BMLRKUCQFQJX --map PHODLTFPTRRP --map BOTOTOBRPUPS

`--sheets` has to reach that place. For a present in place 4, give `--box` three times before its
own instead. If the old file's name has no place, count the sheets or presents in that run's
report.

## File names
A file's name gives the seed, the place, the map and the paper. A present's pages add its sides, and
the page's row and column.

    wrap-1-place4-BOTOTOBRPUPS-a4.png
    wrap-1-place2-INSLBPKXPQTN-a4-330x200x120-r1c1.png

Places count from 1, in the report's order, and all of a present's pages share one. A file's name
stands for just one picture, so runs can share a folder. If `--map` or a longer search moves a map
to another place, the new sheet goes beside the old one. A file of the same name is replaced without
a word, since it's the same picture. Files from earlier versions, whose names have no place, are
left alone.

## If a run fails or is stopped
The exit code is 1 if too few maps were fit to print, 2 for a bad option, and 3 if the sheets can't
be saved. It's 4 if `--check`, which screens every map a second time by itself, gets another
verdict. If only the report can't be written, the sheets are still saved, and the code is 101.

A failed write, a closed pipe, Ctrl-C, SIGTERM or SIGHUP leaves no unfinished file. That doesn't
cover any other signal, such as `kill -9` or Ctrl-\, a second Ctrl-C, a crash or a power cut, or a
disk that refuses the removal or stalls for five seconds after a signal. A run may then leave **up
to three hidden files** named `.wrap-….saving~`, of several megabytes each. No other run removes
them, and they're safe to delete.

## How it works
A map is x' = a₀ + a₁x + a₂x² + a₃xy + a₄y + a₅y², and y' is the same with a₆ to a₁₁. Its name gives
the twelve coefficients, from A for -1.2 to Y for 1.2, as in J. C. Sprott's *Strange Attractors*.
src/run.stet has the steps of a run, so start reading there.

1. **The trial** (src/trial.stet) lets an orbit settle for 1,024 steps. Then it follows it beside a
   close companion for 3,072 more, to estimate the largest Lyapunov exponent.
2. **The screen** (src/screen.stet) runs that trial on 16 maps at once, in vector lanes. On one core,
   100,000 maps take about 14 ms with AVX-512 and 28 ms with AVX2, against 160 ms one at a time.
3. **The winners** (src/looks.stet, src/winners.stet) are the chaotic maps whose sketches have the
   most detail, leaving out any that would fly apart or settle down while being plotted. To
   find those, eight orbits at a time are followed to their ends, and leave waypoints
   (src/routes.stet). A favorite isn't ranked, but takes the same trial and is followed in the same
   way, before the search begins.
4. **A plot** (src/exposure.stet) retraces eight stretches of one orbit at once, from its waypoints.
   It counts where the points fall on a film, which is a square of cells.
5. **A sheet** (src/sheets.stet) lays the plot out in two sizes on a tile that repeats, in one of
   ten palettes. Colors are estimated in single precision, and worked out exactly where that might
   change a byte (src/stamps.stet). Only one tile's height of the page is compressed
   (src/png.stet).
6. **A page** (src/pages.stet) is a window on a sheet's pattern. A plain sheet has one, and a
   present (src/presents.stet) has a grid of them (src/papers.stet), which share one plot.
7. **The press** (src/press.stet) renders on every core while earlier pages are being saved. Its
   rota (src/rota.stet) hands out the jobs.

## Speed
These are for four cores with AVX-512, and include syncing each sheet to the disk.

| Run | Time | Memory |
|-|-|-|
| 100,000 candidates and six A4 sheets | 0.08 s | 45 MB |
| 3,000,000 candidates and 24 A3 sheets | 0.43 s | 68 MB |

With AVX2 alone they take about 0.11 s and 0.7 s. Nearly a quarter of an ordinary run is spent
following the winners' orbits, which more cores can't shorten, since each step needs the last.

## What's proved, and what's only tested
These rules are proved, for any run that gets that far:
- **Screening maps side by side gives exactly the verdicts of screening them one at a time,** so a
  runaway never disturbs another map.
- **A map that's chosen for a sheet stays bounded** from the start of its trial to the end of its
  plot, which means within 1,000 of the origin on both axes.
- A map is only called chaotic if it stayed bounded in its trial, with an estimated exponent above
  0.01. It's only said to have flown apart if it did.
- **No two sheets or presents of a run get maps of the same name.**
- **Favorites get the first places,** in the order given. No folder is made and no report is begun
  until all of them have been accepted.
- **Two sheets or pages with the same file name are given the same map, colors, angle, repeat and
  paper, and the same part of a present,** whichever runs made them.
- **A present's cut and repeat follow the rules above, and its grid has the fewest pages that cover
  the cut,** counting their white rims. Each page starts 180 dots before its neighbor ends, and a
  present of more than 64 pages is refused.

Two more rules are checked on every run. Each chosen map takes its trial again by itself, and must
be chaotic. Its last 65,536 points are also sketched, and it isn't printed if they cover too little.

The proofs don't say that a run finishes or never crashes, and they stop short of the pixels, the
files and the report. So these things are only tested:
- **The search** screens the maps that the seed drew, counts and ranks them rightly, and fills the
  places with the best. The formula is the one above, and the estimate is its Lyapunov exponent.
- **The options** are read rightly, and usable names and presents are accepted.
- **The pictures** match those of slow, plain versions in the tests. No sheet is blank or a few
  dots, and a present's pages join with no seam.
- **The files** are valid PNGs of their paper's size. The same seed, or the same file name, gives
  the same bytes on one core or several.
- **Saving** puts whole files in your folder and nowhere else, reports them in order, and leaves
  earlier ones as they were, even if the run is stopped or shares the folder.

`stet prove --list-claims` lists every proved claim, including those about the program's insides.
`stet test --thorough --scripts` runs all the tests.
