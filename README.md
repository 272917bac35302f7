# Strange Attractor Gift Wrap

`giftwrap` finds a fresh strange attractor for each sheet of wrapping paper. It screens 100,000
random quadratic maps for chaos, picks the laciest, plots four million points of each, and saves
them as repeating patterns in 300 dpi PNG files. A run takes about 80 ms and 45 MB on four cores.

    stet build -o tmp/giftwrap
    tmp/giftwrap --out tmp/paper                        # six new A4 sheets
    tmp/giftwrap --seed 1 -n 2 -p a3 --out tmp/paper    # two A3 sheets, the same every time

The second run prints:

    seed 1
    screened 100000: 76258 flew apart, 14777 collapsed to a point, 7148 settled into a loop, 1817 chaotic
    wrap-1-place1-TWHMLFEVQYCM-a3.png: map TWHMLFEVQYCM, exponent 0.063, sherbet
    wrap-1-place2-INSLBPKXPQTN-a3.png: map INSLBPKXPQTN, exponent 0.102, peony

`--help` lists the options. The exit code is 1 if too few maps were fit to print, 2 for a bad
option, 3 if the sheets can't be saved, and 4 if `--check` finds that the two screens disagree. If
only the report can't be written, the sheets are still saved, and the code is 101.

## File names
A name gives the seed, the place, the map and the paper. A present's pages add the box, and the
page's row and column.

    wrap-1-place4-BOTOTOBRPUPS-a4.png
    wrap-1-place2-INSLBPKXPQTN-a4-330x200x120-r1c1.png

Places count from 1, in the report's order, and all of a present's pages have its box's place. The
seed and the place decide the colors and the angle, so a name stands for just one picture, and runs
can share a folder. If `--map` or a longer search moves a map to another place, the new sheet goes
beside the old one. A file of the same name is replaced without a word, since it's the same picture.
Files from earlier versions, whose names have no place, are left alone.

## Wrapping a present
Give `--box` once for each present, in place of `--sheets`. It takes the three sides in any order,
as whole millimeters from 1 to 2000.

    tmp/giftwrap --seed 1 --box 198x129x20 --box 35x49x49 --out tmp/paper

After the search's two lines, that prints:

    box 198x129x20: cut 328 x 248 mm, pages 2 across by 1 down, repeat 4 in
    wrap-1-place1-TWHMLFEVQYCM-a4-198x129x20-r1c1.png: map TWHMLFEVQYCM, exponent 0.063, sherbet
    wrap-1-place1-TWHMLFEVQYCM-a4-198x129x20-r1c2.png: map TWHMLFEVQYCM, exponent 0.063, sherbet
    box 49x49x35: cut 198 x 114 mm, pages 1 across by 1 down, repeat 1 in
    wrap-1-place2-INSLBPKXPQTN-a4-49x49x35-r1c1.png: map INSLBPKXPQTN, exponent 0.102, peony

- **The cut** is the paper that you need: 2 × (middle + short) + 30 mm around the present, by
  long + short + 30 mm along it.
- **The pages** are whole, upright pages of `--paper`, as few as will cover the cut. A box that
  needs more than 64 is refused, so try larger paper.
- **The repeat** is 4 inches if the middle side is at least 100 mm, 2 if it's at least 50, and
  otherwise 1. It's the same design, drawn smaller.

To print and join them:
1. Print each page upright, on the paper that's in its name, at 100% or "actual size". Turn off "fit
   to page", and any enlarging for borderless printing. With a ruler, the pattern should repeat just
   as the report says.
2. Lay the pages out by their names, since nothing is printed on them to tell them apart. `r1c1` is
   at the top left, `r1c2` is to its right, and `r2c1` is below it.
3. Neighbors share a strip 180 dots wide, which is 0.6 in or about 15 mm. Trim about half of that,
   with the white rim, off each page's left and top edges, wherever it has a neighbor there.
4. Glue each trimmed edge over its neighbor so that the pattern matches, row by row from the top
   left.
5. Measure out the cut, which may lie either way round on the joined pages. If it only just fits, it
   takes in some of the white rim at the outer edges. Fold that under, or use larger paper.

## Printing a favorite again
Give `--map` once for each favorite, with its name from a report: twelve capital letters, each from
A to Y. It works with any seed, and the search needn't have drawn that map.

    tmp/giftwrap --seed 1 -n 2 --map PGTKKKYKCBPK --out tmp/paper

After the search's two lines, that prints:

    wrap-1-place1-PGTKKKYKCBPK-a4.png: map PGTKKKYKCBPK, exponent 0.244, sherbet
    wrap-1-place2-TWHMLFEVQYCM-a4.png: map TWHMLFEVQYCM, exponent 0.063, peony

- **Favorites take the first places,** whether those are sheets or boxes, in the order given. The
  search's other winners fill the rest, best first. There are still as many places as `--sheets`, or
  as boxes, or else six.
- **Colors and angle** go by the seed and the place, so a favorite usually comes out in new ones.
- **The search always runs,** and its line counts only its own candidates. If it can't fill the other
  places, "only made 2 of 3" counts the favorites too.
- **A name is refused** if it's badly written or given twice, or if its map isn't chaotic, flies
  apart later or ends up drawing too little. So are more names than places. The exit code is then 2,
  and no report, file or folder is made.

### Getting its old colors
Repeat the run that made it. Or else give the seed that's in the old file's name, and put the map in
the same place. Named maps come first, so one from place 4 needs three other names before it. Any
three from your reports will do. This makes wrap-1-place4-BOTOTOBRPUPS-a4.png again, in holly:

    tmp/giftwrap --seed 1 -n 4 --out tmp/paper \
      --map PGTKKKYKCBPK --map BMLRKUCQFQJX --map PHODLTFPTRRP --map BOTOTOBRPUPS

`--sheets` has to reach that place. For a present in place 4, give three other boxes before its own
instead. If the old file's name has no place, count the sheets or boxes in that run's report.

## How it works
A map is x' = a₀ + a₁x + a₂x² + a₃xy + a₄y + a₅y², and y' is the same with a₆ to a₁₁. Its name gives
the twelve coefficients, from A for -1.2 to Y for 1.2, as in J. C. Sprott's *Strange Attractors*.

1. **The trial** (src/trial.stet) lets an orbit settle for 1,024 steps. Then it follows it beside a
   close companion for 3,072 more, to estimate the largest Lyapunov exponent.
2. **The screen** (src/screen.stet) runs that trial on 16 maps at once, in vector lanes. On one core,
   100,000 maps take about 14 ms with AVX-512 and 28 ms with AVX2, against 160 ms one at a time.
3. **The winners** (src/looks.stet, src/winners.stet) are the chaotic maps whose sketches have the
   most detail, leaving out any that would fly apart or settle down while being plotted. To
   find those, eight orbits at a time are followed to their ends, and leave waypoints
   (src/routes.stet). A named map isn't ranked, but takes the same trial and is followed in the same
   way, before the search begins.
4. **A plot** (src/exposure.stet) retraces eight stretches of one orbit at once, from its waypoints.
5. **A sheet** (src/sheets.stet) repeats the plot in two sizes, in one of ten palettes. Colors are
   estimated in single precision, and worked out exactly where that might change a byte
   (src/stamps.stet). Only one tile's height of the page is compressed (src/png.stet).
6. **A page** (src/pages.stet) is a window on a sheet's pattern. A plain sheet has one, and a
   present (src/presents.stet) has a grid of them (src/papers.stet), which share one plot.
7. **The press** (src/press.stet) renders on every core while earlier pages are being saved.

## Speed
These are for four cores with AVX-512, and include syncing each sheet to the disk.

| Run | Time | Memory |
|-|-|-|
| 100,000 candidates and six A4 sheets | 0.08 s | 45 MB |
| 3,000,000 candidates and 24 A3 sheets | 0.43 s | 68 MB |

With AVX2 alone they take about 0.11 s and 0.7 s. Nearly a quarter of an ordinary run is spent
following the winners' orbits, which more cores can't shorten, since each step needs the last.

## What's proved, and what isn't
The proofs don't say that a run finishes, or never crashes. They don't follow a sheet as far as its
file either, so its pixels, its bytes and its line in the report are only tested. They take
`Quadratic.next` as the meaning of a map, and "bounded" means within 1,000 of the origin on both
axes.

Proved:
- **Screening maps side by side gives exactly the verdicts of screening them one at a time,** down
  to each exponent's last bit. So a runaway never disturbs another map.
- A map is only called chaotic if it stayed bounded for all 4,096 steps of its trial, and its
  estimated exponent is above 0.01. It's only said to have flown apart if it did. That the maps
  which deserve it are called chaotic is only tested.
- **A winner stays bounded to the end of its plot,** and each stretch that's plotted is from its own
  orbit. No map is dropped for flying apart later unless it does. That a plot takes every stretch
  once, and stops at the end, is only tested.
- **No two sheets or presents of a run get maps of the same name,** whether you named them or the
  search found them.
- **Named maps get the first places,** in the order given. No run has more winners than places.
  Counting the places, and filling the rest from the search, are only tested.
- **Two sheets or pages with the same file name have the same design, whichever runs made them:**
  the same map, orbit, colors, angle, repeat and paper, and the same part of a present. That they
  then get the same bytes, and are saved under that name, is only tested.
- A map has the same exponent and orbit, and is stretched the same way, whether it was named or
  found.
- The folder isn't made, and the report isn't begun, until every name has been accepted. That usable
  names are accepted is only tested.
- **A present's pages are enough to cover its cut,** counting their white rims. No grid that covers
  it has fewer pages, or as many with fewer across. Its cut and its repeat follow the rules above.
- A box of more than 64 pages is refused. That the others are accepted is only tested.
- A present has one page for each place in its grid, row by row, and each starts 180 dots before
  its neighbor ends.
- Plots are handed out to the cores once each and in order, and there's a limit to how far drawing
  gets ahead of a slow disk. That the threads keep to that schedule, do each piece of a page once
  and all finish is only tested.
- A quick estimate of a color that's far enough from a rounding boundary rounds as the exact color
  does, in any palette (src/margins.stet). That assumes limits on the estimate's error, which are
  only tested. So is the coloring's use of this rule.
- The images that a pattern is built from have the right sizes, and drawing a row of the pattern
  never crashes.

Checked on every run, and proved only because of that:
- Each winner takes its trial again, by itself. If it isn't chaotic, the program stops, or refuses
  it if it was named.
- A winner's last 65,536 points are sketched. If they cover too little, it's passed over, or refused
  if it was named. That those are its last points is proved. That the sketch tells a good sheet from
  a bare one is only tested.
- The program stops if a thread hands in a pattern that wasn't expected, or finishes a page out of
  turn.

Only tested:
- A name is read rightly, and its letters stand for the right coefficients, so different names are
  different maps.
- The screen is given the maps that the seed drew, and each verdict is counted for its own map.
  `--check` compares every verdict of your own run with that of screening one map at a time.
- The estimate really is the Lyapunov exponent. It's compared with known values, and with one from
  the map's derivative. Telling points from loops is also only tested.
- The search's maps get their turns to win in the order of their rank. It leaves out some thin ones
  that `--map` would print.
- Ranking, adding up a plot, coloring and compressing give exactly what their plain versions in the
  tests do.
- Color estimates keep within their limits on error, which were worked out by hand. The tests also
  find that the real error is at most half of what's allowed for.
- The same seed gives the same bytes, on one core or several. Other paper gets the same maps, and
  the same pixels as far as it reaches.
- Files of the same name have the same bytes. No run changes an earlier one's files, even if it's
  stopped or others are running in that folder, and files with the old kind of name are left alone.
- A name gives its place in the report, in the form shown above.
- A named map's files have the same bytes as if the search had put it in that place.
- A present's pages join with no seam, and a shared strip is the same on both, pixel for pixel.
- A box is read and reported rightly, and has its sheet's design whatever the other boxes' sizes. At
  4 inches its first page is that sheet.
- A sheet isn't blank or a few dots, though a thin map may leave 97% of it bare.
- A sheet is a valid PNG of its paper's size.
- Sheets go in the folder that you name, even through a link, and nowhere else.
- Ctrl-C, SIGTERM or SIGHUP stops a run even while nobody is reading its report.
- Sheets are saved and reported in order, and a sheet's name never holds part of one. A failed
  write, a closed pipe, Ctrl-C, SIGTERM or SIGHUP leaves no unfinished file either. The same goes
  for each of a present's pages.

That last promise doesn't cover any other signal, such as `kill -9` or Ctrl-\, a second Ctrl-C, a
crash or a power cut, or a disk that refuses the removal or stalls for five seconds after a signal.
A run may then leave up to three hidden files named `.wrap-….saving~`, of several megabytes each. No
later run removes them, and they're safe to delete.
