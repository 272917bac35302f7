# Strange Attractor Gift Wrap

`giftwrap` finds a fresh strange attractor for each sheet of wrapping paper. It screens 100,000
random quadratic maps for chaos, picks the laciest, plots four million points of each, and saves
them as repeating patterns in 300 dpi PNG files. A run takes about 80 ms and 45 MB on four cores.

    stet build -o tmp/giftwrap
    tmp/giftwrap --out tmp/paper                        # six new A4 sheets
    tmp/giftwrap --seed 1 -n 2 -p a3 --out tmp/paper    # two A3 sheets, the same every time

The second run prints:

    seed 1
    screened 100000: 76258 flew apart, 14777 collapsed to a point, 7148 settled into a loop, 1817 chaotic
    wrap-1-TWHMLFEVQYCM-a3.png: map TWHMLFEVQYCM, exponent 0.063, sherbet
    wrap-1-INSLBPKXPQTN-a3.png: map INSLBPKXPQTN, exponent 0.102, peony

`--help` lists the options. The exit code is 1 if too few maps were fit to print, 2 for a bad
option, 3 if the sheets can't be saved, and 4 if `--check` finds that the two screens disagree. If
only the report can't be written, the sheets are still saved, and the code is 101.

## How it works
A map is x' = a₀ + a₁x + a₂x² + a₃xy + a₄y + a₅y², and y' is the same with a₆ to a₁₁. Its name gives
the twelve coefficients, from A for -1.2 to Y for 1.2, as in J. C. Sprott's *Strange Attractors*.

1. **The trial** (src/trial.stet) lets an orbit settle for 1,024 steps. Then it follows it beside a
   close companion for 3,072 more, to estimate the largest Lyapunov exponent.
2. **The screen** (src/screen.stet) runs that trial on 16 maps at once, in vector lanes. On one core,
   100,000 maps take about 14 ms with AVX-512 and 28 ms with AVX2, against 160 ms one at a time.
3. **The winners** (src/looks.stet, src/winners.stet) are the chaotic maps whose sketches have the
   most detail, leaving out any that would fly apart or settle down while being plotted. To
   find those, eight orbits at a time are followed to their ends, and leave waypoints
   (src/routes.stet).
4. **A plot** (src/exposure.stet) retraces eight stretches of one orbit at once, from its waypoints.
5. **A sheet** (src/sheets.stet) repeats the plot in two sizes, in one of ten palettes. Colors are
   estimated in single precision, and worked out exactly where that might change a byte
   (src/stamps.stet). Only one tile's height of the page is compressed (src/png.stet).
6. **The press** (src/press.stet) renders on every core while earlier sheets are being saved.

## Speed
These are for four cores with AVX-512, and include syncing each sheet to the disk.

| Run | Time | Memory |
|-|-|-|
| 100,000 candidates and six A4 sheets | 0.08 s | 45 MB |
| 3,000,000 candidates and 24 A3 sheets | 0.43 s | 68 MB |

With AVX2 alone they take about 0.11 s and 0.7 s. Nearly a quarter of an ordinary run is spent
following the winners' orbits, which more cores can't shorten, since each step needs the last.

## What's proved, and what isn't
The proofs are about calls that return. They take the plain step, `Quadratic.next`, as the meaning
of a map, and "bounded" means within 1,000 of the origin on both axes.

Proved:
- **The screen gives exactly the plain trial's verdicts,** down to each exponent's last bit, for any
  maps in any number. Each verdict depends on its own map alone (src/verdicts.stet), so a runaway
  never disturbs another. The proof begins at maps in lanes, and ends at their verdicts.
- A map is only called chaotic if all 4,096 steps of its trial stayed bounded, and its estimate is
  above 0.01. It's only said to have flown apart if a step didn't. That the maps which deserve it
  are called chaotic is only tested.
- **A winner's route is its own map's orbit,** which stays bounded from its first step to its last.
  A map is only refused a route if it really leaves the bounds. Each stretch that a plot retraces
  has the route's own points. That a plot takes every stretch once, and stops at the route's end, is
  only tested.
- No code wins twice in a run, and each sheet is designed from its own winner.
- Films, stamps and tiles have the sizes that their users need, and drawing a tile's row never
  panics. The press is only given tiles of one size, and films that fit them.
- The press's rota hands out each plot once and in order, counts no more sheets saved than tiled or
  tiled than handed out, and limits those under way. It sends no renderer away until every sheet is
  tiled. That each piece of a sheet is encoded once, and that the threads use the rota rightly and
  all finish, is only tested.
- The color margins are wide enough (src/margins.stet). If an ink's estimated strength and shade
  are within their slacks, a channel that's trusted rounds as the exact one does, in any palette.
  That the coloring applies those margins is only tested.

Checked on every run, and proved only because of that:
- Each winner takes the plain trial again, from its code. The program stops if it isn't chaotic.
- A winner's last 65,536 points are sketched, and it's passed over if they mark too few cells. That
  those are its last points is proved. That the sketch tells a good sheet from a bare one is only
  tested.
- The program stops if a thread gives the rota a tile that it doesn't expect or ends another
  sheet's turn, or if a film doesn't fit its sheet.

Only tested:
- A code's letters stand for the right coefficients, so different codes are different maps.
- A seed's codes become the right maps in lanes, and each verdict is counted for its own code.
  `--check` compares every verdict of your own run with the plain trial of its code.
- The estimate really is the Lyapunov exponent. It's compared with known values, and with one from
  the map's derivative. Telling points from loops is also only tested.
- Every map that's fit to print gets its turn to win, in the order of its rank.
- Ranking, adding up a plot, coloring and compressing give exactly what their plain versions in the
  tests do.
- Inks are estimated within their slacks, which were worked out by hand. The tests measure that, and
  that each channel's real error is at most half of its margin.
- The same seed gives the same bytes, on one core or several. Other paper gets the same maps, and
  the same pixels as far as it reaches.
- A sheet isn't nearly bare, and is a valid PNG of its paper's size.
- Sheets go in the folder that you name, even through a link, and nowhere else.
- Ctrl-C, SIGTERM or SIGHUP stops a run even while nobody is reading its report.
- Sheets are saved and reported in order, and a sheet's name never holds part of one. A failed
  write, a closed pipe, Ctrl-C, SIGTERM or SIGHUP leaves no unfinished file either.

That last promise doesn't cover any other signal, such as `kill -9` or Ctrl-\, a second Ctrl-C, a
crash or a power cut, or a disk that refuses the removal or stalls for five seconds after a signal.
A run may then leave up to three hidden files named `.wrap-….saving~`, of several megabytes each. No
later run removes them, and they're safe to delete.
