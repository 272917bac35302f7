# Strange Attractor Gift Wrap

`giftwrap` finds a fresh strange attractor for each sheet of wrapping paper. It screens 100,000
random quadratic maps for chaos, picks the laciest, plots four million points of each, and saves
them as repeating patterns in 300 dpi PNG files. A run takes about 80 ms and 45 MB on four cores.

    stet build -o tmp/giftwrap
    tmp/giftwrap --out tmp/paper                        # six new A4 sheets
    tmp/giftwrap --seed 1 -n 2 -p a3 --out tmp/paper    # two A3 sheets, the same every time

The second run prints:

    seed 1
    screened 100000: 76258 flew apart, 14777 collapsed to a point, 7148 settled into a loop, 1817 chaotic
    wrap-1-TWHMLFEVQYCM-a3.png: map TWHMLFEVQYCM, exponent 0.063, sherbet
    wrap-1-INSLBPKXPQTN-a3.png: map INSLBPKXPQTN, exponent 0.102, peony

`--help` lists the options. The exit code is 1 if too few maps were fit to print, 2 for a bad
option, 3 if the sheets can't be saved, and 4 if `--check` finds that the two screens disagree.

## How it works
A map is x' = a₀ + a₁x + a₂x² + a₃xy + a₄y + a₅y², and y' is the same with a₆ to a₁₁. Its name gives
the twelve coefficients, from A for -1.2 to Y for 1.2, as in J. C. Sprott's *Strange Attractors*.

1. **The trial** (src/trial.stet) lets an orbit settle for 1,024 steps. Then it follows it beside a
   close companion for 3,072 more, to estimate the largest Lyapunov exponent.
2. **The screen** (src/screen.stet) runs that trial on 16 maps at once, in vector lanes. On one core,
   100,000 maps take about 14 ms with AVX-512 and 28 ms with AVX2, against 160 ms one at a time.
3. **The winners** (src/looks.stet, src/winners.stet) are the chaotic maps whose sketches have the
   most detail, leaving out any that would fly apart or settle down while being plotted. To
   find those, eight orbits at a time are followed to their ends, and leave waypoints
   (src/routes.stet).
4. **A plot** (src/exposure.stet) retraces eight stretches of one orbit at once, from its waypoints.
5. **A sheet** (src/sheets.stet) repeats the plot in two sizes, in one of ten palettes. Colors are
   estimated in single precision, and worked out exactly where that might change a byte
   (src/stamps.stet). Only one tile's height of the page is compressed (src/png.stet).
6. **The press** (src/press.stet) renders on every core while earlier sheets are being saved.

## Speed
These are for four cores with AVX-512, and include syncing each sheet to the disk.

| Run | Time | Memory |
|-|-|-|
| 100,000 candidates and six A4 sheets | 0.08 s | 45 MB |
| 3,000,000 candidates and 24 A3 sheets | 0.43 s | 68 MB |

With AVX2 alone they take about 0.11 s and 0.7 s. Nearly a quarter of an ordinary run is spent
following the winners' orbits, which more cores can't shorten, since each step needs the last.

## What's proved, and what isn't
Proved:
- The plain trial only calls a map chaotic if all 4,096 steps stayed within 1,000 of the origin on
  both axes, and its estimate is above 0.01. It only says that a map flew apart if a step didn't.
- Every winner has that chaotic verdict, and no map wins twice in a run. The verdict is checked on
  every run: each winner takes the plain trial again, and the program stops if it doesn't pass.

Only tested:
- The screen gives exactly the plain trial's verdicts, down to each exponent's last bit, even beside
  runaways. `--check` compares the two on every candidate of your own run.
- The estimate really is the Lyapunov exponent. It's compared with known values, and with one from
  the map's derivative. Telling points from loops is also only tested.
- Ranking, plotting, coloring and compressing give exactly what their plain versions in the tests
  do. For colors, that rests on a bound on the rounding errors, which was worked out by hand.
- The same seed gives the same bytes, on one core or several.
- A sheet shows its own winner, isn't nearly bare, and is a valid PNG of its paper's size.
- Sheets are saved and reported in order, and a sheet's name never holds part of one. A failed
  write, a closed pipe, Ctrl-C, SIGTERM or SIGHUP leaves no unfinished file either.

That last promise stops where the program can't clean up: at `kill -9`, Ctrl-\, a second Ctrl-C, a
crash or a power cut, or on a disk that refuses the removal or stalls for five seconds after a
signal. A run may then leave up to three hidden files named `.wrap-….saving~`, of several megabytes
each. No later run removes them, and they're safe to delete.
