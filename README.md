# Strange Attractor Gift Wrap

`giftwrap` finds a fresh strange attractor for each sheet of wrapping paper. It screens 100,000
random quadratic maps for chaos, picks the laciest, plots four million points of each, and saves
them as repeating patterns in 300 dpi PNG files. A run takes under a second on four cores.

    stet build -o tmp/giftwrap
    tmp/giftwrap --out tmp/paper                        # six new A4 sheets
    tmp/giftwrap --seed 1 -n 2 -p a3 --out tmp/paper    # two A3 sheets, the same every time

The second run prints:

    seed 1
    screened 100000: 76258 flew apart, 14777 collapsed to a point, 7148 settled into a loop, 1817 chaotic
    wrap-1-TWHMLFEVQYCM-a3.png: map TWHMLFEVQYCM, exponent 0.063, sherbet
    wrap-1-INSLBPKXPQTN-a3.png: map INSLBPKXPQTN, exponent 0.102, peony

`--help` lists the options. The exit code is 1 if too few maps were fit to print, 2 for a bad
option, 3 if the sheets can't be saved, and 4 if `--check` finds that the two screens disagree.

## How it works
A map is x' = a₀ + a₁x + a₂x² + a₃xy + a₄y + a₅y², and y' is the same with a₆ to a₁₁. Its name gives
the twelve coefficients, from A for -1.2 to Y for 1.2, as in J. C. Sprott's *Strange Attractors*.

1. **The trial** (src/trial.stet) lets an orbit settle for 1,024 steps. Then it follows it beside a
   close companion for 3,072 more, to estimate the largest Lyapunov exponent.
2. **The screen** (src/screen.stet) runs that trial on 16 maps at once, in vector lanes. On one core,
   100,000 maps take about 22 ms with AVX-512 and 33 ms with AVX2, against 160 ms one at a time.
3. **The winners** (src/looks.stet, src/winners.stet) are the chaotic maps whose sketches have the
   most detail, leaving out any that would fly apart or settle down while being plotted.
4. **A sheet** (src/sheets.stet) repeats the plot in two sizes, in one of ten palettes.

## What's proved, and what isn't
Proved:
- The plain trial only calls a map chaotic if all 4,096 steps stayed within 1,000 of the origin on
  both axes, and its estimate is above 0.01. It only says that a map flew apart if a step didn't.
- Every winner has that chaotic verdict, and no map wins twice in a run. The verdict is checked on
  every run: each winner takes the plain trial again, and the program stops if it doesn't pass.

Only tested:
- The screen gives exactly the plain trial's verdicts, down to each exponent's last bit, even beside
  runaways. `--check` compares the two on every candidate of your own run.
- The estimate really is the Lyapunov exponent. It's compared with known values, and with one from
  the map's derivative. Telling points from loops is also only tested.
- The same seed gives the same bytes, on one core or several.
- A sheet shows its own winner, isn't nearly bare, and is a valid PNG of its paper's size.
