# Notes

## Open questions about the spec
- The spec doesn't say how large "bounded" is, or how far above zero an estimate must be to count
  as positive. A closed curve has a true exponent of 0, and its estimate is often a hair above
  that. So an orbit has to stay within 1,000 of the origin on both axes, and its exponent has to be
  above 0.01.
- Should a longer search be able to replace a sheet with a different one? A map's colors and angle
  go by its rank, and `--candidates` isn't in the file's name. So `--seed 1` saves PEJNXDKDMTWD in
  aurora, and `--seed 1 --candidates 200000` then saves it in holly over that, with no warning. The
  first command brings it back. Putting the count in the name would keep both, but rename sheets.
- Should a run remove the hidden files that a killed run left? It doesn't, since they may belong to
  another run that's still saving in that folder. Ctrl-\ could clean up as Ctrl-C does, but is left
  as the way to quit at once.

## Rules that must always hold
1. The same seed gives me the same sheets, byte for byte.
2. Screening maps side by side gives exactly the verdicts of screening them one at a time. A
   runaway map never disturbs those beside it.
3. Every map on my paper stayed bounded and had a positive estimated exponent during its trial.
4. I never get a blank sheet, or one with a few dots, because a map flew apart or settled down
   after its trial.
5. No two sheets of a run show the same map.
6. Every sheet opens in an ordinary viewer, and prints at its paper's size.

## Other rules
- A seed's sheets also depend on `--candidates`, since a longer search may find better maps. Asking
  for more sheets, or for other paper, keeps the same maps and colors.
- "Settled into a loop" counts exact cycles, and also bounded orbits whose exponent is too low.
- Exponents are in natural logarithms per step.
- A plot is stretched to spread evenly, and then turned, so it isn't in the map's own proportions.
- The pattern repeats every four inches, and is cut off at the paper's edges.
- No palette is used twice until all ten have been.
- If too few maps are fit to print, the sheets for those that are still get saved.
- Sheets are saved and reported in the order of their rank. If one can't be saved, no later one is.
- If the report's reader goes away, as with `| head`, the run stops quietly with exit code 141.
- Ctrl-C, SIGTERM or SIGHUP stops the run once its unfinished files are removed, and it then ends by
  that signal. The last sheet that was saved may not have been reported.
- The output folder is made if it's missing, and may be a link or lie beyond one.
- A file of the same name, which means the same seed, map and paper, is replaced. A link of that
  name is left alone, and that sheet can't be saved.
