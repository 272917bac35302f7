# Notes

## Open questions about the spec
None.

## Rules that must always hold
1. The same seed gives me the same sheets, byte for byte, even if I saved that seed from an earlier
   version. A file's bytes depend only on what its name gives, and not on whether its map was a
   favorite or was found, or on the other presents' sizes. So no run, finished or stopped, changes a
   sheet that an earlier one saved.
2. Screening maps side by side gives exactly the verdicts of screening them one at a time. A
   runaway map never disturbs those beside it.
3. Every map on my paper stayed bounded and had a positive estimated exponent during its trial.
   Bounded means within 1,000 of the origin on both axes, and positive means above 0.01.
4. I never get a blank sheet, or one with a few dots, because a map flew apart or settled down
   after its trial.
5. No two sheets or presents of a run show the same map. Only the pages of one present share one.
6. Every sheet opens in an ordinary viewer, and prints at its paper's size.
7. A present's pages cover its cut, and join with no seam: a shared strip is the same on both pages,
   pixel for pixel.

What these rules and those below say of a sheet holds for each of a present's pages too, and what
they say of a map holds for a favorite.

## Other rules
Maps and pictures:
- A seed's sheets also depend on `--candidates`, since a longer search may find better maps. Asking
  for more sheets, or for other paper, keeps the same maps and colors.
- "Settled into a loop" counts exact cycles, and also bounded orbits whose exponent is too low.
- Exponents are in natural logarithms per step.
- A plot is scaled to spread evenly, and then turned, so it isn't in the map's own proportions.
- A plain sheet's pattern repeats every four inches, and is cut off at the paper's edges.
- No palette is used twice until all ten have been.

Presents:
- Each present takes one sheet's place, and gets the map, colors and angle that the sheet would. At
  a 4 inch repeat, its first page has exactly that sheet's pixels.
- Its sides may have leading zeros, which the report and the file names leave out.
- If two grids have equally few pages, it gets the one with fewer across.
- A badly written `--box`, `--box` with `--sheets` and a present of more than 64 pages are refused
  before any report, file or folder is made. The last names a larger paper that would do, or says
  that none would.

Favorites:
- A favorite is refused if it draws too little by the end of its plot, even if it stays chaotic, as
  RREIUNNIYPOF does. One that passes is printed however bare its sheet, even if the search would
  have thought it too thin. EGYQLVXHKNOA leaves 97% bare.
- If the search also finds a favorite, it still counts in the search's line.
- Maps with different names are different maps, even if one is the other's mirror image.

Saving and stopping:
- If too few maps are fit to print, the sheets for those that are still get saved. The earliest
  presents get all their pages, the rest get no line, and "only made 1 of 2" counts presents.
- Sheets are saved and reported in the order of their places, and a present's pages row by row from
  the top left. If one can't be saved, no later one is.
- A present's line is printed with its first page's, so there's none if that page can't be saved.
- The output folder is made if it's missing, and may be a link or lie beyond one.
- A link that has a sheet's name is left alone, and that sheet can't be saved.
- If the report's reader goes away, as with `| head`, the run stops quietly with exit code 141.
- Ctrl-C, SIGTERM or SIGHUP stops the run once its unfinished files are removed, even if nobody is
  reading the report, and it then ends by that signal. The last sheet that was saved may not have
  been reported.
