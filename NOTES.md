# Notes

## Open questions about the spec
None.

## Rules that must always hold
1. The same seed gives me the same sheets, byte for byte.
2. Screening maps side by side gives exactly the verdicts of screening them one at a time. A
   runaway map never disturbs those beside it.
3. Every map on my paper stayed bounded and had a positive estimated exponent during its trial.
   Bounded means within 1,000 of the origin on both axes, and positive means above 0.01.
4. I never get a blank sheet, or one with a few dots, because a map flew apart or settled down
   after its trial.
5. No two sheets or presents of a run show the same map. Only the pages of one present share one.
6. Every sheet opens in an ordinary viewer, and prints at its paper's size.
7. A present's pages cover its cut, and join with no seam: a shared strip is the same on both pages,
   pixel for pixel.
8. A box's pages never depend on the other boxes' sizes.
9. Without `--box` or `--map`, every run's report and sheets are as they were before there were
   boxes, byte for byte, and no slower, except that each file's name gives its place.
10. A named map's sheet or pages are, byte for byte, what I'd get if the search had put that map in
    that place.
11. Without `--map`, every run's report and files are as they were before maps could be named, byte
    for byte, and no slower, except that each file's name gives its place.
12. Two files that the program gives the same name have the same bytes, whichever runs made them. So
    no run, finished or stopped, changes a sheet or page that an earlier one saved.
13. Every sheet and page has the bytes that it had before names gave places, and no run is slower.

What these rules and those below say of a sheet holds for each of a present's pages too. Rules
3 to 5 hold for named maps as well.

## Other rules
- A seed's sheets also depend on `--candidates`, since a longer search may find better maps. Asking
  for more sheets, or for other paper, keeps the same maps and colors.
- "Settled into a loop" counts exact cycles, and also bounded orbits whose exponent is too low.
- Exponents are in natural logarithms per step.
- A plot is stretched to spread evenly, and then turned, so it isn't in the map's own proportions.
- A plain sheet's pattern repeats every four inches, and is cut off at the paper's edges.
- Each box takes one sheet's place, and gets the map, colors and angle that the sheet would. At a
  4 inch repeat, its first page has exactly that sheet's pixels.
- A box's sides may have leading zeros, which the report and the file names leave out.
- A box gets the grid with the fewest pages, and on a tie, the fewest across.
- A grid makes no allowance for the printer's rim at its outer edges, since the cut has 30 mm to
  spare.
- A badly written box, `--box` with `--sheets` and a box of more than 64 pages are refused before
  any report, file or folder is made. The last names a larger paper that would do, or says that none
  would.
- Named maps take the first places, in the order given, and the search's winners fill the rest, best
  first. A winner that was also named is passed over, but still counts in the search's line.
- A name is refused if it's badly written or given twice, or if its map fails its trial, or has
  flown apart or draws too little by the end of its plot. So are more names than places. All of
  that comes before any report, file or folder is made.
- A named map that draws too little, such as RREIUNNIYPOF, is refused, even if it stays chaotic.
- A thin map that passes that check is printed, however bare its sheet. EGYQLVXHKNOA leaves 97%
  bare. A named map isn't ranked, so the search might have thought it too thin.
- Maps with different names are different maps, even if one is the other's mirror image.
- No palette is used twice until all ten have been.
- If too few maps are fit to print, the sheets for those that are still get saved. The earliest
  boxes get all their pages, the rest get no line, and "only made 1 of 2" counts boxes. It counts
  those with named maps too.
- Sheets are saved and reported in the order of their places, and a box's pages row by row from the
  top left. If one can't be saved, no later one is.
- A box's line is printed with its first page's, so there's none if that page can't be saved.
- If the report's reader goes away, as with `| head`, the run stops quietly with exit code 141.
- Ctrl-C, SIGTERM or SIGHUP stops the run once its unfinished files are removed, and it then ends by
  that signal. The last sheet that was saved may not have been reported.
- No run removes another's hidden files, even those that a killed run left.
- The output folder is made if it's missing, and may be a link or lie beyond one.
- Every file's name gives its place, straight after the seed. Places count from 1 in the report's
  order, with no leading zeros, and all of a present's pages have its box's place.
- A file of the same name is replaced without a word. A link of that name is left alone, and that
  sheet can't be saved. Files with the old kind of name, which has no place, are left alone.
