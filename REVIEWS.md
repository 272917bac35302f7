# Reviews

## 2027-01-07, at 56613a8, after `--map` was added
**No bug found.** Three things are left for the owner, below.

### What was tried
- **Named against found.** All 765 winners of `--seed 11 -n 5000`, named to a search of one
  candidate, gave the same lines and bytes. Naming 1 to 33 winners, in order or shuffled, filled the
  other places rightly.
- **Against a model written separately, in C.** 3,000 maps that it called fit were all accepted in
  one run, with its exponents. 300 that it called unfit were each refused, with no report or folder.
  Among 6.7 million chaotic maps, I looked for a loop long enough to pass for a picture. None that
  I found came near, marking at most 356 of the 600 cells needed.
- **Without `--map`,** five runs matched the program from before the ticket (b2c7afa), byte for
  byte. An ordinary run took the same time. `--check` agreed on ten million candidates.
- **Boxes** with a named map, on all five papers at all three repeats. Every pixel of every page
  lay on one unbroken pattern.
- **Odd options:** lower case, spaces, commas, bad UTF-8, a name twice, the largest seed and
  `--sheets`, and the smallest and largest boxes.
- **Files and signals:** four runs at once in one folder, a folder or a pipe in a sheet's place, a
  dangling link, limits on file size and open files, a full or closed output, `nohup`, SIGTERM,
  SIGHUP, SIGQUIT and SIGKILL. Only the last left a hidden file, as README.md says it may.

### For the owner to decide
1. **Should adding a favorite replace earlier sheets without a word?** Run `--seed 1`, and then
   `--seed 1 --map PGTKKKYKCBPK` in the same folder. Every winner moves down a place, so five of the
   six earlier files are replaced by the same maps in other colors. NOTES.md allows replacing, but
   only warns of it for a longer search, and README.md doesn't mention it. Repeating the first
   command brings them back.

   If the second run stops early, one present is left with pages that don't match. Run
   `--seed 1 --box 198x129x20 --box 330x200x120`, and then
   `--seed 1 --box 330x200x120 --map INSLBPKXPQTN | head -4`. That left two of the larger box's pages
   in sherbet and six in peony, with nothing in their names to tell them apart.
2. **Should a thin map be refused?** This is the open question in NOTES.md, and it's no rare case.
   Of 28,492 random maps that were chaotic in the model's trial, about half stay chaotic to the end
   but draw too little. It only matters for a name that's made up or taken from elsewhere, since
   every name from a report was accepted.
3. **How bare may a sheet be?** The tests call a sheet nearly bare at 95% of one color, but the
   program allows a little more. `--seed 1 -n 1 --map EGYQLVXHKNOA` gives a thin outline on a sheet
   that's 97% bare. The barest that I measured from `--seed 11 -n 5000` were just over 95%.

## 2027-01-07, at faef34e, looking where the review above didn't
**No bug found.** Two more things are left for the owner, below.

### What was tried
- **Many seeds.** 1,429 ordinary runs gave 8,574 different maps, and every file passed its
  checksums. By a separate model in C, each map was still chaotic at the end of its plot, and at most
  180 of its four million points fell outside its frame.
- **Maps that change after their trial.** I followed all 768,670 maps that seeds 0 to 999 rank.
  10,615 of them settle down later, 67 of those from first place, and the program refused every one
  by name. It accepted 13 that shrink or move but stay chaotic. The two that lose the most points,
  OXMJFNKRUWGV and JCTEXTNWGFQL, still make good sheets.
- **Other machines.** Seven boxes of mixed repeats had the same report and bytes with `STET_CORES`
  at ten values from 1 to 256, and without AVX-512, under valgrind.
- **1,500 runs,** most of them upset at a random moment by a signal, a closed pipe, or their folder
  being moved or removed. None hung, or left a hidden file or a wrong page.
- **Waits and faults:** a report unread for over two minutes, a run suspended for as long, a report
  sent to a socket or added to a file, and syncs and renames that fail. If the folder's own sync
  fails, the run exits with 3 and names a sheet that is in fact there.
- **Large runs:** a billion candidates (196 s and 1.1 GB), 2,000 sheets (28 s), and 168 A2 pages.
  `--check` agreed, and the counts added up, on both sides of a row's and a batch's size.
- **Odd text:** 29 values of `--out`, and numbers with signs, separators or leading zeros.

### For the owner to decide
1. **Should it be easier to get a favorite in its old colors?** README.md says to put the map in the
   same place, but named maps always come first. `--seed 1` has BOTOTOBRPUPS fourth, in holly, and
   `--seed 1 --map BOTOTOBRPUPS` gives it in sherbet. To get holly by name, you have to name three
   other maps before it. Neither the file nor its name says which place it had.
2. **Does a mirror image count as the same map?** `--seed 1 -n 2 --map PGTKKKYKCBPK --map
   YPKBKCPKKKGT` gives two sheets of one shape, mirrored and in other colors, since the second map is
   the first with x and y swapped. README.md only promises different names. A search is very unlikely
   to draw such a pair, so this only matters for names that are made up.
