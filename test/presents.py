#!/usr/bin/env python3
# Wraps presents with the built program at full size, and joins their pages.
import hashlib

from runs import SEARCHES, check_refused, check_sheet, run

STRIP = 180


def check_joins(pages, paper, across, repeat):
    """The pages have to be windows on one pattern, which repeats every `repeat` inches."""
    side, above = 300 * repeat, []
    for number, page in enumerate(pages):
        rows, (row, column) = check_sheet(page, paper), divmod(number, across)
        width, height = len(rows[0]) // 3, len(rows)
        if number == 0:
            tile = [line[:3 * side] for line in rows[:side]]
            assert tile[:side // 2] != tile[side // 2:], "it repeats sooner than that"

        left, top = column * (width - STRIP) % side, row * (height - STRIP)
        lines = [(line * (width // side + 2))[3 * left:3 * (left + width)] for line in tile]
        assert rows == [lines[(top + y) % side] for y in range(height)], (row, column)

        if column > 0:
            assert [line[:3 * STRIP] for line in rows] == beside, (row, column)
        if row > 0:
            assert rows[:STRIP] == above[number - across], (row, column)
        beside = [line[-3 * STRIP:] for line in rows]
        above.append(rows[-STRIP:])


def check_presents(search, paper, presents, expected, exit_code=0):
    """`expected` has a row for each present that gets a map. Returns each one's pages."""
    arguments = f"{search} --paper {paper}" + "".join(f" --box {each}" for each in presents.split())
    printed, files = run(arguments, exit_code=exit_code)
    report, wrapped = SEARCHES[search], []
    for place, (sides, cut, across, down, repeat, name, looks) in enumerate(expected, 1):
        report += (f"box {sides}: cut {cut} mm, pages {across} across by {down} down, "
                   f"repeat {repeat} in\n")
        for row in range(1, down + 1):
            for column in range(1, across + 1):
                report += (f"wrap-{search.split()[1]}-place{place}-{name}-{paper}-{sides}-"
                           f"r{row}c{column}.png: map {name}, exponent {looks}\n")

        pages, files = files[:across * down], files[across * down:]
        wrapped.append(pages)

    assert printed == report, printed
    for pages, (_, _, across, _, repeat, _, _) in zip(wrapped, expected):
        check_joins(pages, paper, across, repeat)
    return wrapped


[large] = check_presents("--seed 1", "a4", "330x200x120", [
    ("330x200x120", "670 x 480", 4, 2, 4, "TWHMLFEVQYCM", "0.063, sherbet"),
])
check_presents("--seed 1", "a4", "198x129x20 330x200x120", [
    ("198x129x20", "328 x 248", 2, 1, 4, "TWHMLFEVQYCM", "0.063, sherbet"),
    ("330x200x120", "670 x 480", 4, 2, 4, "INSLBPKXPQTN", "0.102, peony"),
])
small = check_presents("--seed 1", "a4", "35x49x49 50x50x50 99x20x150 20x150x100 50x50x50", [
    ("49x49x35", "198 x 114", 1, 1, 1, "TWHMLFEVQYCM", "0.063, sherbet"),
    ("50x50x50", "230 x 130", 1, 1, 2, "INSLBPKXPQTN", "0.102, peony"),
    ("150x99x20", "268 x 200", 1, 1, 2, "PEJNXDKDMTWD", "0.140, aurora"),
    ("150x100x20", "270 x 200", 1, 1, 4, "BOTOTOBRPUPS", "0.045, holly"),
    ("50x50x50", "230 x 130", 1, 1, 2, "RLQPVEWIYKBP", "0.107, porcelain"),
])
check_presents("--seed 7", "a4", "159x110x20 160x110x20 150x120x25", [
    ("159x110x20", "290 x 209", 1, 1, 4, "PGTKKKYKCBPK", "0.244, porcelain"),
    ("160x110x20", "290 x 210", 2, 1, 4, "BMLRKUCQFQJX", "0.188, midnight"),
    ("150x120x25", "320 x 205", 1, 2, 4, "PHODLTFPTRRP", "0.067, sherbet"),
])
check_presents("--seed 7", "a3", "120x330x200 198x129x20", [
    ("330x200x120", "670 x 480", 2, 2, 4, "PGTKKKYKCBPK", "0.244, porcelain"),
    ("198x129x20", "328 x 248", 1, 1, 4, "BMLRKUCQFQJX", "0.188, midnight"),
])
check_presents("--seed 1 --candidates 400", "a4", "198x129x20 50x50x50", [
    ("198x129x20", "328 x 248", 2, 1, 4, "EEPHMOTLCTEE", "0.416, sherbet"),
], exit_code=1)

# Leading zeros are left out of the report and the file names.
check_presents("--seed 1", "tabloid", "120x0330x200 001x1x1", [
    ("330x200x120", "670 x 480", 2, 2, 4, "TWHMLFEVQYCM", "0.063, sherbet"),
    ("1x1x1", "34 x 32", 1, 1, 1, "INSLBPKXPQTN", "0.102, peony"),
])

# Pages join at the smaller repeats too, in both directions.
check_presents("--seed 1", "letter", "300x49x49 400x99x99", [
    ("300x49x49", "226 x 379", 2, 1, 1, "TWHMLFEVQYCM", "0.063, sherbet"),
    ("400x99x99", "426 x 529", 3, 2, 2, "INSLBPKXPQTN", "0.102, peony"),
])

# At 4 inches, a first page is the sheet whose place its present takes.
sheets = run("--seed 1 -n 4")[1]
assert (large[0], small[3][0]) == (sheets[0], sheets[3])

# A present's pages don't depend on the others' sizes, even if one core prints them all on one film.
others = run("--seed 1 --box 198x129x20 --box 50x50x50 --box 9x9x9 --box 20x150x100",
             one_core=True)
assert [others[1][2], others[1][4]] == small[1] + small[3]


def patch_colors(tile):
    """The mean colors of 20 x 20 patches."""
    side, step = len(tile), len(tile) // 20
    return [sum(sum(line[3 * x + channel:3 * (x + step):3]) for line in tile[y:y + step]) / step**2
            for y in range(0, side, step) for x in range(0, side, step) for channel in range(3)]


def distance(one, other):
    return sum(abs(a - b) for a, b in zip(patch_colors(one), patch_colors(other)))


# A smaller repeat is the same design. Its ink is a little heavier, since no thread is thinner than
# a dot, but it's far more like the sheet than the sheet's own mirror image is.
for sheet, [page], side in zip(sheets, small, [300, 600, 600]):
    full, shrunk = check_sheet(sheet, "a4")[:1200], check_sheet(page, "a4")[:side]
    assert 4 * distance(full, shrunk) < distance(full, full[::-1]), side

# If this digest has to change, everyone's saved seeds change too.
digest = hashlib.sha256(b"".join(large + sum(small, []))).hexdigest()
assert digest == "5b5e01e246b51b953011c23c1275d1fa019c193a1928e925084898c2ca75b1fb", digest

# The largest grid gets all its pages, and so does a present after it.
printed, files = run("--seed 1 --box 2000x500x230 --box 1x1x1")
assert "pages 8 across by 8 down" in printed and len(set(files)) == 65, printed

for arguments in ["--box 100x100x100 --box 200x0x50", "--sheets 6 --box 100x100x100",
                  "--box 50x50x50 --box 2000x500x240"]:
    check_refused(arguments, "--box")
