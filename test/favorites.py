#!/usr/bin/env python3
# Asks the built program for maps by name, at full size.
from runs import SEARCHES, check_refused, check_sheet, maps_in, run


def check_report(search, arguments, lines, paper="a4", **options):
    printed, files = run(f"{search} {arguments}", **options)
    assert printed == SEARCHES[search] + "".join(f"{line}\n" for line in lines), printed
    for file in files:
        check_sheet(file, paper)


check_report("--seed 1", "--map PGTKKKYKCBPK", [
    "wrap-1-place1-PGTKKKYKCBPK-a4.png: map PGTKKKYKCBPK, exponent 0.244, sherbet",
    "wrap-1-place2-TWHMLFEVQYCM-a4.png: map TWHMLFEVQYCM, exponent 0.063, peony",
    "wrap-1-place3-INSLBPKXPQTN-a4.png: map INSLBPKXPQTN, exponent 0.102, aurora",
    "wrap-1-place4-PEJNXDKDMTWD-a4.png: map PEJNXDKDMTWD, exponent 0.140, holly",
    "wrap-1-place5-BOTOTOBRPUPS-a4.png: map BOTOTOBRPUPS, exponent 0.045, porcelain",
    "wrap-1-place6-RLQPVEWIYKBP-a4.png: map RLQPVEWIYKBP, exponent 0.107, lagoon",
])
check_report("--seed 1", "--sheets 4 --map PEJNXDKDMTWD", [
    "wrap-1-place1-PEJNXDKDMTWD-a4.png: map PEJNXDKDMTWD, exponent 0.140, sherbet",
    "wrap-1-place2-TWHMLFEVQYCM-a4.png: map TWHMLFEVQYCM, exponent 0.063, peony",
    "wrap-1-place3-INSLBPKXPQTN-a4.png: map INSLBPKXPQTN, exponent 0.102, aurora",
    "wrap-1-place4-BOTOTOBRPUPS-a4.png: map BOTOTOBRPUPS, exponent 0.045, holly",
])
check_report("--seed 7", "--paper a3 --sheets 3 --map INSLBPKXPQTN --map TWHMLFEVQYCM", [
    "wrap-7-place1-INSLBPKXPQTN-a3.png: map INSLBPKXPQTN, exponent 0.102, porcelain",
    "wrap-7-place2-TWHMLFEVQYCM-a3.png: map TWHMLFEVQYCM, exponent 0.063, midnight",
    "wrap-7-place3-PGTKKKYKCBPK-a3.png: map PGTKKKYKCBPK, exponent 0.244, sherbet",
], paper="a3")
check_report("--seed 1", "--box 198x129x20 --box 35x49x49 --map PGTKKKYKCBPK", [
    "box 198x129x20: cut 328 x 248 mm, pages 2 across by 1 down, repeat 4 in",
    "wrap-1-place1-PGTKKKYKCBPK-a4-198x129x20-r1c1.png: map PGTKKKYKCBPK, exponent 0.244, sherbet",
    "wrap-1-place1-PGTKKKYKCBPK-a4-198x129x20-r1c2.png: map PGTKKKYKCBPK, exponent 0.244, sherbet",
    "box 49x49x35: cut 198 x 114 mm, pages 1 across by 1 down, repeat 1 in",
    "wrap-1-place2-TWHMLFEVQYCM-a4-49x49x35-r1c1.png: map TWHMLFEVQYCM, exponent 0.063, peony",
])
check_report("--seed 1 --candidates 1", "--sheets 2 --map BMLRKUCQFQJX --map PHODLTFPTRRP", [
    "wrap-1-place1-BMLRKUCQFQJX-a4.png: map BMLRKUCQFQJX, exponent 0.188, sherbet",
    "wrap-1-place2-PHODLTFPTRRP-a4.png: map PHODLTFPTRRP, exponent 0.067, peony",
])
check_report("--seed 1 --candidates 400", "--sheets 3 --map PGTKKKYKCBPK", [
    "wrap-1-place1-PGTKKKYKCBPK-a4.png: map PGTKKKYKCBPK, exponent 0.244, sherbet",
    "wrap-1-place2-EEPHMOTLCTEE-a4.png: map EEPHMOTLCTEE, exponent 0.416, peony",
], exit_code=1, error_has="only made 2 of 3")
check_report("--seed 1", "--box 330x200x120 --map INSLBPKXPQTN", [
    "box 330x200x120: cut 670 x 480 mm, pages 4 across by 2 down, repeat 4 in",
    *(f"wrap-1-place1-INSLBPKXPQTN-a4-330x200x120-r{row}c{column}.png: "
      "map INSLBPKXPQTN, exponent 0.102, sherbet" for row in (1, 2) for column in (1, 2, 3, 4)),
])

# The second is the first one's mirror image. The third is so thin that it leaves 97% bare.
printed, files = run("--seed 1 --sheets 3 "
                     "--map PGTKKKYKCBPK --map YPKBKCPKKKGT --map EGYQLVXHKNOA")
assert printed.splitlines() == SEARCHES["--seed 1"].splitlines() + [
    "wrap-1-place1-PGTKKKYKCBPK-a4.png: map PGTKKKYKCBPK, exponent 0.244, sherbet",
    "wrap-1-place2-YPKBKCPKKKGT-a4.png: map YPKBKCPKKKGT, exponent 0.234, peony",
    "wrap-1-place3-EGYQLVXHKNOA-a4.png: map EGYQLVXHKNOA, exponent 0.014, aurora",
], printed
for file, most_bare in zip(files, [0.95, 0.95, 0.98]):
    check_sheet(file, "a4", most_bare)


def naming(names):
    return " ".join(f"--map {name}" for name in names)


# Naming a search's first winners changes no byte. Nor does naming them all to a search that never
# draws them.
for arguments in ["--seed 1 -n 12",
                  "--seed 7 -p letter --box 198x129x20 --box 50x50x50 --box 9x9x9"]:
    printed, files = run(arguments)
    names = list(dict.fromkeys(maps_in(printed)))  # A present's pages all give its map.
    assert run(f"{arguments} {naming(names[:2])}") == (printed, files), arguments
    assert run(f"{arguments} --candidates 1 {naming(names)}", one_core=True)[1] == files, arguments

# A winner that's named moves to the front and isn't printed again, so later places are unchanged.
(plain, sheets), (printed, files) = run("--seed 1"), run("--seed 1 --map PEJNXDKDMTWD")
assert maps_in(printed) == [maps_in(plain)[place - 1] for place in [3, 1, 2, 4, 5, 6]], printed
assert files[3:] == sheets[3:]

# A favorite from place 4 gets its old colors back with its old seed and any three names before it.
others = naming(["PGTKKKYKCBPK", "BMLRKUCQFQJX", "PHODLTFPTRRP"])
assert run(f"--seed 1 {others} --map BOTOTOBRPUPS")[1][3] == sheets[3]

# If it's the search's only winner, nothing is left for a second place.
run("--seed 1 --candidates 400 -n 2 --map EEPHMOTLCTEE", exit_code=1, error_has="only made 1 of 2")

# The search draws this map, and leaves it out of its ranking as too thin.
check_sheet(run("--seed 1 -n 1 --map HSVFCKQBBFWA")[1][0], "a4")

for arguments in [
    "--map PGTKKKYKCBPZ",
    "--map PGTKKKYKCBP",
    "--box 50x50x50 --map PGTKKKYKCBPK --map BMLRKUCQFQJX",
    "--map YYYYYYYYYYYY",                 # It flies apart in its trial.
    "--box 50x50x50 --map KUQWUVGXBIYR",  # It falls into a loop after its trial.
    "--map RREIUNNIYPOF",                 # It draws a mere wire.
    "--sheets 1 --map RREIUNNIYPOF",
]:
    check_refused(arguments, "--map")

# A refusal says which name is at fault, and why.
for arguments, message in [
    ("--map PGTKKKYKCBPK --map BMLRKUCQFQJX --map PGTKKKYKCBPK", "PGTKKKYKCBPK is given twice"),
    ("--map MMMMMMMMMMMM", "MMMMMMMMMMMM isn't chaotic"),
    ("--map PGTKKKYKCBPK --map BNSBFYTQHLBV", "BNSBFYTQHLBV isn't fit to print"),
]:
    check_refused(arguments, f"--map {message}")
