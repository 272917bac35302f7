#!/usr/bin/env python3
# Runs the built program at full size, and reads its sheets with Python's own zlib.
import hashlib

from runs import PAPER_MM, SEARCHES, check_sheet, maps_in, run


def digest_of(report, files):
    """Takes the files in the order of their maps' names. That's how file names sorted before they
    gave places, when the digests below were made, and another order would change them."""
    by_map = sorted(zip(maps_in(report), files))
    return hashlib.sha256(b"".join(file for _, file in by_map)).hexdigest()


# A plain run makes six different sheets.
printed, sheets = run("--seed 1")
assert len(set(maps_in(printed))) == len(sheets) == 6
for sheet in sheets:
    check_sheet(sheet, "a4")

# Each file's name gives its place in the report.
assert printed.splitlines() == SEARCHES["--seed 1"].splitlines() + [
    "wrap-1-place1-TWHMLFEVQYCM-a4.png: map TWHMLFEVQYCM, exponent 0.063, sherbet",
    "wrap-1-place2-INSLBPKXPQTN-a4.png: map INSLBPKXPQTN, exponent 0.102, peony",
    "wrap-1-place3-PEJNXDKDMTWD-a4.png: map PEJNXDKDMTWD, exponent 0.140, aurora",
    "wrap-1-place4-BOTOTOBRPUPS-a4.png: map BOTOTOBRPUPS, exponent 0.045, holly",
    "wrap-1-place5-RLQPVEWIYKBP-a4.png: map RLQPVEWIYKBP, exponent 0.107, porcelain",
    "wrap-1-place6-KRPMTWBYKEQS-a4.png: map KRPMTWBYKEQS, exponent 0.120, lagoon",
], printed
longer = run("--seed 1 --candidates 200000")[0]
assert longer.splitlines() == SEARCHES["--seed 1 --candidates 200000"].splitlines() + [
    "wrap-1-place1-TWHMLFEVQYCM-a4.png: map TWHMLFEVQYCM, exponent 0.063, sherbet",
    "wrap-1-place2-INSLBPKXPQTN-a4.png: map INSLBPKXPQTN, exponent 0.102, peony",
    "wrap-1-place3-IGXQARVLFNUA-a4.png: map IGXQARVLFNUA, exponent 0.075, aurora",
    "wrap-1-place4-PEJNXDKDMTWD-a4.png: map PEJNXDKDMTWD, exponent 0.140, holly",
    "wrap-1-place5-IMUDKTIYUBNL-a4.png: map IMUDKTIYUBNL, exponent 0.138, porcelain",
    "wrap-1-place6-SUONPAIGJQFG-a4.png: map SUONPAIGJQFG, exponent 0.155, lagoon",
], longer
eleven = run("--seed 7 --sheets 11 --paper letter")[0]
assert eleven.splitlines() == SEARCHES["--seed 7"].splitlines() + [
    "wrap-7-place1-PGTKKKYKCBPK-letter.png: map PGTKKKYKCBPK, exponent 0.244, porcelain",
    "wrap-7-place2-BMLRKUCQFQJX-letter.png: map BMLRKUCQFQJX, exponent 0.188, midnight",
    "wrap-7-place3-PHODLTFPTRRP-letter.png: map PHODLTFPTRRP, exponent 0.067, sherbet",
    "wrap-7-place4-PDXHWBTEOEYD-letter.png: map PDXHWBTEOEYD, exponent 0.224, lagoon",
    "wrap-7-place5-EPIRNSXGYEEI-letter.png: map EPIRNSXGYEEI, exponent 0.129, holly",
    "wrap-7-place6-ARKSDYJGFWNI-letter.png: map ARKSDYJGFWNI, exponent 0.117, aurora",
    "wrap-7-place7-NFGWDPUGDMYB-letter.png: map NFGWDPUGDMYB, exponent 0.078, ember",
    "wrap-7-place8-OVCMCDDYWUOT-letter.png: map OVCMCDDYWUOT, exponent 0.094, cranberry",
    "wrap-7-place9-LKJOHDBAGWID-letter.png: map LKJOHDBAGWID, exponent 0.116, peony",
    "wrap-7-place10-XQAIMAJFSSIE-letter.png: map XQAIMAJFSSIE, exponent 0.137, meadow",
    "wrap-7-place11-KBNOEQLTTTCY-letter.png: map KBNOEQLTTTCY, exponent 0.149, porcelain",
], eleven

# The same seed gives the same bytes, on any number of cores.
assert run("--seed 1", one_core=True) == (printed, sheets)

# They're also the same on any processor, and as in earlier versions. If this digest has to change,
# everyone's saved seeds change too.
digest = digest_of(printed, sheets)
assert digest == "8ad681c12869dd646e06b5f7b43655ff0d93fa2c004d6ea3297f725a8e91c14a", digest

# This digest is from the program as it was before it was tuned. The run uses every palette, and has
# enough pixels to show a color whose estimate was wrongly trusted.
digest = digest_of(*run("--seed 11 --candidates 300000 -n 10 --paper a3"))
assert digest == "d20439f8522e4ac42074e6f34c05cf92fc5d861ccdc1ae544a6d01a5bdfe8b74", digest

# Asking for more sheets keeps those, and another seed shares no map with them.
report, files = run("--seed 1 -n 8")
assert report.startswith(printed) and len(files) == 8 and files[:6] == sheets, report
assert not any(name in printed for name in maps_in(run("-s 2")[0]))

# A run with no seed prints the one that repeats it.
unseeded = run("-n 1")
assert run(f"-n 1 --seed {unseeded[0].split()[1]}") == unseeded

# Other paper keeps the same maps and colors: each sheet is a corner of the largest one, and has the
# same caption.
largest = {}
for paper in sorted(PAPER_MM, key=PAPER_MM.get, reverse=True):
    report, files = run(f"--seed 3 -n 2 --paper {paper}")
    captions = [line.split(": ")[1] for line in report.splitlines()[2:]]
    assert len(captions) == len(files) == 2
    for place, (file, caption) in enumerate(zip(files, captions), 1):
        rows = check_sheet(file, paper)
        whole_caption, whole = largest.setdefault(place, (caption, rows))
        assert caption == whole_caption, (paper, caption, whole_caption)
        assert rows == [row[:len(rows[0])] for row in whole[:len(rows)]], (paper, place)

# A search that comes up short saves what it has.
assert len(run("--seed 1 --candidates 1000 -n 50", exit_code=1)[1]) == 10
