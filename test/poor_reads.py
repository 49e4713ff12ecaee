#!/usr/bin/env python3
"""Runs the built program, $PROGRAM, on a herd of whole mitochondrial genomes with poor reads.

Every row of --reads is compared with this script's own count, and with the report at that limit.
"""
import os
import random
import re
import subprocess

WIDTH = 16_500


def poorly_read_herd():
    """Returns each animal's site and letters, by its name. A fifth have an unread stretch."""
    rng = random.Random(1)
    family = [rng.choices("ACGT", k=WIDTH)]
    for _ in range(40):
        family.append(list(rng.choice(family)))
        family[-1][rng.randrange(WIDTH)] = rng.choice("ACGT")

    herd = {}
    for animal in range(120):
        letters = "".join(rng.choice(family))
        if rng.random() < 0.2:
            start, end = sorted(rng.sample(range(WIDTH), 2))
            letters = letters[:start] + "N" * (end - start) + letters[end:]
        herd[f"a{animal}"] = rng.choice(["Captive", "North", "South"]), letters
    return herd


def run(*options):
    return subprocess.check_output([os.environ["PROGRAM"], *options], input=fasta, text=True)


def checked_row(limit):
    """Checks the report at this limit, and returns the row that --reads should have for it."""
    left_out = set().union(*(gaps for gaps in unknown.values() if len(gaps) <= limit))
    compared = [at for at in range(WIDTH) if at not in left_out]
    kept = [name for name in herd if unknown[name] <= left_out]
    sequences = {name: "".join(herd[name][1][at] for at in compared) for name in kept}
    variants = set(sequences.values())
    absent = variants - {sequences[name] for name in kept if herd[name][0] == "Captive"}

    report = run("--report", "--max-unknown", str(limit))
    assert f"\n{len(kept)} animals, compared at the {len(compared):,} of 16,500" in report
    assert len(re.findall(r"\n  V\d+:", report)) == len(variants)
    assert report.count(", absent from captivity") == len(absent)
    in_circles = ", ".join(re.findall(r"\n    \w+: (.*)", report)).split(", ")
    assert sorted(in_circles) == sorted(kept)
    assert sorted(in_circles + re.findall(r"\n  (a\d+) \(", report)) == sorted(herd)
    return [limit, len(kept), len(compared), len(variants), len(absent)]


herd = poorly_read_herd()
fasta = "".join(f">{name}|{site}\n{letters}\n" for name, (site, letters) in herd.items())
unknown = {name: {at for at in range(WIDTH) if herd[name][1][at] == "N"} for name in herd}

table = run("--reads").split("\n\n")[0].splitlines()[1:]
limits = sorted({len(gaps) for gaps in unknown.values()})
assert [[int(cell) for cell in row.split()] for row in table] == list(map(checked_row, limits))
