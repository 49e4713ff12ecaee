#!/usr/bin/env python3
"""Runs the built program, $PROGRAM, on a large herd whose 600 trap lines are merged into 12 sites.

Each output is compared with the one for edited headers, and the network with the unmerged one.
"""
import os
import random
import re
import subprocess

WIDTH = 200


def trapped_herd():
    """Returns each animal's trap line and letters. A few have an unread start."""
    rng = random.Random(1)
    family = [rng.choices("ACGT", k=WIDTH)]
    for _ in range(60):
        family.append(list(rng.choice(family)))
        family[-1][rng.randrange(WIDTH)] = rng.choice("ACGT")

    herd = [("Captive", "".join(family[0]))]
    for animal in range(10_000):
        unread = rng.randint(1, 5) if rng.random() < 0.01 else 0
        herd.append((f"Line {animal % 600}", "N" * unread + "".join(rng.choice(family)[unread:])))
    return herd


def run(renamed, *options):
    fasta = "".join(
        f">a{animal}|{renamed.get(site, site)}\n{letters}\n"
        for animal, (site, letters) in enumerate(herd)
    )
    return subprocess.check_output([os.environ["PROGRAM"], *options], input=fasta, text=True)


def network(picture):
    """Returns the animals in each circle, and each link's changes and number of ticks."""
    circles = re.findall(r'<g class="variant"><title>([^<]*)', picture)
    links = re.findall(r'<g class="link"><title>([^<]*)(.*)', picture)
    assert circles and links
    return (
        [sorted(re.findall(r"\ba\d+", circle)) for circle in circles],
        [(title, shapes.count('"tick"')) for title, shapes in links],
    )


herd = trapped_herd()
targets = {f"Line {line}": f"Valley {line % 12}" for line in range(600)}
merges = [f"--merge={line.upper()} = {site}" for line, site in targets.items()]

for options in [[], ["--report"], ["--reads"], ["--max-unknown", "2", "-c", "valley 3"]]:
    assert run({}, *merges, *options) == run(targets, *options), options

assert network(run({}, *merges)) == network(run({}))
