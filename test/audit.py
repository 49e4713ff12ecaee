#!/usr/bin/env python3
"""Runs the built program, $PROGRAM, and checks every rule against the SVG that it draws.

The picture is read by an XML parser, and compared with what this script works out from the input.
"""
import collections
import math
import os
import pathlib
import random
import re
import subprocess
import xml.etree.ElementTree as ElementTree


def large_herd(variant_count, width):
    """Returns FASTA for a family tree of which half was sampled, with a few unread bases."""
    rng = random.Random(1)
    family = [rng.choices("ACGT", k=width)]
    for _ in range(2 * variant_count):
        child = list(rng.choice(family))
        for _ in range(rng.randint(1, 3)):
            child[rng.randrange(width)] = rng.choice("ACGT")
        family.append(child)

    records = []
    for sequence in rng.sample(family, variant_count):
        for _ in range(rng.choice([1, 1, 2, 3, 12])):
            letters = list(sequence)
            if rng.random() < 0.03:
                letters[rng.randrange(width)] = rng.choice("N-?R")
            site = rng.choice(["Captive", "North", "South", "Hill & <Dale>"])
            records.append(f">a{len(records)}|{site}\n{''.join(letters)}\n")
    return "".join(records)


def with_class(element, name):
    return [each for each in element.iter() if each.get("class") == name]


def distance(a, b):
    return sum(x != y for x, y in zip(a, b))


def shortest_length(pairs, without=None):
    """Kruskal's algorithm, on sorted (distance, a, b)."""
    parents = {}

    def root(node):
        while node in parents:
            parents[node] = parents.get(parents[node], parents[node])
            node = parents[node]
        return node

    length = 0
    for changes, a, b in pairs:
        if without != a and without != b and root(a) != root(b):
            parents[root(a)] = root(b)
            length += changes
    return length


def check_circles(picture, samples, known):
    """Returns each circle's sequence, by its name."""
    sequences, counted = {}, []
    for circle in with_class(picture, "variant"):
        summary, *site_lines = circle[0].text.split("\n")
        animals = [name for line in site_lines for name in line.split(": ")[1].split(", ")]
        counted += animals
        [sequence] = {"".join(samples[name][1][at] for at in known) for name in animals}
        sequences[summary.split(":")[0]] = sequence

        sites = collections.Counter(samples[name][0] for name in animals)
        assert len(with_class(circle, "slice")) == len(sites), summary
        assert len(with_class(circle, "ring")) == ("Captive" not in sites), summary
        radius = float(with_class(circle, "outline")[0].get("r"))
        assert math.isclose(radius, 11 * math.sqrt(len(animals)), abs_tol=0.01), summary

    assert sorted(counted) == sorted(samples)
    return sequences


def check_links(picture, sequences, known):
    """Adds the intermediates to `sequences`, by following the changes that the links list."""
    links = []
    for link in with_class(picture, "link"):
        a, b, changes = re.fullmatch(r"(\w+) to (\w+): .* \((.*)\)", link[0].text).groups()
        links.append((a, b, changes.split(), len(with_class(link, "tick"))))

    while any(a not in sequences or b not in sequences for a, b, _, _ in links):
        for a, b, changes, _ in links:
            for start, end, side in [(a, b, -1), (b, a, 0)]:
                if start in sequences and end not in sequences:
                    letters = list(sequences[start])
                    for change in changes:
                        letters[known.index(int(change[1:-1]) - 1)] = change[side]
                    sequences[end] = "".join(letters)

    for a, b, _, ticks in links:
        assert ticks == distance(sequences[a], sequences[b]), (a, b)
    return sorted((ticks, a, b) for a, b, _, ticks in links)


def audit(fasta):
    run = subprocess.run([os.environ["PROGRAM"]], input=fasta.encode(), capture_output=True)
    assert run.returncode == 0, run.stderr
    picture = ElementTree.fromstring(run.stdout)

    records = re.findall(r">(.*)\|(.*)\n(.*)", fasta)
    samples = {animal: (site, letters) for animal, site, letters in records}
    columns = zip(*(letters for _, letters in samples.values()))
    known = [at for at, column in enumerate(columns) if set(column) <= set("ACGT")]

    sequences = check_circles(picture, samples, known)
    sampled = set(sequences)
    links = check_links(picture, sequences, known)
    assert len(set(sequences.values())) == len(sequences)

    pairs = sorted(
        (distance(sequences[a], sequences[b]), a, b) for a in sequences for b in sequences if a < b
    )
    length = shortest_length(pairs)
    assert shortest_length(links) == length

    inferred = set(sequences) - sampled
    assert len(with_class(picture, "inferred")) == len(inferred) > 0
    for node in inferred:
        assert shortest_length(pairs, without=node) > length, node


audit((pathlib.Path(__file__).parent.parent / "examples/wallabies.fasta").read_text())
audit(large_herd(300, 600))
