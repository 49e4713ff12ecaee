#!/usr/bin/env python3
"""Runs the built program, $PROGRAM, and checks every rule against the SVG that it draws.

The picture is read by an XML parser, and compared with what this script works out from the input.
"""
import cmath
import collections
import itertools
import math
import os
import pathlib
import random
import re
import subprocess
import xml.etree.ElementTree as ElementTree


def large_herd(variant_count, width):
    """Returns FASTA for a family tree of which half was sampled, with a few unread bases."""
    rng = random.Random(1)
    family = [rng.choices("ACGT", k=width)]
    for _ in range(2 * variant_count):
        child = list(rng.choice(family))
        for _ in range(rng.randint(1, 3)):
            child[rng.randrange(width)] = rng.choice("ACGT")
        family.append(child)

    records = []
    for sequence in rng.sample(family, variant_count):
        for _ in range(rng.choice([1, 1, 2, 3, 12])):
            letters = list(sequence)
            if rng.random() < 0.03:
                letters[rng.randrange(width)] = rng.choice("N-?R")
            site = rng.choice(["Captive", "North", "South", "Hill & <Dale>"])
            records.append(f">a{len(records)}|{site}\n{''.join(letters)}\n")
    return "".join(records)


def tangled_herd(seed):
    """Returns FASTA for unrelated variants of a few positions, whose many ties cross each other."""
    rng = random.Random(seed)
    sites = ["Captive"] + rng.choices(["Captive", "North", "South"], k=199)
    return "".join(
        f">a{animal}|{site}\n{''.join(rng.choices('AG', k=12))}\n"
        for animal, site in enumerate(sites)
    )


def with_class(element, name):
    return [each for each in element.iter() if each.get("class") == name]


def points(shape):
    """Returns the points that a path or a polygon goes through, each as x + yj."""
    text = re.sub(r"A\S+ 0 0 1", "", shape.get("d") or shape.get("points"))
    return [complex(float(x), float(y)) for x, y in re.findall(r"([-\d.]+),([-\d.]+)", text)]


def disc(shape):
    """Returns the center and radius of a circle or a diamond."""
    if shape.get("points"):
        corners = points(shape)
        return sum(corners) / 4, abs(corners[0] - corners[2]) / 2
    return complex(float(shape.get("cx")), float(shape.get("cy"))), float(shape.get("r"))


def gap(point, start, end):
    """Returns how far a point is from a line segment."""
    along = min(max(((point - start) / (end - start)).real, 0), 1)
    return abs(start + along * (end - start) - point)


def are_apart(a, b):
    """Whether there's white between two strokes, each given by its ends."""

    def straddles(ends, start, end):
        return math.prod(((point - start) / (end - start)).imag for point in ends) < 0

    gaps = [gap(point, *b) for point in a] + [gap(point, *a) for point in b]
    return min(gaps) > 2 and not (straddles(a, *b) and straddles(b, *a))


def label_gap(label, point):
    """Returns how far a point is from a label's text, whose letters average 5.4 pixels by 8."""
    offset = point - complex(float(label.get("x")), float(label.get("y")) - 4)
    outside = abs(offset.real) - 2.7 * len(label.text), abs(offset.imag) - 4
    return math.hypot(*(max(each, 0) for each in outside))


def distance(a, b):
    return sum(x != y for x, y in zip(a, b))


def shortest_length(pairs, without=None):
    """Kruskal's algorithm, on sorted (distance, a, b)."""
    parents = {}

    def root(node):
        while node in parents:
            parents[node] = parents.get(parents[node], parents[node])
            node = parents[node]
        return node

    length = 0
    for changes, a, b in pairs:
        if without != a and without != b and root(a) != root(b):
            parents[root(a)] = root(b)
            length += changes
    return length


def links_of_shortest_trees(pairs):
    """A pair is in some shortest tree unless shorter links already join it. `pairs` is sorted."""
    islands = {node: {node} for _, *ends in pairs for node in ends}
    links = []
    for _, equals in itertools.groupby(pairs, key=lambda pair: pair[0]):
        joining = [(changes, a, b) for changes, a, b in equals if b not in islands[a]]
        links += joining
        for _, a, b in joining:
            merged = islands[a] | islands[b]
            islands.update(dict.fromkeys(merged, merged))
    return links


def check_slices(circle, sites, colors):
    """The slices go once around the circle, and each site's is as wide as its share."""
    center, radius = disc(with_class(circle, "outline")[0])
    slices = with_class(circle, "slice")
    assert sorted(each.get("fill") for each in slices) == sorted(colors[site] for site in sites)

    shares = {colors[site]: count / sum(sites.values()) for site, count in sites.items()}
    turned = -0.25
    for each in slices:
        share = shares[each.get("fill")]
        turns = [turned, turned + share / 2, turned + share]
        rim = [center + cmath.rect(radius, turn * math.tau) for turn in turns]
        expected = rim if share == 1 else [center] + rim
        assert len(points(each)) == len(expected)
        assert all(abs(a - b) < 0.03 for a, b in zip(points(each), expected)), circle[0].text
        assert re.findall(r"A(\S+) 0 0 1", each.get("d")) == [f"{radius:.2f},{radius:.2f}"] * 2
        turned += share

    # A ring is filled, so it has to go under the slices, and has to show around them.
    for ring in with_class(circle, "ring"):
        assert ring is circle[1] and disc(ring)[0] == center and disc(ring)[1] > radius + 3


def check_circles(picture, samples, known, colors):
    """Returns each circle's sequence, by its name."""
    sequences, counted = {}, []
    for circle in with_class(picture, "variant"):
        summary, *site_lines = circle[0].text.split("\n")
        animals = [name for line in site_lines for name in line.split(": ")[1].split(", ")]
        counted += animals
        for site, names in (line.strip().split(": ") for line in site_lines):
            assert {samples[name][0] for name in names.split(", ")} == {site}, summary
        [sequence] = {"".join(samples[name][1][at] for at in known) for name in animals}
        sequences[summary.split(":")[0]] = sequence

        sites = collections.Counter(samples[name][0] for name in animals)
        assert len(with_class(circle, "slice")) == len(sites), summary
        check_slices(circle, sites, colors)
        assert len(with_class(circle, "ring")) == ("Captive" not in sites), summary
        radius = float(with_class(circle, "outline")[0].get("r"))
        assert math.isclose(radius, 11 * math.sqrt(len(animals)), abs_tol=0.01), summary

    assert sorted(counted) == sorted(samples)
    return sequences


def check_links(picture, sequences, known):
    """Adds the intermediates to `sequences`, by following the changes that the links list."""
    links = []
    for link in with_class(picture, "link"):
        a, b, changes = re.fullmatch(r"(\w+) to (\w+): .* \((.*)\)", link[0].text).groups()
        links.append((a, b, changes.split(), len(with_class(link, "tick"))))

    while any(a not in sequences or b not in sequences for a, b, _, _ in links):
        for a, b, changes, _ in links:
            for start, end, side in [(a, b, -1), (b, a, 0)]:
                if start in sequences and end not in sequences:
                    letters = list(sequences[start])
                    for change in changes:
                        letters[known.index(int(change[1:-1]) - 1)] = change[side]
                    sequences[end] = "".join(letters)

    for a, b, _, ticks in links:
        assert ticks == distance(sequences[a], sequences[b]), (a, b)
    return sorted((ticks, a, b) for a, b, _, ticks in links)


def check_table(legend, samples, known):
    """Returns the color that the table of sites gives each one."""
    held = collections.defaultdict(list)
    for site, letters in samples.values():
        held[site].append("".join(letters[at] for at in known))

    expected = []
    for site in held.keys() - {"Captive"}:
        absent = set(held[site]) - set(held["Captive"])
        only_here = absent.difference(*(held[other] for other in held if other != site))
        expected.append([site, len(held[site]), len(set(held[site])), len(absent), len(only_here)])
    expected.sort(key=lambda row: (-row[3], -row[4], row[0]))
    expected.append(["Captive", len(held["Captive"]), len(set(held["Captive"])), "captive", "-"])

    rows = collections.defaultdict(list)
    cells = with_class(legend, "left cell") + with_class(legend, "right cell")
    for cell in sorted(cells, key=lambda cell: (float(cell.get("y")), float(cell.get("x")))):
        rows[float(cell.get("y"))].append(cell.text)
    assert list(rows.values()) == [[str(cell) for cell in row] for row in expected]

    colors = {}
    for swatch in with_class(legend, "slice"):
        top, bottom, _ = points(swatch)
        [site] = [row[0] for y, row in rows.items() if top.imag < y < bottom.imag]
        colors[site] = swatch.get("fill")
    assert len(set(colors.values())) == len(held)
    return colors


def check_places(picture, body):
    """Each link joins the nodes that it names, and nothing hides a node or a tick."""
    groups = with_class(body, "variant") + with_class(body, "inferred")
    nodes = {}
    for group in groups:
        outermost = with_class(group, "ring") or with_class(group, "outline") or [group[1]]
        nodes[group[0].text.split(":")[0]] = disc(outermost[0])

    # The network is on the page, clear of the legend on its left and the heading above it.
    legend_edge, heading_edge = 398, 92
    moves = [re.findall(r"[-\d.]+", group.get("transform")) for group in (body, body[0])]
    offset = sum(complex(float(x), float(y)) for x, y in moves)
    _, _, width, height = map(float, picture.get("viewBox").split())
    for name, (center, radius) in nodes.items():
        at = center + offset
        assert legend_edge + radius < at.real < width - radius, name
        assert heading_edge + radius < at.imag < height - radius, name
        for other, (other_center, other_radius) in nodes.items():
            assert other == name or abs(center - other_center) > radius + other_radius + 10

    # Each label is beside its own node, and covers no tick. Its y is a little below its middle.
    ticks = [sum(points(tick)) / 2 for tick in with_class(body, "tick")]
    labels = with_class(body, "label") + with_class(body, "label faint")
    assert sorted(label.text.split()[0] for label in labels) == sorted(nodes)
    for label in labels:
        center, radius = nodes[label.text.split()[0]]
        middle = complex(float(label.get("x")), float(label.get("y")) - 4)
        assert radius < abs(middle - center) < radius + 12 + 3.2 * len(label.text), label.text
        nearest = min(nodes, key=lambda name: label_gap(label, nodes[name][0]) - nodes[name][1])
        assert nearest == label.text.split()[0], (label.text, nearest)
        assert all(label_gap(label, tick) > 5 for tick in ticks), label.text

    for link in with_class(body, "link"):
        title = link[0].text
        ends = title.split(":")[0].split(" to ")
        [(start, end)] = [points(line) for line in with_class(link, "line")]
        assert abs(start - nodes[ends[0]][0]) < 0.03 and abs(end - nodes[ends[1]][0]) < 0.03, title
        for name, (center, radius) in nodes.items():
            assert name in ends or gap(center, start, end) > radius + 5, title

        middles = []
        for tip, other_tip in map(points, with_class(link, "tick")):
            middle = (tip + other_tip) / 2
            assert gap(middle, start, end) < 0.03 and gap(tip, start, end) > 4.9, title
            assert all(abs(middle - other) > 5.9 for other in middles), title
            assert all(gap(at, tip, other_tip) > radius + 1 for at, radius in nodes.values()), title
            middles.append(middle)


def check_ticks_apart(body):
    """A tick touches no other link or its ticks, where it would be counted as that link's."""
    links = with_class(body, "link")
    strokes = [(link, points(stroke)) for link in links for stroke in link[1:]]
    for link in links:
        for tick in map(points, with_class(link, "tick")):
            for other, stroke in strokes:
                is_near = other is not link and gap(tick[0], *stroke) < 20
                assert not is_near or are_apart(tick, stroke), (link[0].text, other[0].text)


def check_key(legend, body):
    """The key explains each symbol, and shows it at the size that it has in the network."""
    key = legend[-1]
    symbols = [[shape.get("class") for shape in group] for group in key if len(group)]
    assert list(zip(symbols, (text.text for text in with_class(key, "meaning")))) == [
        (["example"], "A variant in one animal. Area shows the count."),
        (["ring", "example"], "A variant that no captive animal has"),
        (["diamond"], "An inferred intermediate, seen in no animal"),
        (["line", "tick"], "One position at which a link's ends differ"),
    ]

    _, diamond_radius = disc(with_class(key, "diamond")[0])
    assert 4 < diamond_radius < disc(with_class(key, "example")[0])[1]
    for group in with_class(body, "inferred"):
        [_, diamond] = group
        assert len(points(diamond)) == 4 and abs(disc(diamond)[1] - diamond_radius) < 0.03


def check_style(style):
    """The marks that carry the rules show against the white page, and don't hide each other."""
    rules = {
        name: dict(each.strip().split(": ") for each in text.split(";"))
        for name, text in re.findall(r"\.(\w+) \{(.*)\}", style.text)
    }
    for name in ["line", "tick", "ring", "outline", "diamond"]:
        assert rules[name].keys() <= {"fill", "stroke", "stroke-width"}, name
        assert min(bytes.fromhex(rules[name]["stroke"][1:])) < 0xA0, name
        assert 1 <= float(rules[name]["stroke-width"]) <= 3, name
    assert rules["outline"]["fill"] == "none" and rules["diamond"]["fill"] == "white"
    assert "fill" not in rules["slice"]


def audit(fasta):
    run = subprocess.run([os.environ["PROGRAM"]], input=fasta.encode(), capture_output=True)
    assert run.returncode == 0, run.stderr
    picture = ElementTree.fromstring(run.stdout)

    records = re.findall(r">(.*)\|(.*)\n(.*)", fasta)
    samples = {animal: (site, letters) for animal, site, letters in records}
    columns = zip(*(letters for _, letters in samples.values()))
    known = [at for at, column in enumerate(columns) if set(column) <= set("ACGT")]

    _, style, _, heading, legend, body = picture
    check_style(style)
    check_key(legend, body)
    check_places(picture, body)
    check_ticks_apart(body)
    sequences = check_circles(picture, samples, known, check_table(legend, samples, known))
    sampled = set(sequences)
    links = check_links(picture, sequences, known)
    assert len(set(sequences.values())) == len(sequences)

    pairs = sorted(
        (distance(sequences[a], sequences[b]), a, b) for a in sequences for b in sequences if a < b
    )
    length = shortest_length(pairs)
    assert shortest_length(links) == length
    drawn = sorted((ticks, *sorted(ends)) for ticks, *ends in links)
    assert drawn == links_of_shortest_trees(pairs)

    inferred = set(sequences) - sampled
    assert len(with_class(picture, "inferred")) == len(inferred) > 0
    for node in inferred:
        assert shortest_length(pairs, without=node) > length, node

    absent = len(with_class(body, "ring"))
    as_sampled = shortest_length([pair for pair in pairs if sampled.issuperset(pair[1:])])
    assert length < as_sampled
    assert heading[0].text == f"{absent:,} of {len(sampled):,} variants are absent from captivity"
    assert heading[1].text.startswith(f"{len(samples):,} animals, compared at the {len(known):,} of")
    assert heading[2].text == (
        f"Joining every variant takes {length:,} changes with {len(inferred)} inferred"
        f" intermediates, and {as_sampled:,} without."
    )


audit((pathlib.Path(__file__).parent.parent / "examples/wallabies.fasta").read_text())
audit(large_herd(300, 600))
for seed in range(3):
    audit(tangled_herd(seed))
