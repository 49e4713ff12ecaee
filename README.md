# Genetic Variant Network

Shows which wild populations of a rare animal hold DNA variants that its captive animals lack. It
groups identical sequences, links near neighbors, infers unsampled intermediates where they shorten
the network, and draws the result as SVG.

- A **circle** is a variant. Its area shows the number of animals, and its slices their sites.
  Captive sites are gray.
- A **red ring** marks a variant that no captive animal has. A table ranks the wild sites by how
  many of those they hold.
- A **tick** is one position at which a link's ends differ. Loops are equally short alternatives.
- A **hollow diamond** is an inferred intermediate.

In a browser, point at a circle to see its animals, or at a link to see its changes.

## Running it

    stet build -o tmp/variant-network
    tmp/variant-network examples/wallabies.fasta -o tmp/wallabies.svg
    tmp/variant-network examples/wallabies.fasta --report
    tmp/variant-network examples/wallabies.fasta -c Captive -c "Gull Island" > tmp/reserve.svg

The input is aligned FASTA, from a file or standard input. Each header is `>ANIMAL|SITE`, as in the
example, whose data is made up:

    >RG01|Red Gorge
    ACGTTGCA
    >ZOO01|Captive
    ACGTTNCG

A position is left out for every animal if any has `N`, `?`, `-` or another IUPAC ambiguity code
there. The picture says how many positions were compared, and whether animals differ at the others.

| Option | Meaning |
|-|-|
| `-c`, `--captive SITE` | A captive site. Repeat it for several. The default is the site named `captive` |
| `-o`, `--out FILE` | Save the result instead of printing it |
| `--report` | Write text instead of a picture: the sites, each variant's animals and each link's changes |

It exits with 1 for a mistake in the data, 2 for a wrong option or a file that can't be read, and 3
if the output can't be written. 200 variants take about a second, and 2,000 about a minute.

The search for intermediates is greedy, so a still shorter network may exist.

## What's proved

These hold for the shapes that make up the picture, whatever the alignment:
- The positions that are compared are exactly those where every sample has A, C, G or T.
- Each animal is counted in exactly one circle, under its own site. Two animals share a circle just
  when they agree at all of those positions.
- A link has as many ticks as there are compared positions at which its ends differ.
- A circle has a ring just when none of its animals is from a captive site.
- An intermediate is a diamond, never a circle, and its sequence is no sample's.

## What's checked on every run

- The search ends only once the network measures longer without each intermediate. It's proved that
  this check is never skipped. The measuring is only tested, against a slow model.
- The layout ends only once no nodes touch, no link passes under a node, and every tick has room.

## What's only tested

- The links join everything, and are exactly those that are in some shortest tree.
- The search finds intermediates, and together they shorten the network.
- Reading FASTA and options, the table of sites, the report, and writing the shapes as SVG.
  test/audit.py reads the built program's SVG back, and checks it against the input.
