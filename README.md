# Genetic Variant Network

This command is for the people who breed a rare animal in captivity. It shows which wild populations
hold DNA variants that the captive animals lack, to help you choose where to bring in new animals
from. You give it aligned sequences that are labeled by site. It groups the identical ones into
variants, links near neighbors, and infers unsampled intermediates where they shorten the network.
The result is an SVG picture or a text report.

## An example

Run these from the project's folder. They build the program, save a picture of some made-up
wallabies, and print a report on them.

    stet build -o tmp/variant-network
    tmp/variant-network examples/wallabies.fasta -o tmp/wallabies.svg
    tmp/variant-network examples/wallabies.fasta --report

### Reading the report

The report begins like this:

    9 of 14 variants are absent from captivity.
    54 animals, compared at the 69 of 72 positions known in every sample.
    Joining every variant takes 23 changes with 3 inferred intermediates, and 26 without.

    Site         Animals  Variants  Not in captivity  Only here
    Gull Island       10         3                 3          3
    Cedar Ridge       10         4                 3          2
    Mill Creek         8         4                 2          2
    Red Gorge          9         5                 2          1
    Captive           17         5           captive          -

The first line is the headline. The second says that 3 positions were left out, because some animal
has no clear base there. The third gives the network's length, in changes of one base.

In the table, **Animals** and **Variants** count what was sampled at each site. **Not in captivity**
counts the site's variants that no captive animal has, and **Only here** counts those of them that
no other site has either. So Cedar Ridge has 3 variants that captivity lacks. Two were found nowhere
else, and the third is also at another site. The wild sites come first, ranked by "Not in
captivity", then by "Only here", and then by name, so Gull Island has the most to add.

The rest of the report lists each variant's animals and each link's changes.

### Reading the picture

Open tmp/wallabies.svg in a browser. It has the same heading and table, beside the network.

- A **circle** is a variant. Its area shows the number of animals, and its slices show their sites.
  Captive sites are gray. Point at a circle to see its animals.
- A **red ring** marks a variant that no captive animal has. The ring is **dashed** if a captive
  animal that was [set aside](#poor-reads) may have it.
- A **tick** is one position at which a link's ends differ. Point at a link to see its changes.
  Links that form a loop are equally short alternatives.
- A **hollow diamond** is an inferred intermediate.

## Running it on your own data

The input is aligned FASTA, from a file or standard input. Each header is `>ANIMAL|SITE`:

    >RG01|Red Gorge
    ACGTTGCA
    >ZOO01|Captive
    ACGTTNCG

LF, CRLF and CR alone each end a line, in any mix. A `>` in an animal's name is refused, since a
file looks like that if it was cut short and joined to another. A site may have one, as in
`Ridge >500m`.

A position is left out for every animal if any has `N`, `?`, `-` or another IUPAC ambiguity code
there, unless you [set that animal aside](#poor-reads). The picture says how many positions were
compared, and whether animals differ at the others.
The headline says "Every sampled variant is held in captivity" only if none is absent and no
position was left out. If none is absent but some positions were left out, it says how many:

    Captivity holds every variant found, but 4 of 8 positions were left out

| Option | Meaning |
|-|-|
| `-c`, `--captive SITE` | A captive site, besides any named `captive`. Repeat it for several |
| `--merge FROM=TO` | [Count the animals at site FROM as being from site TO](#merging-sites). Repeat it for several |
| `-o`, `--out FILE` | [Save the result](#saving) instead of printing it |
| `--report` | Write text instead of a picture: the sites, each variant's animals and each link's changes |
| `--max-unknown N` | Set aside the animals with more than N unknowns, unless they cost no position |
| `--reads` | Write text instead of a picture: what each limit would yield, and who has unknowns |

A site named `captive`, in any case, is always captive, and `--captive` names more. With that option
the input needn't have a site named `captive`. Without it, an input with no such site is refused. So
is any name given to the option that has no samples, `captive` included, since a misspelling would
put rings on variants that captivity holds.

The program exits with 1 for a mistake in the data, 2 for a wrong option or a file that can't be
read, and 3 if the output can't be written.

## Limits

- 200 variants take about a second, and 2,000 take about a minute. If they fit no family tree, as
  when a gene recombines, 2,000 can take 10 to 20 minutes.
- The search for intermediates is greedy, so a still shorter network may exist.
- Up to 20 wild sites get colors that can be told apart, and the first eight suit most color-blind
  readers. With more than 20, some look alike. To tell those apart, point at a circle or use
  `--report`, which both name each variant's sites, or [merge sites](#merging-sites) down to 20.
- A node with hundreds of links can make a picture that's too large to read, so use `--report` for
  those. In a crowd, a label may lie over a link's line.

## Saving

`--out` replaces a file all at once. To protect your data, it exits with 3 and leaves the file as it
was if:

- It isn't UTF-8 text or has a zero byte, as with a compressed file or one in UTF-16.
- Its first line that's neither blank nor a `;` comment begins with `>`, as in FASTA.

That also goes for a file that arrives before the result is ready. These aren't protected:

- Any other text. That includes an empty file and an earlier result, but also sequences in FASTQ,
  GenBank, NEXUS, PHYLIP or CSV, and FASTA under a title or a `#` comment.
- A file that arrives once the result is being saved, or whose copying has begun but is still empty.
- A file that you redirect the output to with `>`, which the shell empties first.

## Merging sites

If one population spans several sites, its row is split, and a variant that only it has can be
missing from "Only here". `--merge FROM=TO` counts the animals at FROM as being from TO, as if their
headers said so. That goes for every output, and nothing in it mentions the merge.

    tmp/variant-network examples/wallabies.fasta --report \
      --merge "Red Gorge=Mainland" --merge "Mill Creek=Mainland"

- TO may be a site in the input, which keeps its spelling there. Or it may be a new name, spelled as
  first given, so the option also renames a site.
- Names are matched as any site's are. The last `=` divides them, and spaces around each are dropped.
- `--captive` takes the names as they are after merging, so `--merge Captive=Zoo` needs `-c Zoo`.
  If a merge took away a captive site's name, the run exits with 1 and names that merge.
- A FROM with no samples is refused, with exit code 1. So is merging the site named `captive` into a
  wild one, if that would put a ring on a variant that one of its kept animals carries.
- A value with no `=` or with a blank name exits with 2. So does a site that's given twice as a
  FROM, or as both a FROM and a TO, so merges never chain.

## Poor reads

One poor read hides variety in every animal. An animal's *unknowns* are its positions without A, C,
G or T. `--max-unknown N`, for a whole number from 0, compares the positions that are known in every
animal with at most N unknowns. It keeps each animal that's known at all of those, even one over the
limit, and sets the others aside. It's refused, with exit code 1, if no captive animal is kept.

If no animal is set aside, the output is the same as without the option. Otherwise the counts,
circles, ticks and rings cover only the kept animals, and:

- The heading and a last column of the table count the animals that were set aside, and the headline
  never gives the all-clear.
- The report ends with a list of them, most unknowns first, with the variants that each *fits*:
  those whose base its letter allows at every compared position. `R` allows A or G, and `N`, `?` and
  a gap allow anything. One that fits no variant has variety that no circle shows.
- An absent variant that a set-aside captive animal fits still counts as absent. But its ring is
  dashed, and its line ends as in `absent from captivity, but may be held by c2, c3`.

To help choose N, `--reads` has a row for each number of unknowns that some animal has, with what a
run at that limit would give, or `-` if it would be refused. Then it lists the animals with
unknowns:

    Limit  Animals  Positions  Variants  Not in captivity
        0        5          8         4                 3
        1        6          7         3                 2
        8        -          -         -                 -

    Reads
      e1 (East): 8 unknown
      n3 (North): 1 unknown

It works even if no position is known in every sample, whereas any other run that has no position to
compare is refused. It takes `--captive`, `--merge` and `--out`, but not `--report` or
`--max-unknown`. Each row goes through the whole input, so 500 rows for 1,000 animals of 16,500
positions take about 10 seconds.

## What's proved

These hold for every run that gives a result. They're about what the program works out, and they
rely on the parts that are [only tested](#whats-only-tested). A *node* is a circle or a diamond, and
a *shortest* way to join nodes is a set of links that joins them in the fewest changes.

- **Animals.** There's one animal for each header line, no animal or site is listed twice, and no
  animal's name has a `>`.
- **Positions.** The compared positions are just those where every animal within the limit has A, C,
  G or T. An animal is set aside just when it's unknown at one of them. With no limit, all are kept.
- **Circles.** Each kept animal is in exactly one circle. Two share a circle just when they agree at
  every compared position.
- **Rings.** A circle has a ring just when none of its animals is at a captive site, after merging.
  The ring is solid just when no captive animal, kept or set aside, fits its variant.
- **The headline** is "Every sampled variant is held in captivity" just when every circle has a
  captive animal, and every animal has A, C, G or T at every position.
- **The table.** Each site is counted once, with the right numbers, and ranked as described above.
- **Merges.** Each animal counts under its header's site, or under TO if that site is a FROM.
  Merging never changes who shares a circle or is set aside, the intermediates or the links.
- **Refusals.** A merge is refused if its FROM has no samples, is given twice or is also a TO. A
  captive site is never said to have no samples if some header names it.
- **Links.** The links join every node. Two nodes have one link if some shortest way to join all the
  nodes uses it, and otherwise none. It runs between their centers, with as many ticks as there are
  compared positions at which they differ.
- **Lengths.** The two lengths are the fewest changes that join the nodes, with the diamonds and
  without them.
- **Intermediates.** Each is a diamond, and no kept animal has its sequence. Without it, every way
  to join the other nodes is longer. If there are any, the network is shorter than with none.

One more rule is proved because each run checks it, and refuses a merge that would break it: a
circle never has a ring if one of its animals has the site `captive` in its header.

## What's only tested

- Reading the input and the options is only tested, including where lines end. So are the other
  refusals, and all messages and exit codes.
- The proofs take four definitions as given: which names are the same, their alphabetical order,
  which bases each letter allows, and when an animal is within the limit.
- Writing the SVG and the text is only tested. That covers sizes, colors, labels, the table's cells,
  the rest of the heading, the lists of animals, how names are shown, and that no text runs off the
  picture. test/audit.py reads the built program's SVG back, and checks it against the input.
- The layout goes on until nodes, ticks and labels are clear of each other, and no link passes under
  a node. That check is tested, and it isn't proved that a run finishes.
- Tests show that the search finds intermediates. One that found none would meet the proofs.
- Tests compare runs that should agree: a merge with edited headers, a limit with the kept animals
  alone, and each row of `--reads` with a run at that limit.
- Tests show that `--out` saves all or nothing, and [which files it leaves alone](#saving).
