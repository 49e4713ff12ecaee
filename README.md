# Genetic Variant Network

Shows which wild populations of a rare animal hold DNA variants that its captive animals lack. It
groups identical sequences, links near neighbors, infers unsampled intermediates where they shorten
the network, and draws the result as SVG.

- A **circle** is a variant. Its area shows the number of animals, and its slices their sites.
  Captive sites are gray.
- A **red ring** marks a variant that no captive animal has. A table ranks the wild sites by how
  many of those they hold. The ring is **dashed** if a captive animal that was set aside may have
  it.
- A **tick** is one position at which a link's ends differ. Loops are equally short alternatives.
- A **hollow diamond** is an inferred intermediate.

In a browser, point at a circle to see its animals, or at a link to see its changes.

Up to 20 wild sites get colors that can be told apart, and the first eight suit most color-blind
readers. With more than 20, some look alike. To tell those apart, point at a circle or use
`--report`, which both name each variant's sites, or [merge sites](#merging-sites) down to 20.

## Running it

    stet build -o tmp/variant-network
    tmp/variant-network examples/wallabies.fasta -o tmp/wallabies.svg
    tmp/variant-network examples/wallabies.fasta --report
    tmp/variant-network examples/wallabies.fasta -c "Gull Island" > tmp/reserve.svg

The input is aligned FASTA, from a file or standard input. Each header is `>ANIMAL|SITE`, as in the
example, whose data is made up:

    >RG01|Red Gorge
    ACGTTGCA
    >ZOO01|Captive
    ACGTTNCG

LF, CRLF and CR alone each end a line, in any mix. A `>` in an animal's name is refused, since a
file looks like that if it was cut short and joined to another. A site may have one, as in
`Ridge >500m`.

A position is left out for every animal if any has `N`, `?`, `-` or another IUPAC ambiguity code
there, unless you [set that animal aside](#poor-reads). The picture says how many positions were
compared, and whether animals differ at the others.
The headline says "Every sampled variant is held in captivity" only if none is absent and no
position was left out. If none is absent but some positions were left out, it says how many:

    Captivity holds every variant found, but 4 of 8 positions were left out

| Option | Meaning |
|-|-|
| `-c`, `--captive SITE` | A captive site, besides any named `captive`. Repeat it for several |
| `--merge FROM=TO` | [Count the animals at site FROM as being from site TO](#merging-sites). Repeat it for several |
| `-o`, `--out FILE` | [Save the result](#saving) instead of printing it |
| `--report` | Write text instead of a picture: the sites, each variant's animals and each link's changes |
| `--max-unknown N` | Set aside the animals with more than N unknowns, unless they cost no position |
| `--reads` | Write text instead of a picture: what each limit would yield, and who has unknowns |

A site named `captive`, in any case, is always captive, and `--captive` names more. With that option
the input needn't have a site named `captive`. Without it, an input with no such site is refused. So
is any name given to the option that has no samples, `captive` included, since a misspelling would
put rings on variants that captivity holds.

It exits with 1 for a mistake in the data, 2 for a wrong option or a file that can't be read, and 3
if the output can't be written. 200 variants take about a second, and 2,000 about a minute. If they
fit no family tree, as when a gene recombines, 2,000 can take 10 to 20 minutes.

The search for intermediates is greedy, so a still shorter network may exist. A node with hundreds
of links can make a picture that's too large to read, so use `--report` for those.

## Saving

`--out` replaces a file all at once. To protect your data, it exits with 3 and leaves the file as it
was if:

- It isn't UTF-8 text or has a zero byte, as with a compressed file or one in UTF-16.
- Its first line that's neither blank nor a `;` comment begins with `>`, as in FASTA.

That also goes for a file that arrives before the result is ready. These aren't protected:

- Any other text. That includes an empty file and an earlier result, but also sequences in FASTQ,
  GenBank, NEXUS, PHYLIP or CSV, and FASTA under a title or a `#` comment.
- A file that arrives once the result is being saved, or whose copying has begun but is still empty.
- A file that you redirect the output to with `>`, which the shell empties first.

## Merging sites

If one population spans several sites, its row is split, and a variant that only it has can be
missing from "Only here". `--merge FROM=TO` counts the animals at FROM as being from TO, as if their
headers said so. That goes for every output, and nothing in it mentions the merge.

    tmp/variant-network examples/wallabies.fasta --report \
      --merge "Red Gorge=Mainland" --merge "Mill Creek=Mainland"

- TO may be a site in the input, which keeps its spelling there. Or it may be a new name, spelled as
  first given, so the option also renames a site.
- Names are matched as any site's are. The last `=` divides them, and spaces around each are dropped.
- `--captive` takes the names as they are after merging, so `--merge Captive=Zoo` needs `-c Zoo`.
  If a merge took away a captive site's name, the run exits with 1 and names that merge.
- A FROM with no samples is refused, with exit code 1. So is merging the site named `captive` into a
  wild one, if that would put a ring on a variant that one of its kept animals carries.
- A value with no `=` or with a blank name exits with 2. So does a site that's given twice as a
  FROM, or as both a FROM and a TO, so merges never chain.

## Poor reads

One poor read hides variety in every animal. An animal's *unknowns* are its positions without A, C,
G or T. `--max-unknown N`, for a whole number from 0, compares the positions that are known in every
animal with at most N unknowns. It keeps each animal that's known at all of those, even one over the
limit, and sets the others aside. It's refused, with exit code 1, if no captive animal is kept.

If no animal is set aside, the output is the same as without the option. Otherwise the counts,
circles, ticks and rings cover only the kept animals, and:

- The heading and a last column of the table count the animals that were set aside, and the headline
  never gives the all-clear.
- The report ends with a list of them, most unknowns first, with the variants that each *fits*:
  those whose base its letter allows at every compared position. `R` allows A or G, and `N`, `?` and
  a gap allow anything. One that fits no variant has variety that no circle shows.
- An absent variant that a set-aside captive animal fits still counts as absent. But its ring is
  dashed, and its line ends as in `absent from captivity, but may be held by c2, c3`.

To help choose N, `--reads` has a row for each number of unknowns that some animal has, with what a
run at that limit would give, or `-` if it would be refused. Then it lists the animals with
unknowns:

    Limit  Animals  Positions  Variants  Not in captivity
        0        5          8         4                 3
        1        6          7         3                 2
        8        -          -         -                 -

    Reads
      e1 (East): 8 unknown
      n3 (North): 1 unknown

It works even if no position is known in every sample, whereas any other run that has no position to
compare is refused. It takes `--captive`, `--merge` and `--out`, but not `--report` or
`--max-unknown`. Each row goes through the whole input, so 500 rows for 1,000 animals of 16,500
positions take about 10 seconds.

## What's proved

These hold for every run that gives a result. That a run finishes isn't proved. Nor are these parts,
which are [only tested](#whats-only-tested), and which the rules below rely on:

- **Reading** the input and the options, and handing them to the proved code.
- **Four definitions:** which names are the same, their alphabetical order, which bases each letter
  allows, and when an animal is within the limit of `--max-unknown`.
- **Writing** the results as SVG or text. That includes each circle's size and colors, where each
  tick is, which column a count goes in, and the heading's counts of animals, variants and positions.

**Animals and sites**
- There's one animal for each line that begins with `>`, and no animal or site is listed twice. No
  animal's name has a `>`, so none hides another's header. Where lines end is only tested.
- The compared positions are just those where every animal within the limit has A, C, G or T.
  They're also just those where every kept animal has. With no limit, all animals are kept.
- An animal is set aside just when it's unknown at a compared position, so never if it's within the
  limit.
- Each kept animal is counted in exactly one circle. Two share a circle just when they agree at
  every compared position.
- The table has one row for each site, with the right counts. Wild sites come first, ranked by "Not
  in captivity", then by "Only here", and then by name.

**Merging**
- Each animal is counted under exactly one site: its header's, or TO if that site is a FROM.
- Merging never changes which animals share a circle or are set aside, the intermediates, or any
  link or its number of ticks.
- Merges are refused if a FROM has no samples, is given twice or is also a TO.
- A captive site is never refused for having no samples if some header names it.

**Rings and the headline**

An animal is captive here if its site is captive *after merging*.
- A circle has a ring just when none of its animals is captive.
- The ring is solid just when no captive animal, kept or set aside, fits its variant.
- A circle never has a ring if one of its animals has the site `captive` in its header. Each run
  checks this, and is refused if a merge would break it. It doesn't cover animals that are set aside.
- The headline is "Every sampled variant is held in captivity" just when every circle has a captive
  animal, and every animal has A, C, G or T at every position. So it never says that if an animal
  was set aside. The other headlines are only tested.

**Links and intermediates**

A *node* is a circle or a diamond. A *shortest* way to join nodes has the fewest changes of any set
of links that joins them, as src/joining.stet defines.
- The links join every node. Two nodes have a link just when some shortest way to join all the nodes
  uses it, and they never have two.
- A link runs from the center of one of its nodes to the center of the other. It has as many ticks
  as there are compared positions at which they differ.
- The numbers in "Joining every variant takes…" are the fewest changes that join the nodes, with the
  diamonds and without. Other intermediates might give fewer still.
- Every intermediate is needed: without it, every way to join the other nodes is longer. If there
  are any, the network is shorter than it would be with none.
- An intermediate is a diamond, never a circle, and no kept animal has its sequence. One that's set
  aside might.

## What's checked on every run

- The layout ends only once no nodes touch, no link passes under a node, every tick is clear of the
  other links and their ticks, and every label is nearest to its own node and covers no tick. That
  check is tested, and not proved.

## What's only tested

- Reading each header's names and each sequence's letters, the options, and the refusals with their
  messages and exit codes.
- That any mix of line endings gives the same animals and line numbers, and that a file which is cut
  short and joined to another either keeps every animal or is refused.
- Which names count as the same (those that differ only in case, spacing or invisible characters),
  and which of two comes first in the alphabet.
- How every output shows a tab, a direction mark or another control character in a name.
- Which bases each letter allows, and that an animal with exactly N unknowns is within the limit.
- That a merge gives the very same output as editing the headers does, and how its TO is spelled.
  test/merged.py checks the first on 10,000 animals and 600 merges.
- That the search finds intermediates. It's tested to stop only when no consensus of a link's ends
  and a third node would help. A search that found none would meet the proofs.
- That each tick lies across its link, apart from the others and clear of every node.
- Writing the SVG and the report: circles' sizes, slices and their colors, labels, the table, the
  key and the heading, with its warning that animals differ at positions left out. test/audit.py
  reads the built program's SVG back, and checks it against the input.
- That the colors of up to 20 wild sites are at least 0.1 apart in OKLab, where black to white is 1.
  Each is as far from any gray, and at least 0.15 from the ring's red.
- That the report names every animal that's set aside, with its unknowns and the variants it fits,
  and names those that may hold an absent variant.
- That the kept animals alone give the very same network, and that a limit which sets none aside
  changes nothing.
- The text of `--reads`, and that each row agrees with a run at that limit. The same code works out
  both, and test/poor_reads.py checks them on 120 animals of 16,500 positions.
- That no text runs off the picture, going by the widths of Helvetica's ASCII letters.
- That `--out` saves all or nothing, and [which files it leaves alone](#saving).

A label moves away from the links' lines where there's room, but may lie over one in a crowd.
