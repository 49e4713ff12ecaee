# Reviews

## 2027-01-09, at a90cb69

I found two bugs, and no wrong answer in the grouping, rings, links, intermediates or merges.

### What I tried
- 5,000 small random herds with merges, captive sites, limits and every ambiguity code, against a
  model of my own. It checked the refusals, table, circles, rings, ticks, length, intermediates,
  animals set aside and `--reads`, and that a merge matches edited headers byte for byte.
- Families, stars, distant clades and grids full of ties, with up to 2,000 variants, 100,000 animals
  or 200,000 positions. Nothing panicked, and the slowest took 26 seconds.
- Names with markup, control characters and other scripts; odd option values; 8 to 500 sites.
- Files that were joined, repeated or cut short, byte order marks and line endings. `--out` onto the
  input, a link, a pipe and a folder, a full disk, and piping the program into itself.

### Bugs

**1. Joining on a file with CR line endings loses its animals, and can give a false all-clear.**
Old Mac programs end lines with CR alone. Such a file is refused by itself, but not ahead of another:

    printf '>n1|North\rACGA\r' > wild.fasta
    printf '>c1|Captive\nACGT\n' > zoo.fasta
    cat wild.fasta zoo.fasta | tmp/main --report

- Right answer: "1 of 2 variants is absent from captivity", as with LF endings, or else a refusal.
  SPEC.md counts each animal in exactly one circle, and only n1 has ACGA.
- What it did: exit 0, "Every sampled variant is held in captivity" and "1 animal", with no row for
  North. Every record of the first file becomes part of c1's name, which the picture shows only on
  pointing at the circle.
- A file that's cut short in its last header does the same: `printf '>n1|Nor' | cat - zoo.fasta`
  gives the all-clear for one animal named `n1|Nor>c1`. By itself, that file is refused too.

**2. With 14 or more wild sites, the 4th and the 14th get the same pink.**

    { printf '>c|Captive\nAAAA\n'
      for i in $(seq 14); do
        s=AAAA; [ $i = 4 ] && s=AAAC; [ $i = 14 ] && s=GAAA
        printf '>a%s|S%s\n%s\n' $i $i $s
      done; } | tmp/main > sites.svg

- Right answer: colors that a reader can tell apart. SPEC.md's picture is there to show which
  population holds a missing variant, and color is all that ties a slice to its site. Fourteen is an
  ordinary number when headers name trap lines.
- What it did: S4 is `#cc79a7` and S14 is `#ca7ba5`. In Chromium their swatches and the two ringed
  circles look identical, so the picture doesn't say which site has V2 and which has V3.

### Gaps, for the owner to decide
1. **`--out` destroys sequences that don't begin with a plain `>`.** NOTES.md names this.
   `zcat herd.fasta.gz | tmp/main -o herd.fasta.gz` exits with 0 and leaves the SVG in place of the
   data. A FASTA file in UTF-16, or one that starts with a `;` comment, is replaced too.
2. **Merging `Captive` into a wild site can turn a dashed ring solid.** NOTES.md names this. Take
   `c1|Captive` ACGN, `z1|Zoo` ACGT and `n1|North` ACGA, with `-c Zoo --max-unknown 0`. The ring on
   ACGA is dashed, "but may be held by c1". With `--merge Captive=North` it's solid, with no warning.
   Had c1 read ACGA, the run would have been refused, though the ticket says "as if their headers
   said so". Should both go by the header, or both by the merge?
3. **Some names that read the same are two sites**, such as `O'Hare` and `O’Hare`, or Turkish `Kır`
   and `KIR`. With `-c Kır`, the animals at `KIR` are wild, and their variants get rings. The table
   shows both rows, and `--merge` can join them.
4. **A diamond says "not seen in any animal" even if an animal that's set aside fits it.** With
   CAAT (captive), ACAT, AACT and AAAN (captive) and `--max-unknown 0`, the intermediate is AAAT.
   The report says only that the AAAN animal "fits no variant".
5. **One animal in a circle of 3,000 has no visible color**, only a white line. If it's the only
   captive carrier, the circle looks wholly wild and yet has no ring.

## 2027-01-09, at 702aea8

A second review of the same code, looking where the first didn't. I found one slow case and one
small way to lose a file, and no wrong count, ring or tick. The two bugs above are still open.

### What I tried
- The picture of 2,000 random herds: simulated families with repeated mutations and recombinants,
  unrelated sequences, tied links of up to 300 changes, and circles of thousands beside those of one.
  Every layout finished. Those with under 500 ticks passed test/audit.py's checks of where the nodes,
  labels and ticks are.
- 210 stars of up to 120 variants, with and without a distant one. None was over 4,000 pixels wide.
- The time for sequences that fit no tree: recombinants, unlinked positions, and reversed or shifted
  reads. Also `--reads` and `--max-unknown` on up to 5,000 animals with ragged ends.
- The example, and names in Cyrillic, Hebrew and Arabic, in Chromium. The colors of 8 to 14 wild
  sites and of up to 20 captive ones.
- `--out` onto an input that starts with blank lines or marks, a hard link, a dangling link and a
  file that changes during the run. Eight runs saving to one file, and a run that's killed. Repeated
  options, file names that aren't UTF-8, and closed standard streams.

### Bugs

**1. 2,000 variants of a gene that recombines take 9 minutes, and not "about a minute".**
This `herd.py` breeds 20 founders for five generations, at 60 positions:

    import random, sys
    r = random.Random(1)
    herd = [r.choices("AG", k=60) for _ in range(20)]
    for _ in range(5):
        cuts = r.choices(range(60), k=int(sys.argv[1]))
        herd = [r.choice(herd)[:at] + r.choice(herd)[at:] for at in cuts]
    for i, s in enumerate(herd):
        print(f">a{i}|{'North' if i % 4 else 'Captive'}\n{''.join(s)}")

Run `python3 herd.py 2000 | tmp/main --report`.

- Right answer: the report in about a minute, as README.md says of 2,000 variants, with no
  exception. `--reads` counts the same variants, and those that are absent, in under 0.01 seconds.
- What it did: 9 minutes 11 seconds of processor time, printing nothing until the end. 500 animals
  took 2.4 seconds, and 1,000 took 69. With 2,000 unrelated sequences of 96 positions, each A or G,
  it took 20 minutes, though other runs shared the machine then. A family of 949 variants with no
  recombinants took 2.5 seconds.

**2. `--out` replaces a FASTA file that arrives during the run.** This is unlikely, as it takes two
jobs that write to one name.

    python3 herd.py 500 > herd.fasta
    tmp/main herd.fasta -o result &
    sleep 1; cp examples/wallabies.fasta result; wait

- Right answer: exit 3, with the sequences left alone. README.md says that `--out` "never replaces a
  file that begins with a `>` header".
- What it did: exit 0, and `result` holds the SVG.

### Gaps, for the owner to decide
1. **"Only here" can count a variant that another site may have.** Take `c1|Captive` ACGT, `n1|North`
   ACGA and `s1|South` NCGA, with `--max-unknown 0`. North has 1 under "Only here", which the key
   explains as variants "that no other site has", though s1 fits that variant and no other. The
   counts cover only kept animals, as was asked, but only the report says what s1 fits.
2. **A note after the site makes a captive animal wild.** Beside `c1|Captive` ACGT, the header
   `>c2|Captive (reversed)` with ACGA makes a wild site of that name, and ACGA is called absent. The
   table shows the row, and `--merge` can mend it.
3. **`--reads` takes minutes on thousands of long reads.** README.md names this. 3,000 animals of
   16,500 positions with ragged ends gave 1,567 rows in 103 seconds, on a busy machine.
4. **A tab or a direction mark in a name is shown as `�`**, although matching takes it as a space or
   ignores it. If the first header has `Red<tab>Gorge` and the rest `Red Gorge`, the row says
   `Red�Gorge`.
