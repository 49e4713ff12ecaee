# Reviews

## 2027-01-09, at a90cb69

I found two bugs, and no wrong answer in the grouping, rings, links, intermediates or merges.

### What I tried
- 5,000 small random herds with merges, captive sites, limits and every ambiguity code, against a
  model of my own. It checked the refusals, table, circles, rings, ticks, length, intermediates,
  animals set aside and `--reads`, and that a merge matches edited headers byte for byte.
- Families, stars, distant clades and grids full of ties, with up to 2,000 variants, 100,000 animals
  or 200,000 positions. Nothing panicked, and the slowest took 26 seconds.
- Names with markup, control characters and other scripts; odd option values; 8 to 500 sites.
- Files that were joined, repeated or cut short, byte order marks and line endings. `--out` onto the
  input, a link, a pipe and a folder, a full disk, and piping the program into itself.

### Bugs

**1. Joining on a file with CR line endings loses its animals, and can give a false all-clear.**
Old Mac programs end lines with CR alone. Such a file is refused by itself, but not ahead of another:

    printf '>n1|North\rACGA\r' > wild.fasta
    printf '>c1|Captive\nACGT\n' > zoo.fasta
    cat wild.fasta zoo.fasta | tmp/main --report

- Right answer: "1 of 2 variants is absent from captivity", as with LF endings, or else a refusal.
  SPEC.md counts each animal in exactly one circle, and only n1 has ACGA.
- What it did: exit 0, "Every sampled variant is held in captivity" and "1 animal", with no row for
  North. Every record of the first file becomes part of c1's name, which the picture shows only on
  pointing at the circle.
- A file that's cut short in its last header does the same: `printf '>n1|Nor' | cat - zoo.fasta`
  gives the all-clear for one animal named `n1|Nor>c1`. By itself, that file is refused too.

**2. With 14 or more wild sites, the 4th and the 14th get the same pink.**

    { printf '>c|Captive\nAAAA\n'
      for i in $(seq 14); do
        s=AAAA; [ $i = 4 ] && s=AAAC; [ $i = 14 ] && s=GAAA
        printf '>a%s|S%s\n%s\n' $i $i $s
      done; } | tmp/main > sites.svg

- Right answer: colors that a reader can tell apart. SPEC.md's picture is there to show which
  population holds a missing variant, and color is all that ties a slice to its site. Fourteen is an
  ordinary number when headers name trap lines.
- What it did: S4 is `#cc79a7` and S14 is `#ca7ba5`. In Chromium their swatches and the two ringed
  circles look identical, so the picture doesn't say which site has V2 and which has V3.

### Gaps, for the owner to decide
1. **`--out` destroys sequences that don't begin with a plain `>`.** NOTES.md names this.
   `zcat herd.fasta.gz | tmp/main -o herd.fasta.gz` exits with 0 and leaves the SVG in place of the
   data. A FASTA file in UTF-16, or one that starts with a `;` comment, is replaced too.
2. **Merging `Captive` into a wild site can turn a dashed ring solid.** NOTES.md names this. Take
   `c1|Captive` ACGN, `z1|Zoo` ACGT and `n1|North` ACGA, with `-c Zoo --max-unknown 0`. The ring on
   ACGA is dashed, "but may be held by c1". With `--merge Captive=North` it's solid, with no warning.
   Had c1 read ACGA, the run would have been refused, though the ticket says "as if their headers
   said so". Should both go by the header, or both by the merge?
3. **Some names that read the same are two sites**, such as `O'Hare` and `O’Hare`, or Turkish `Kır`
   and `KIR`. With `-c Kır`, the animals at `KIR` are wild, and their variants get rings. The table
   shows both rows, and `--merge` can join them.
4. **A diamond says "not seen in any animal" even if an animal that's set aside fits it.** With
   CAAT (captive), ACAT, AACT and AAAN (captive) and `--max-unknown 0`, the intermediate is AAAT.
   The report says only that the AAAN animal "fits no variant".
5. **One animal in a circle of 3,000 has no visible color**, only a white line. If it's the only
   captive carrier, the circle looks wholly wild and yet has no ring.
