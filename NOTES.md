# Notes

## Open questions about the spec
None.

## Rules that must always hold
1. **Which animals are kept.** The positions compared are those known in every animal, or with
   `--max-unknown N`, in every animal that has at most N unknowns. An animal is set aside, and
   reported as such, just when it's unknown at one of them. The network is the one that the kept
   animals alone would give, and if none is set aside, the option changes nothing.
2. **Circles.** Each kept animal is counted in exactly one circle, in its own site's slice. Two
   share a circle just when they agree at every compared position.
3. **Rings.** A circle has a ring just when no kept captive animal carries its variant. The ring is
   solid just when no captive animal, kept or set aside, could carry it, and is dashed otherwise.
   Whatever the options, there's no ring on the variant of a kept animal whose header has the site
   `captive`, so a merge that would put one there is refused.
4. **Links.** Everything is joined, and a link is drawn just when it's part of some shortest tree,
   so no equally short alternative is lost. The network's length is that of one such tree.
5. **Ticks.** A link runs between its own two nodes, and has one tick for each compared position at
   which they differ. No node hides a tick, and no tick touches another link or its ticks.
6. **Intermediates.** One is kept only if the network would be longer without it. If there are any,
   the network is shorter than it would be with none. An intermediate never looks like a sample: it
   has no kept animal's sequence, holds no animals, and is never drawn as a circle or given a ring.
7. **The headline** never says that every sampled variant is held in captivity when a position was
   left out or an animal was set aside.
8. **Merges.** Each animal is counted under exactly one site: the TO of the merge whose FROM is its
   header's site, or else its header's. Merges never chain. Unless rule 3 refuses the run, the
   output is what it would be if the headers said so. So merging never changes which animals share
   a circle, or any link or its ticks.
9. Each row of `--reads` agrees with a run at that limit.
10. No text runs off the picture.
11. Whichever line endings a file has, the result is the same.
12. A file that `--out` refuses to replace is left exactly as it was.

## Other rules that a user would notice
**The input**
- Sequences may be wrapped, spaced or in lower case. Other characters, such as `U` and `.`, are
  refused.
- A header's site follows its last `|`, so an animal's name may have bars in it.
- An animal's name may appear only once, even at two sites, so that it's never counted twice.

**Names**
- Names of sites and of animals are matched whatever their case, the kind or number of spaces
  between their words, and any invisible characters. A name of only invisible characters is blank.
- A site is shown as first spelled. Sites are checked, spelled and colored from the whole input,
  including the animals that are set aside.
- In a name that's shown, each tab or line break becomes one space, so two tabs are two spaces.
  Direction marks are dropped, and any other control character becomes `�`.

**Merges and limits**
- A site that's merged into `captive` is captive. If `captive` is merged into a wild site, and rule
  3 doesn't refuse the run, its animals count as wild, so one that's set aside dashes no ring.
- A merge from a site to itself is a bad option, even in another case, since the site is then both a
  FROM and a TO. So is the same merge given twice, and a limit of 2^63 or more.
- A FROM with no samples is reported ahead of a misspelled captive site, which it may have caused,
  and of having no position to compare. A site whose animals are all set aside has samples.
- A limit below every animal's unknowns keeps no animal, so it's refused for keeping no captive one.
  A misspelled captive site is reported ahead of that.

**The results**
- Kept animals are said to differ at a position that's left out when no one base fits them all. So
  `A` differs from `Y` (C or T), but not from `R` (A or G), `N` or a gap.
- Counts from 1,000 have commas, even in a circle's label and in a refusal, but not in tables. Line
  numbers, the positions in changes and names such as `V1000` aren't counts, and have none.
- In the table, the captive sites are in order of name. Wherever names set the order, case is
  ignored, and accents only break ties.
- Variants are numbered from the commonest, with ties in order of sequence. The order of the input
  doesn't change the network, though it chooses the sites' colors.
- Only one of several equally good intermediates is kept.
- A change such as `A12G` gives the base at the link's first end, its position in the input's
  alignment counting from 1, and the base at the other end.
- The colors of up to 20 wild sites are at least 0.1 apart in OKLab, where black to white is 1. Each
  is as far from any gray, and at least 0.15 from the ring's red.
- The same input always gives the same picture. It grows to fit every tick and label, and a link's
  length is only a rough guide to its changes. Its ticks may leave a gap where another link crosses.

**Saving**
- `--out` takes a `>` or a `;` to begin a line even after spaces, tabs or byte order marks. It looks
  at the file before the search too, so it refuses without a long wait. With `-o /dev/stdout`, it
  looks at the file that the output is redirected to.
