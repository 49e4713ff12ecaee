# Notes

## Open questions about the spec
None.

The owner has settled these:
- The network's length is that of the shortest tree that joins every variant and intermediate, so an
  equally short alternative link adds nothing.
- Only one of several equally good intermediates is kept. Ties between links are all kept.
- A gap (`-`) is unknown, like `N`, and so is a code such as `R`. So neither makes a new variant.
- The program never refuses or leaves out a poor sample of its own accord, so long as some position
  is known in every sample. That sample's unknown positions are left out for all, unless
  `--max-unknown` sets it aside.
- The greedy search for intermediates is enough, and a huge star needs no new layout. README.md
  keeps both limits.
- The words "known in every sample" stay when animals are set aside.
- `--merge` may turn the site named `captive` wild, as in `--merge Captive=North -c Zoo`. Rule 8
  stands, so the run is refused with exit 1 if it would ring a variant that those animals carry. In
  a run that isn't refused they count as wild, so one that's set aside dashes no ring.

## Rules that must always hold
1. Each animal is either counted in exactly one circle, in its own site's slice, or reported as set
   aside. Two kept animals share a circle just when they agree at every position that's known in
   every kept animal. The network is the one that the kept animals alone would give.
2. A link has one tick for each position at which its ends differ. A position that's unknown in any
   kept animal is never counted. The link runs between its own two nodes, no node hides a tick,
   and no tick touches another link or its ticks.
3. A circle has a ring just when no kept captive animal carries its variant. The ring is solid just
   when no captive animal, kept or set aside, could carry it. Otherwise it's dashed.
4. Everything is joined, and a link is drawn just when it's part of some shortest tree, so no
   equally short alternative is lost.
5. An inferred intermediate is kept only if the network would be longer without it. If there are
   any, the network is shorter than it would be with none.
6. An inferred intermediate never looks like a sample: it has no sample's sequence, holds no
   animals, and is never drawn as a circle or given a ring.
7. The headline never says that every sampled variant is held in captivity when a position was left
   out or an animal was set aside.
8. A variant that a kept animal at the site named `captive` carries never has a ring, whatever the
   options. That goes by the animal's header, even if `--merge` gives it another site.
9. No text runs off the picture.
10. With `--max-unknown N`, the positions compared are those known in every animal that has at most
    N unknowns, and an animal is set aside just when it's unknown at one of them. If none is, the
    output is what it would be without the option.
11. Each row of `--reads` agrees with a run at that limit.
12. Merging never changes which animals share a circle, or any link or its ticks.
13. Each animal is counted under exactly one site: the TO of the merge whose FROM is its header's
    site, or else its header's. Unless rule 8 refuses the run, the output is what it would be if the
    headers said so. Merges never chain.
14. Whichever line endings a file has, the result is the same.
15. A file that `--out` refuses to replace is left exactly as it was.

## Other rules that a user would notice
- Names of sites and of animals are matched whatever their case, the kind or number of spaces
  between their words, and any invisible characters. A site is shown as first spelled.
- In a name that's shown, each tab or line break becomes one space, so two tabs are two spaces.
  Direction marks are dropped, and any other control character becomes `�`.
- A merge from a site to itself is a bad option, even in another case, since the site is then both a
  FROM and a TO. So is the same merge given twice. A name of only invisible characters is blank.
- A FROM with no samples is reported ahead of a misspelled captive site, which it may have caused,
  and of having no position to compare. A site whose animals are all set aside has samples.
- A site that's merged into `captive` is captive.
- A header's site follows its last `|`, so an animal's name may have bars in it.
- An animal's name may appear only once, even at two sites, so that it's never counted twice.
- A run with no position to compare is refused, since it would seem that nothing is missing from
  captivity. `--reads` still works on that input.
- A limit below every animal's unknowns keeps no animal, so it's refused for keeping no captive one.
  A misspelled captive site is reported ahead of that. A limit of 2^63 or more is a bad option.
- Site names are checked, spelled and colored from the whole input. The old counts cover only the
  kept animals, and so does the warning that animals differ at positions left out.
- Counts from 1,000 have commas, even in a circle's label and in a refusal, but not in tables. Line
  numbers, the positions in changes and names such as `V1000` aren't counts, and have none.
- Animals are said to differ at a position that's left out when no one base fits them all. So `A`
  differs from `Y` (C or T), but not from `R` (A or G), `N` or a gap.
- Sequences may be wrapped, spaced or in lower case. Other characters, such as `U` and `.`, are
  refused.
- The table of sites lists the wild ones first: by their variants that captivity lacks, then by
  those of them that no other site has, and then by name. The captive ones follow, by name.
  Case is ignored there, and accents only break ties.
- Variants are numbered from the commonest, with ties in order of sequence. The order of the input
  doesn't change the network, though it chooses the sites' colors.
- A change such as `A12G` gives the base at the link's first end, its position in the input's
  alignment counting from 1, and the base at the other end.
- The same input always gives the same picture. It grows to fit every tick and label, and a link's
  length is only a rough guide to its changes. Its ticks may leave a gap where another link crosses.
- `--out` takes a `>` or a `;` to begin a line even after spaces, tabs or byte order marks. It looks
  at the file before the search too, so it refuses without a long wait. With `-o /dev/stdout`, it
  looks at the file that the output is redirected to.
