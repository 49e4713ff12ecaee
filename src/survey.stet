// What the samples show: which variants there are, who carries them, and which captivity lacks.
part proofs/survey

import ./captivity {
  checked_sites, is_wrongly_absent_spec, lacks_a_captive_site, merge_rings_a_captive,
  merge_rings_a_captive_spec,
}
import ./fasta { Alignment }
import ./merges { Merges }
import ./names
import ./sites { Sites, always_captive }
import ./variants {
  Limit, Variant, counts_each_once, is_definite, is_grouping, is_within, known_positions,
  letters_at,
}

// `alignment` and `sites` cover the whole input, and `variants` only the animals that are kept.
// `alignment` has each site as its header gives it, and `sites` as it is after merging.
pub type Survey {
  pub readonly alignment: Alignment,
  pub readonly limit: Limit?,
  pub readonly merges: Merges,
  pub readonly known: List<Size>,  // the positions that are compared
  pub readonly variants: List<Variant>,
  pub readonly set_aside: List<Size>,  // the other animals, in the input's order
  pub readonly sites: Sites,
}
  claim @known == known_positions(@alignment, @limit)
  claim (@variants, @set_aside) == grouping(@alignment, @known)
  claim @sites.of_animal.size == @alignment.samples.size
  claim @variants.size > 0 and every variant in @variants { variant.sequence.size == @known.size }
  claim counts_each_once(@variants, @set_aside, @alignment.samples.size)
  claim every variant in @variants {
    is_definite(variant.sequence) and every animal in variant.animals {
      letters_at(@alignment.samples[animal], @known) == variant.sequence
    }
  }
  claim every a in 0..@variants.size {
    every b in 0..a { @variants[a].sequence != @variants[b].sequence }
  }

  // No animal is set aside unless it's over the limit, and would cost a position.
  claim every animal in @set_aside { not is_within(@alignment.samples[animal], @limit) }
  claim every animal in @set_aside {
    any position in @known { not "ACGT".has(@alignment.samples[animal].letters[position]) }
  }
  claim every animal, sample in @alignment.samples {
    if names.key(@merges.apply(sample.site)) == names.key("captive") { @sites.is_captive(animal) }
  }
  claim every variant in @variants { not is_wrongly_absent_spec(variant, @alignment, @sites) }

// The variants and the animals set aside, which depend on no site.
spec fn grouping(alignment: Alignment, known: [Size]) -> (List<Variant>, List<Size>) {
  variants.group(alignment.samples.map(sample => letters_at(sample, known)))
}

// These refusals depend on the limit, unlike those of `checked_sites`.
pub type Error = no_known_positions | no_captive_kept | captive_made_wild(Text)

pub fn Error.message(self) -> Text {
  match self {
    :no_known_positions => "no position is known in every sample, so there's nothing to compare:"
      + " use --reads to choose a limit for --max-unknown"
    :no_captive_kept =>
      "every captive animal would be set aside: use --reads to choose a higher limit"
    :captive_made_wild(name) => "merging \"captive\" into \"{name}\" would put a ring on a variant"
      + " that captivity holds: name \"{name}\" with --captive"
  }
}

// With no limit, every animal is kept.
pub fn Survey.of(
  take alignment: Alignment,
  captive_names: [Text],
  limit: Limit?,
  merges: Merges,
) -> Survey {
  spec compared = known_positions(old alignment, limit)
  spec merged_sites = Sites.of((old alignment).samples, captive_names, merges)
  spec kept = grouping(old alignment, compared).0
  claim fails
    == (compared.is_empty()
      or lacks_a_captive_site(merged_sites, captive_names)
      or (limit is not none and sets_every_captive_aside(alignment, compared, merged_sites))
      or merge_rings_a_captive_spec(kept, alignment, merged_sites, merges))

  claim if succeeds {
    result.alignment == alignment
      and result.limit == limit
      and result.merges == merges
      and result.sites == merged_sites
      and result.known == compared
      and is_grouping(
        result.variants,
        result.set_aside,
        alignment.samples.map(sample => letters_at(sample, result.known)),
      )
  }

  known = known_positions(alignment, limit)
  if known.is_empty() { fail Error.no_known_positions }

  sites = checked_sites(alignment, captive_names, merges)
  (found, set_aside) = variants.group(alignment.samples.map(sample => letters_at(sample, known)))
  proof who_is_kept(alignment, limit, found, set_aside)
  if not found.any(variant => variant.animals.any(animal => sites.is_captive(animal))) {
    fail Error.no_captive_kept
  }

  prove found == kept  // The proof of `fails` takes a long search without this.
  if merge_rings_a_captive(found, alignment, sites, merges) {
    fail Error.captive_made_wild(merges.apply(always_captive))
  }

  Survey { alignment, limit, merges, known, variants: found, set_aside, sites }
}

spec fn sets_every_captive_aside(alignment: Alignment, known: [Size], sites: Sites) -> Bool {
  every animal, sample in alignment.samples {
    not (sites.is_captive(animal) and is_definite(letters_at(sample, known)))
  }
}

pub fn Survey.is_absent_from_captivity(self, variant: Variant) -> Bool {
  claim result == every animal in variant.animals { not @sites.is_captive(animal) }

  not variant.animals.any(animal => @sites.is_captive(animal))
}

// Whether the animal could carry the variant, going by its letters at the compared positions.
pub fn Survey.fits(self, animal: Size, variant: Variant) -> Bool {
  claim result == @could_carry(animal, variant)

  letters = @alignment.samples[animal].letters
  for index, position in @known {
    if not variants.could_be(letters[position], variant.sequence[index]) { return false }
  }

  true
}

pub spec fn Survey.could_carry(self, animal: Int, variant: Variant) -> Bool {
  sample = @alignment.samples.get(animal) else return false
  every index, position in @known {
    sample.letters.get(position) is some(letter)
      and variant.sequence.get(index) is some(base)
      and variants.could_be(letter, base)
  }
}

// Returns the captive animals that are set aside and fit the variant, in the input's order.
pub fn Survey.possible_holders(self, variant: Variant) -> List<Size> {
  claim every animal in 0..@alignment.samples.size {
    result.has(animal)
      == (@set_aside.has(animal) and @sites.is_captive(animal) and @could_carry(animal, variant))
  }

  @set_aside.filter(animal => @sites.is_captive(animal) and @fits(animal, variant))
}

pub fn Survey.kept_count(self) -> Int { @alignment.samples.size - @set_aside.size }

pub fn Survey.absent_count(self) -> Int {
  @variants.count(variant => @is_absent_from_captivity(variant))
}

// Counts the positions that were left out although no one base fits every kept animal there.
// Variety at those is missing from the network, so the user should hear of them.
pub fn Survey.hidden_differences(self) -> Int {
  kept = @variants.flat_map(variant => variant.animals)
  var count = 0
  for position in 0..@alignment.width {
    letters = kept.map(animal => @alignment.samples[animal].letters[position])
    could_match = "ACGT".bytes.any(base => letters.all(letter => variants.could_be(letter, base)))
    if not could_match and not letters.all(variants.is_base) { count += 1 }
  }

  count
}
