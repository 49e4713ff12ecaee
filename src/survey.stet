// What the samples show: which variants there are, who carries them, and which captivity lacks.
import ./fasta { Alignment }
import ./sites { Sites }
import ./variants { Variant, is_grouping, known_positions, letters_at }

pub type Survey {
  pub readonly alignment: Alignment,
  pub readonly known: List<Size>,  // the positions that are compared
  pub readonly variants: List<Variant>,
  pub readonly sites: Sites,
}

pub type Error = no_known_positions | no_such_site(Text)

pub fn Error.message(self) -> Text {
  match self {
    :no_known_positions => "no position is known in every sample, so there's nothing to compare"
    :no_such_site(name) => "no sample is from \"{name}\": name each captive site with --captive"
  }
}

pub fn Survey.of(alignment: Alignment, captive_names: [Text]) -> Survey {
  claim fails
    == (known_positions(alignment).is_empty()
      or any name in captive_names { not Sites.of(alignment.samples, captive_names).has(name) })
  claim if succeeds {
    result.alignment == alignment
      and result.sites == Sites.of(alignment.samples, captive_names)
      and result.known == known_positions(alignment)
      and is_grouping(
        result.variants,
        alignment.samples.map(sample => letters_at(sample, result.known)),
      )
  }

  known = known_positions(alignment)
  if known.is_empty() { fail Error.no_known_positions }

  // A misspelled captive site would count as wild, and its variants would seem to be missing.
  sites = Sites.of(alignment.samples, captive_names)
  if captive_names.first_where(name => not sites.has(name)) is some(name) {
    fail Error.no_such_site(name)
  }

  sequences = alignment.samples.map(sample => letters_at(sample, known))
  Survey { alignment, known, variants: variants.group(sequences), sites }
}

pub fn Survey.is_absent_from_captivity(self, variant: Variant) -> Bool {
  claim result == every animal in variant.animals { not @sites.is_captive(animal) }

  not variant.animals.any(animal => @sites.is_captive(animal))
}

// What one site holds. `absent` counts its variants that captivity lacks, and `only_here` those of
// them that no other site has.
pub data Holding {
  site: Size,
  animals: Int = 0,
  variants: Int = 0,
  absent: Int = 0,
  only_here: Int = 0,
}

// The wild sites come first, led by those that have the most to add to captivity.
pub fn Survey.holdings(self) -> List<Holding> {
  var holdings = List.filled_by(@sites.list.size, site => Holding { site })
  for variant in @variants {
    is_absent = @is_absent_from_captivity(variant)
    for site, share in @sites.shares(variant.animals) {
      if share == 0 { continue }
      edit holding = holdings[site]
      holding.animals += share
      holding.variants += 1
      holding.absent += Int(is_absent)
      holding.only_here += Int(is_absent and share == variant.animals.size)
    }
  }

  holdings.sorted_by(holding => {
    site = @sites.list[holding.site]
    (site.is_captive, -holding.absent, -holding.only_here, copy site.name)
  })
}

// Counts the positions that were left out although two animals have different bases there. Variety
// at those is missing from the network, so the user should hear of them.
pub fn Survey.hidden_differences(self) -> Int {
  var count = 0
  for position in 0..@alignment.width {
    letters = @alignment.samples.map(sample => sample.letters[position])
    bases = letters.filter(variants.is_base)
    if bases.size < letters.size and bases.any(base => base != bases[0]) { count += 1 }
  }

  count
}
