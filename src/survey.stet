// What the samples show: which variants there are, and which animals carry them.
import ./fasta { Alignment }
import ./variants { Variant, is_grouping, known_positions, letters_at }

pub type Survey {
  pub readonly alignment: Alignment,
  pub readonly known: List<Size>,  // the positions that are compared
  pub readonly variants: List<Variant>,
}

pub type Error = no_known_positions

pub fn Error.message(self) -> Text {
  match self {
    :no_known_positions => "no position is known in every sample, so there's nothing to compare"
  }
}

pub fn Survey.of(alignment: Alignment) -> Survey {
  claim fails == known_positions(alignment).is_empty()
  claim if succeeds {
    result.alignment == alignment
      and result.known == known_positions(alignment)
      and is_grouping(
        result.variants,
        alignment.samples.map(sample => letters_at(sample, result.known)),
      )
  }

  known = known_positions(alignment)
  if known.is_empty() { fail Error.no_known_positions }
  sequences = alignment.samples.map(sample => letters_at(sample, known))
  Survey { alignment, known, variants: variants.group(sequences) }
}

// Counts the positions that were left out although two animals have different bases there. Variety
// at those is missing from the network, so the user should hear of them.
pub fn Survey.hidden_differences(self) -> Int {
  var count = 0
  for position in 0..@alignment.width {
    letters = @alignment.samples.map(sample => sample.letters[position])
    bases = letters.filter(variants.is_base)
    if bases.size < letters.size and bases.any(base => base != bases[0]) { count += 1 }
  }

  count
}
