// Sorts animals into variants, by the positions that are known in every sample.
import ./fasta { Alignment, Sample }

// An animal's bases at the known positions, in order.
pub type Sequence = List<u8>

// `animals` are indexes into the alignment's samples.
pub data Variant { sequence: Sequence, animals: List<Size> }

pub fn is_base(letter: u8) -> Bool { letter is 'A' | 'C' | 'G' | 'T' }

// Whether `letter`, which may be an IUPAC code or a mark for missing data, can stand for `base`.
pub table could_be(letter: u8, base: u8) -> Bool {
  'N' or '-' or '?' | _                               => true
  'A' or 'R' or 'W' or 'M' or 'D' or 'H' or 'V' | 'A' => true
  'C' or 'Y' or 'S' or 'M' or 'B' or 'H' or 'V' | 'C' => true
  'G' or 'R' or 'S' or 'K' or 'B' or 'D' or 'V' | 'G' => true
  'T' or 'Y' or 'W' or 'K' or 'B' or 'D' or 'H' | 'T' => true
  _                 | _                               => false
}

// Returns the positions at which every sample has a definite base.
pub fn known_positions(alignment: Alignment) -> List<Size> {
  claim every position in result { position < alignment.width }
  claim every i in 1..result.size { result[i - 1] < result[i] }
  claim every position in 0..alignment.width {
    result.has(position)
      == every sample in alignment.samples { "ACGT".has(sample.letters[position]) }
  }

  claim (result.size == alignment.width)
    == every position in 0..alignment.width { result.has(position) }

  var known = List<Size>()
  for position in 0..alignment.width {
    if alignment.samples.all(sample => is_base(sample.letters[position])) { known.push(position) }
  }

  known
}

pub fn letters_at(sample: Sample, positions: [Size]) -> Sequence {
  require every position in positions { position < sample.letters.size }
  claim result.size == positions.size
  claim every i, position in positions { result[i] == sample.letters[position] }

  positions.map(position => sample.letters[position])
}

// Groups the animals that have the same sequence. The commonest variant comes first, and ties go by
// sequence, so the order of the input doesn't affect the network.
pub fn group(sequences: [Sequence]) -> List<Variant> {
  claim is_grouping(result, sequences)

  var carriers = Map<Sequence, List<Size>>()
  for animal, sequence in sequences {
    invariant every key, animals in carriers {
      animals.size > 0
        and every carrier in animals { carrier < animal and sequences[carrier] == key }
    }

    invariant every other in 0..sequences.size {
      carriers.values().sum(animals => animals.count(each => each == other)) == Int(other < animal)
    }

    carriers.get_or_insert(sequence, []).push(animal)
  }

  variants = carriers.map((sequence, animals) => Variant { sequence, animals })
  prove is_grouping(variants, sequences)
  variants.sorted_by(variant => (-variant.animals.size, variant.sequence[..]))
}

// The animals are numbered below `count`, and each is listed once.
pub spec fn counts_each_once(variants: [Variant], count: Int) -> Bool {
  (every animal in 0..count {
    variants.sum(variant => variant.animals.count(each => each == animal)) == 1
  })
    and every variant in variants {
      every animal in variant.animals { animal < count }
    }
}

// Each animal is listed once, under its own sequence, and no variant is empty or split in two.
pub spec fn is_grouping(variants: [Variant], sequences: [Sequence]) -> Bool {
  counts_each_once(variants, sequences.size)
    and (every variant in variants {
      variant.animals.size > 0 and every animal in variant.animals {
        animal < sequences.size and sequences[animal] == variant.sequence
      }
    })
    and every a in 0..variants.size {
      every b in 0..a { variants[a].sequence != variants[b].sequence }
    }
}
