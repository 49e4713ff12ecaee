// Chooses the positions to compare, and sorts the animals that are known at them into variants.
import ./fasta { Alignment, Sample }

// An animal's letters at the known positions, in order.
pub type Sequence = List<u8>

// The most unknowns that an animal may have, and still get its unknown positions left out for all.
pub type Limit = Int where it >= 0

// `animals` are indexes into the alignment's samples.
pub data Variant { sequence: Sequence, animals: List<Size> }

pub fn is_base(letter: u8) -> Bool { letter is 'A' | 'C' | 'G' | 'T' }

// Whether `letter`, which may be an IUPAC code or a mark for missing data, can stand for `base`.
pub table could_be(letter: u8, base: u8) -> Bool {
  'N' or '-' or '?' | _                               => true
  'A' or 'R' or 'W' or 'M' or 'D' or 'H' or 'V' | 'A' => true
  'C' or 'Y' or 'S' or 'M' or 'B' or 'H' or 'V' | 'C' => true
  'G' or 'R' or 'S' or 'K' or 'B' or 'D' or 'V' | 'G' => true
  'T' or 'Y' or 'W' or 'K' or 'B' or 'D' or 'H' | 'T' => true
  _                 | _                               => false
}

pub fn unknowns(sample: Sample) -> Size {
  claim result == sample.letters.count(letter => not "ACGT".has(letter))

  sample.letters.count(letter => not is_base(letter))
}

pub fn is_within(sample: Sample, limit: Limit?) -> Bool {
  most = limit else return true
  unknowns(sample) <= most
}

// Returns the positions at which every sample within the limit has a definite base.
pub fn known_positions(alignment: Alignment, limit: Limit?) -> List<Size> {
  claim every position in result { position < alignment.width }
  claim every i in 1..result.size { result[i - 1] < result[i] }
  claim every position in 0..alignment.width {
    result.has(position) == every sample in alignment.samples {
      if is_within(sample, limit) { "ACGT".has(sample.letters[position]) }
    }
  }

  claim (result.size == alignment.width)
    == every position in 0..alignment.width { result.has(position) }

  var is_known = List.filled(alignment.width, true)
  for done, sample in alignment.samples {
    invariant is_known.size == alignment.width
    invariant every position in 0..alignment.width {
      is_known[position] == every other in alignment.samples[..done] {
        if is_within(other, limit) { "ACGT".has(other.letters[position]) }
      }
    }

    if not is_within(sample, limit) { continue }
    is_known = List.filled_by(alignment.width, at => is_known[at] and is_base(sample.letters[at]))
  }

  var known = List<Size>()
  for position in 0..alignment.width {
    if is_known[position] { known.push(position) }
  }

  known
}

pub fn letters_at(sample: Sample, positions: [Size]) -> Sequence {
  require every position in positions { position < sample.letters.size }
  claim result.size == positions.size
  claim every i, position in positions { result[i] == sample.letters[position] }

  positions.map(position => sample.letters[position])
}

// Groups the animals that have the same sequence. The commonest variant comes first, and ties go by
// sequence, so the order of the input doesn't affect the network. Also returns the animals that are
// set aside, because their sequences have an unknown.
pub fn group(sequences: [Sequence]) -> (List<Variant>, List<Size>) {
  claim is_grouping(result.0, result.1, sequences)

  var carriers = Map<Sequence, List<Size>>(), set_aside = List<Size>()
  for animal, sequence in sequences {
    invariant every key, animals in carriers {
      animals.size > 0
        and is_definite(key)
        and every carrier in animals { carrier < animal and sequences[carrier] == key }
    }

    invariant every other in 0..sequences.size {
      carriers.values().sum(animals => animals.count(each => each == other))
          + set_aside.count(each => each == other)
        == Int(other < animal)
    }

    invariant every other in set_aside { other < animal and not is_definite(sequences[other]) }

    if sequence.all(is_base) {
      carriers.get_or_insert(sequence, []).push(animal)
    } else {
      set_aside.push(animal)
    }
  }

  variants = carriers.map((sequence, animals) => Variant { sequence, animals })
  prove is_grouping(variants, set_aside, sequences)
  (variants.sorted_by(variant => (-variant.animals.size, variant.sequence[..])), set_aside)
}

pub spec fn is_definite(letters: [u8]) -> Bool {
  every letter in letters { "ACGT".has(letter) }
}

// The animals are numbered below `count`, and each is listed once: in a variant, or as set aside.
pub spec fn counts_each_once(variants: [Variant], set_aside: [Size], count: Int) -> Bool {
  (every animal in 0..count {
    variants.sum(variant => variant.animals.count(each => each == animal))
        + set_aside.count(each => each == animal)
      == 1
  })
    and (every animal in set_aside { animal < count })
    and every variant in variants {
      every animal in variant.animals { animal < count }
    }
}

// Each animal is listed once: as set aside if its sequence has an unknown, or else under that
// sequence. No variant is empty or split in two.
pub spec fn is_grouping(variants: [Variant], set_aside: [Size], sequences: [Sequence]) -> Bool {
  counts_each_once(variants, set_aside, sequences.size)
    and (every animal in set_aside {
      animal < sequences.size and not is_definite(sequences[animal])
    })
    and (every variant in variants { is_definite(variant.sequence) })
    and (every variant in variants {
      variant.animals.size > 0 and every animal in variant.animals {
        animal < sequences.size and sequences[animal] == variant.sequence
      }
    })
    and every a in 0..variants.size {
      every b in 0..a { variants[a].sequence != variants[b].sequence }
    }
}
