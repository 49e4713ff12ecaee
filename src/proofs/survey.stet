// What follows from an animal's being kept, or set aside.
part of survey

// The animals in `found` are those that are known at every compared position, which includes all
// that are within the limit.
proof fn who_is_kept(alignment: Alignment, limit: Limit?, found: [Variant], set_aside: [Size]) {
  spec known = known_positions(alignment, limit)
  spec sequences = alignment.samples.map(sample => letters_at(sample, known))

  require is_grouping(found, set_aside, sequences)

  claim every variant in found {
    variant.sequence == sequences[variant.animals[0]] and variant.sequence.size == known.size
  }

  claim every animal, sample in alignment.samples {
    if is_within(sample, limit) { is_definite(sequences[animal]) }
  } by {
    within_is_definite(alignment, limit, animal)
  }

  claim every animal in 0..sequences.size {
    is_definite(sequences[animal]) == any variant in found { variant.animals.has(animal) }
  } by {
    // An animal that isn't set aside has to be in some variant.
    has_a_place(found, set_aside, sequences.size, animal)
  }

  claim every animal in set_aside {
    any position in known { not "ACGT".has(alignment.samples[animal].letters[position]) }
  }
}

proof fn within_is_definite(alignment: Alignment, limit: Limit?, animal: Size) {
  require animal < alignment.samples.size
  claim if is_within(alignment.samples[animal], limit) {
    is_definite(letters_at(alignment.samples[animal], known_positions(alignment, limit)))
  }

  known = known_positions(alignment, limit)
  prove every position in known { known.has(position) }
}

proof fn has_a_place(among: [Variant], set_aside: [Size], count: Int, animal: Size) {
  require animal < count, counts_each_once(among, set_aside, count)
  claim set_aside.has(animal) != any variant in among { variant.animals.has(animal) }

  counted_if_listed(among, animal)
  prove among.sum(variant => variant.animals.count(each => each == animal))
      + set_aside.count(each => each == animal)
    == 1
}

proof fn counted_if_listed(among: [Variant], animal: Size) {
  claim (among.sum(variant => variant.animals.count(each => each == animal)) > 0)
    == any variant in among { variant.animals.has(animal) }

  if among.size > 0 { counted_if_listed(among[..among.size - 1], animal) }
}

// So the positions are those that the kept animals alone would give.
pub proof fn known_in_every_kept_animal(survey: Survey) {
  claim every position in 0..survey.alignment.width {
    survey.known.has(position) == every animal, sample in survey.alignment.samples {
      survey.set_aside.has(animal) or "ACGT".has(sample.letters[position])
    }
  }

  prove every animal, sample in survey.alignment.samples {
    survey.set_aside.has(animal)
      or every position in survey.known { "ACGT".has(sample.letters[position]) }
  } by {
    kept_is_definite(survey, animal)
  }
}

proof fn kept_is_definite(survey: Survey, animal: Size) {
  require animal < survey.alignment.samples.size
  claim survey.set_aside.has(animal) or every position in survey.known {
    "ACGT".has(survey.alignment.samples[animal].letters[position])
  }

  has_a_place(survey.variants, survey.set_aside, survey.alignment.samples.size, animal)
}

// A kept animal could carry its own variant, and no other.
pub proof fn kept_fits_only_its_own(survey: Survey, animal: Size, index: Size) {
  require animal < survey.alignment.samples.size, index < survey.variants.size
  claim survey.variants[index].animals.has(animal)
    == (not survey.set_aside.has(animal) and survey.could_carry(animal, survey.variants[index]))

  has_a_place(survey.variants, survey.set_aside, survey.alignment.samples.size, animal)
  kept_is_definite(survey, animal)
  variant = survey.variants[index]
  if not survey.set_aside.has(animal) and survey.could_carry(animal, variant) {
    own = letters_at(survey.alignment.samples[animal], survey.known)
    prove every at in 0..own.size { own[at] == variant.sequence[at] }
  }
}
