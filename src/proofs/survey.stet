// Why the table of sites has the right counts, and what follows from an animal's being kept.
part of survey

// What one variant of `size` animals adds to a site that has `share` of them.
spec fn has_added(before: Holding, after: Holding, share: Int, size: Int, is_absent: Bool) -> Bool {
  after.site == before.site
    and after.set_aside == before.set_aside
    and after.animals == before.animals + share
    and after.variants == before.variants + Int(share > 0)
    and after.absent == before.absent + Int(share > 0 and is_absent)
    and after.only_here == before.only_here + Int(share > 0 and is_absent and share == size)
}

proof fn tally_grows(
  survey: Survey,
  done: Int,
  before: Holding,
  after: Holding,
  share: Int,
  is_absent: Bool,
) {
  require 0 <= done < survey.variants.size, survey.is_tally(before, survey.variants[..done])
  require share
    == survey.variants[done].animals.count(animal => survey.is_from(animal, before.site))
  require is_absent
    == every animal in survey.variants[done].animals { not survey.sites.is_captive(animal) }
  require has_added(before, after, share, survey.variants[done].animals.size, is_absent)
  claim survey.is_tally(after, survey.variants[..done + 1])
}

proof fn whole_tally(survey: Survey, holding: Holding) {
  require holding.site < survey.sites.list.size, survey.is_tally(holding, survey.variants)
  claim holding.animals + holding.set_aside
    == survey.sites.of_animal.count(site => site == holding.site)
  claim survey.is_modest(holding)

  counts_up_to(survey, holding.site, survey.sites.of_animal.size)
  prove every variant in survey.variants {
    count_below(survey, variant.animals, holding.site, survey.sites.of_animal.size)
      == variant.animals.count(animal => survey.is_from(animal, holding.site))
  }

  prove count_below(survey, survey.set_aside, holding.site, survey.sites.of_animal.size)
    == holding.set_aside
  held_needs_an_animal(survey, survey.variants, holding.site)
}

proof fn held_needs_an_animal(survey: Survey, among: [Variant], site: Int) {
  claim among.count(variant => survey.is_held_at(variant, site))
    <= among.sum(variant => variant.animals.count(animal => survey.is_from(animal, site)))
}

spec fn count_below(survey: Survey, animals: [Size], site: Int, end: Int) -> Int {
  animals.count(animal => animal < end and survey.is_from(animal, site))
}

// Each animal is in one variant, so counting a site's animals by variant finds each of them once.
proof fn counts_up_to(survey: Survey, site: Int, end: Int) {
  require 0 <= end <= survey.sites.of_animal.size
  claim survey.variants.sum(variant => count_below(survey, variant.animals, site, end))
      + count_below(survey, survey.set_aside, site, end)
    == survey.sites.of_animal[..end].count(each => each == site)

  if end > 0 {
    counts_up_to(survey, site, end - 1)
    one_more_animal(survey, survey.variants, site, end - 1)
  }
}

proof fn one_more_animal(survey: Survey, among: [Variant], site: Int, animal: Int) {
  require 0 <= animal < survey.sites.of_animal.size
  claim among.sum(variant => count_below(survey, variant.animals, site, animal + 1))
    == among.sum(variant => count_below(survey, variant.animals, site, animal))
      + if survey.sites.of_animal[animal] == site {
        among.sum(variant => variant.animals.count(each => each == animal))
      } else {
        0
      }

  if among.last() is some(last) {
    one_more_animal(survey, among[..among.size - 1], site, animal)
  }
}

proof fn within_is_definite(alignment: Alignment, limit: Limit?, animal: Size) {
  require animal < alignment.samples.size
  claim if is_within(alignment.samples[animal], limit) {
    is_definite(letters_at(alignment.samples[animal], known_positions(alignment, limit)))
  }

  known = known_positions(alignment, limit)
  prove every position in known { known.has(position) }
}

proof fn has_a_place(among: [Variant], set_aside: [Size], count: Int, animal: Size) {
  require animal < count, counts_each_once(among, set_aside, count)
  claim set_aside.has(animal) != any variant in among { variant.animals.has(animal) }

  counted_if_listed(among, animal)
  prove among.sum(variant => variant.animals.count(each => each == animal))
      + set_aside.count(each => each == animal)
    == 1
}

proof fn counted_if_listed(among: [Variant], animal: Size) {
  claim (among.sum(variant => variant.animals.count(each => each == animal)) > 0)
    == any variant in among { variant.animals.has(animal) }

  if among.size > 0 { counted_if_listed(among[..among.size - 1], animal) }
}

// So the positions are those that the kept animals alone would give.
pub proof fn known_in_every_kept_animal(survey: Survey) {
  claim every position in 0..survey.alignment.width {
    survey.known.has(position) == every animal, sample in survey.alignment.samples {
      survey.set_aside.has(animal) or "ACGT".has(sample.letters[position])
    }
  }

  prove every animal, sample in survey.alignment.samples {
    survey.set_aside.has(animal)
      or every position in survey.known { "ACGT".has(sample.letters[position]) }
  } by {
    kept_is_definite(survey, animal)
  }
}

proof fn kept_is_definite(survey: Survey, animal: Size) {
  require animal < survey.alignment.samples.size
  claim survey.set_aside.has(animal) or every position in survey.known {
    "ACGT".has(survey.alignment.samples[animal].letters[position])
  }

  has_a_place(survey.variants, survey.set_aside, survey.alignment.samples.size, animal)
}

// A kept animal could carry its own variant, and no other.
pub proof fn kept_fits_only_its_own(survey: Survey, animal: Size, index: Size) {
  require animal < survey.alignment.samples.size, index < survey.variants.size
  claim survey.variants[index].animals.has(animal)
    == (not survey.set_aside.has(animal) and survey.could_carry(animal, survey.variants[index]))

  has_a_place(survey.variants, survey.set_aside, survey.alignment.samples.size, animal)
  kept_is_definite(survey, animal)
  variant = survey.variants[index]
  if not survey.set_aside.has(animal) and survey.could_carry(animal, variant) {
    own = letters_at(survey.alignment.samples[animal], survey.known)
    prove every at in 0..own.size { own[at] == variant.sequence[at] }
  }
}
