// Why each site has the right counts.
part of holdings

// What one variant of `size` animals adds to a site that has `share` of them.
spec fn has_added(before: Holding, after: Holding, share: Int, size: Int, is_absent: Bool) -> Bool {
  after.site == before.site
    and after.set_aside == before.set_aside
    and after.animals == before.animals + share
    and after.variants == before.variants + Int(share > 0)
    and after.absent == before.absent + Int(share > 0 and is_absent)
    and after.only_here == before.only_here + Int(share > 0 and is_absent and share == size)
}

proof fn tally_grows(
  survey: Survey,
  done: Int,
  before: Holding,
  after: Holding,
  share: Int,
  is_absent: Bool,
) {
  require 0 <= done < survey.variants.size, is_tally(survey, before, survey.variants[..done])
  require share
    == survey.variants[done].animals.count(animal => is_from(survey, animal, before.site))
  require is_absent
    == every animal in survey.variants[done].animals { not survey.sites.is_captive(animal) }
  require has_added(before, after, share, survey.variants[done].animals.size, is_absent)
  claim is_tally(survey, after, survey.variants[..done + 1])
}

proof fn whole_tally(survey: Survey, holding: Holding) {
  require holding.site < survey.sites.list.size, is_tally(survey, holding, survey.variants)
  claim holding.animals + holding.set_aside
    == survey.sites.of_animal.count(site => site == holding.site)
  claim overstates_nothing(survey, holding)

  counts_up_to(survey, holding.site, survey.sites.of_animal.size)
  prove every variant in survey.variants {
    count_below(survey, variant.animals, holding.site, survey.sites.of_animal.size)
      == variant.animals.count(animal => is_from(survey, animal, holding.site))
  }

  prove count_below(survey, survey.set_aside, holding.site, survey.sites.of_animal.size)
    == holding.set_aside
  held_needs_an_animal(survey, survey.variants, holding.site)
}

proof fn held_needs_an_animal(survey: Survey, among: [Variant], site: Int) {
  claim among.count(variant => is_held_at(survey, variant, site))
    <= among.sum(variant => variant.animals.count(animal => is_from(survey, animal, site)))
}

spec fn count_below(survey: Survey, animals: [Size], site: Int, end: Int) -> Int {
  animals.count(animal => animal < end and is_from(survey, animal, site))
}

// Each animal is in one variant, so counting a site's animals by variant finds each of them once.
proof fn counts_up_to(survey: Survey, site: Int, end: Int) {
  require 0 <= end <= survey.sites.of_animal.size
  claim survey.variants.sum(variant => count_below(survey, variant.animals, site, end))
      + count_below(survey, survey.set_aside, site, end)
    == survey.sites.of_animal[..end].count(each => each == site)

  if end > 0 {
    counts_up_to(survey, site, end - 1)
    one_more_animal(survey, survey.variants, site, end - 1)
  }
}

proof fn one_more_animal(survey: Survey, among: [Variant], site: Int, animal: Int) {
  require 0 <= animal < survey.sites.of_animal.size
  claim among.sum(variant => count_below(survey, variant.animals, site, animal + 1))
    == among.sum(variant => count_below(survey, variant.animals, site, animal))
      + if survey.sites.of_animal[animal] == site {
        among.sum(variant => variant.animals.count(each => each == animal))
      } else {
        0
      }

  if among.last() is some(last) {
    one_more_animal(survey, among[..among.size - 1], site, animal)
  }
}
