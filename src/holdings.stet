// Counts what each site holds, and ranks the sites by what they could add to captivity.
part proofs/holdings

import ./names
import ./survey { Survey }
import ./variants { Variant }

// What one site holds. `absent` counts its variants that captivity lacks, and `only_here` those of
// them that no other site has. `animals` doesn't include those that are set aside.
pub data Holding {
  site: Size,
  animals: Int = 0,
  variants: Int = 0,
  absent: Int = 0,
  only_here: Int = 0,
  set_aside: Int = 0,
}

// Returns one for each site. The wild sites come first, led by those that have the most to add
// to captivity.
pub fn of(survey: Survey) -> List<Holding> {
  claim result.size == survey.sites.list.size
  claim every site in 0..survey.sites.list.size {
    result.count(holding => holding.site == site) == 1
  }

  claim every holding in result {
    holding.site < survey.sites.list.size and is_tally(survey, holding, survey.variants)
  }

  claim every holding in result {
    holding.animals + holding.set_aside
      == survey.sites.of_animal.count(site => site == holding.site)
  }

  claim every later in 0..result.size {
    every earlier in 0..later { not outranks(survey, result[later], result[earlier]) }
  }

  claim every holding in result { overstates_nothing(survey, holding) }

  set_aside = survey.sites.shares(survey.set_aside)
  var holdings =
    List.filled_by(survey.sites.list.size, site => Holding { site, set_aside: set_aside[site] })
  for done, variant in survey.variants {
    invariant holdings.size == survey.sites.list.size
    invariant every site, holding in holdings {
      holding.site == site and is_tally(survey, holding, survey.variants[..done])
    }

    spec before = holdings
    is_absent = survey.is_absent_from_captivity(variant)
    shares = survey.sites.shares(variant.animals)
    for site, share in shares {
      invariant holdings.size == survey.sites.list.size
      invariant every other in 0..site {
        has_added(before[other], holdings[other], shares[other], variant.animals.size, is_absent)
      }

      invariant every other in site..holdings.size { holdings[other] == before[other] }

      if share == 0 { continue }
      edit holding = holdings[site]
      holding.animals += share
      holding.variants += 1
      holding.absent += Int(is_absent)
      holding.only_here += Int(is_absent and share == variant.animals.size)
    }

    prove every site, holding in holdings {
      is_tally(survey, holding, survey.variants[..done + 1])
    } by {
      tally_grows(survey, done, before[site], holding, shares[site], is_absent)
    }
  }

  prove every holding in holdings {
    holding.animals + holding.set_aside
        == survey.sites.of_animal.count(site => site == holding.site)
      and overstates_nothing(survey, holding)
  } by {
    whole_tally(survey, holding)
  }

  holdings.sorted_by(holding => {
    site = survey.sites.list[holding.site]
    (site.is_captive, -holding.absent, -holding.only_here, names.sort_key(site.name))
  })
}

// Whether `holding` has the right counts for its site, among these variants.
spec fn is_tally(survey: Survey, holding: Holding, among: [Variant]) -> Bool {
  site = holding.site
  holding.animals
      == among.sum(variant => variant.animals.count(animal => is_from(survey, animal, site)))
    and holding.set_aside == survey.set_aside.count(animal => is_from(survey, animal, site))
    and holding.variants == among.count(variant => is_held_at(survey, variant, site))
    and holding.absent == among.count(
      variant => is_held_at(survey, variant, site) and is_at_no_captive_site(survey, variant)
    )
    and holding.only_here == among.count(variant => {
      is_held_at(survey, variant, site)
        and is_at_no_captive_site(survey, variant)
        and every animal in variant.animals { is_from(survey, animal, site) }
    })
}

spec fn is_from(survey: Survey, animal: Size, site: Int) -> Bool {
  survey.sites.of_animal.get(animal) == site
}

spec fn is_held_at(survey: Survey, variant: Variant, site: Int) -> Bool {
  any animal in variant.animals { is_from(survey, animal, site) }
}

spec fn is_at_no_captive_site(survey: Survey, variant: Variant) -> Bool {
  every index, site in survey.sites.list {
    not (site.is_captive and is_held_at(survey, variant, index))
  }
}

// A site is never said to have more to add than it has, and a captive one has nothing to add.
spec fn overstates_nothing(survey: Survey, holding: Holding) -> Bool {
  site = survey.sites.list.get(holding.site) else return false
  0 <= holding.only_here <= holding.absent <= holding.variants <= holding.animals
    and if site.is_captive { holding.absent == 0 }
}

// Whether `a` has to come before `b` in the table of sites.
spec fn outranks(survey: Survey, a: Holding, b: Holding) -> Bool {
  site_a = survey.sites.list.get(a.site) else return false
  site_b = survey.sites.list.get(b.site) else return false
  if site_a.is_captive != site_b.is_captive { return site_b.is_captive }
  if a.absent != b.absent { return a.absent > b.absent }
  if a.only_here != b.only_here { return a.only_here > b.only_here }
  names.sort_key(site_a.name) < names.sort_key(site_b.name)
}
