// Catches the mistakes in the options that would make captive animals count as wild, and so put
// rings on variants that captivity holds.
import ./fasta { Alignment }
import ./merges { Merge, Merges }
import ./names
import ./sites { Sites, always_captive }
import ./variants { Variant }

// Why a captive site has no samples.
pub type MissingSite = no_such_site(Text) | merged_away(Merge)

pub fn MissingSite.message(self) -> Text {
  match self {
    :no_such_site(name) => "no sample is from \"{name}\": name each captive site with --captive"
    :merged_away(merge) => "\"{merge.from}\" was merged into \"{merge.to}\","
      + " and --captive takes the names after merging"
  }
}

// `captive_names` are in addition to the site named "captive", which is needed if there are none.
pub fn checked_sites(alignment: Alignment, captive_names: [Text], merges: Merges) -> Sites {
  claim fails
    == lacks_a_captive_site(Sites.of(alignment.samples, captive_names, merges), captive_names)
  claim if succeeds { result == Sites.of(alignment.samples, captive_names, merges) }
  claim if succeeds {
    any animal in 0..alignment.samples.size { result.is_captive(animal) }
  }

  claim if succeeds {
    every animal, sample in alignment.samples {
      if names.key(merges.apply(sample.site)) == names.key("captive") { result.is_captive(animal) }
    }
  }

  // The user is never told that no sample is from a site that's in a header.
  claim every name: Text {
    if fails MissingSite.no_such_site(name) {
      every sample in alignment.samples { names.key(sample.site) != names.key(name) }
    }
  }

  // A misspelled captive site would count as wild, and its variants would seem to be missing.
  sites = Sites.of(alignment.samples, captive_names, merges)
  if captive_names.is_empty() and not sites.has(always_captive) {
    fail why_missing(always_captive, merges)
  }

  if captive_names.first_where(name => not sites.has(name)) is some(name) {
    fail why_missing(name, merges)
  }

  sites
}

fn why_missing(site: Str, merges: Merges) -> MissingSite {
  if merges.with_from(site) is some(merge) { :merged_away(merge) } else { :no_such_site(site) }
}

pub spec fn lacks_a_captive_site(sites: Sites, captive_names: [Text]) -> Bool {
  (captive_names.is_empty() and not sites.has("captive"))
    or any name in captive_names { not sites.has(name) }
}

// Whether merging the site named "captive" into a wild one would put a ring on a variant of its.
pub fn merge_rings_a_captive(
  found: [Variant],
  alignment: Alignment,
  sites: Sites,
  merges: Merges,
) -> Bool {
  claim result == merge_rings_a_captive_spec(found, alignment, sites, merges)

  names.key(merges.apply(always_captive)) != names.key(always_captive)
    and found.any(variant => is_wrongly_absent(variant, alignment, sites))
}

pub spec fn merge_rings_a_captive_spec(
  found: [Variant],
  alignment: Alignment,
  sites: Sites,
  merges: Merges,
) -> Bool {
  names.key(merges.apply("captive")) != names.key("captive")
    and any variant in found { is_wrongly_absent_spec(variant, alignment, sites) }
}

// An animal whose header says "captive" carries the variant, and yet no captive site has it.
fn is_wrongly_absent(variant: Variant, alignment: Alignment, sites: Sites) -> Bool {
  claim result == is_wrongly_absent_spec(variant, alignment, sites)

  if variant.animals.any(animal => sites.is_captive(animal)) { return false }
  captive_key = names.key(always_captive)
  variant.animals.any(animal => names.key(alignment.samples[animal].site) == captive_key)
}

pub spec fn is_wrongly_absent_spec(variant: Variant, alignment: Alignment, sites: Sites) -> Bool {
  (any animal in variant.animals {
    alignment.samples.get(animal) is some(sample) and names.key(sample.site) == names.key("captive")
  })
    and every animal in variant.animals {
      animal < sites.of_animal.size and not sites.is_captive(animal)
    }
}
