// The wording that the picture, --report and --reads share.
import ./fasta { Alignment }
import ./names
import ./network { Network }
import ./sites { Sites }
import ./spanning { Link }
import ./survey { Survey, known_in_every_kept_animal }
import ./variants { Variant, unknowns }

const all_clear = "Every sampled variant is held in captivity"

pub fn headline(survey: Survey) -> Text {
  // People quote this line, so it gives the all-clear only if no difference can have been missed.
  claim (result == all_clear)
    == (is_fully_read(survey.alignment)
      and every variant in survey.variants { not survey.is_absent_from_captivity(variant) })
  claim if not survey.set_aside.is_empty() { result != all_clear }

  proof known_in_every_kept_animal(survey)

  // An animal is set aside only for having an unknown, so the input wasn't fully read if any was.
  prove if survey.set_aside.first() is not none { not is_fully_read(survey.alignment) }

  absent = survey.absent_count()
  if absent > 0 {
    verb = if absent == 1 { "is" } else { "are" }
    return "{share(absent, survey.variants.size, "variant")} {verb} absent from captivity"
  }

  left_out = survey.alignment.width - survey.known.size
  set_aside = survey.set_aside.size
  if left_out == 0 and set_aside == 0 { return all_clear }

  var doubts = List<Text>()
  if left_out > 0 {
    positions = share(left_out, survey.alignment.width, "position")
    doubts.push("{positions} {was_or_were(left_out)} left out")
  }

  if set_aside > 0 {
    animals = share(set_aside, survey.alignment.samples.size, "animal")
    doubts.push("{animals} {was_or_were(set_aside)} set aside")
  }

  "Captivity holds every variant found, but {doubts.join(" and ")}"
}

fn was_or_were(count: Int) -> Str {
  if count == 1 { "was" } else { "were" }
}

// As in "3 of 1,200 animals".
fn share(part: Int, whole: Int, noun: Str) -> Text {
  "{part.with_commas()} of {whole.with_noun(noun)}"
}

spec fn is_fully_read(alignment: Alignment) -> Bool {
  every position in 0..alignment.width {
    every sample in alignment.samples { "ACGT".has(sample.letters[position]) }
  }
}

fn coverage(survey: Survey) -> Text {
  animals = survey.kept_count().with_noun("animal", "animals")
  positions = share(survey.known.size, survey.alignment.width, "position")
  compared = "{animals}, compared at the {positions} known in every sample."
  hidden = survey.hidden_differences()
  if hidden == 0 { return compared }
  "{compared} Animals also differ at {hidden.with_commas()} of those left out."
}

// Returns a summary of the variant, and then a line for each site that names its carriers there.
pub fn describe_variant(network: Network, index: Size) -> List<Text> {
  survey = network.survey
  variant = survey.variants[index]
  count = variant.animals.size.with_noun("animal", "animals")
  var lines: List<Text> = ["{network.name(index)}: {count}{status(survey, variant)}"]
  for site, animals in variant.animals.group_by(animal => survey.sites.of_animal[animal]) {
    lines.push("  {names.shown(survey.sites.list[site].name)}: {list_animals(survey, animals)}")
  }

  lines
}

fn list_animals(survey: Survey, animals: [Size]) -> Text {
  animals.map(animal => names.shown(survey.alignment.samples[animal].animal)).join(", ")
}

fn status(survey: Survey, variant: Variant) -> Text {
  if not survey.is_absent_from_captivity(variant) { return "" }
  holders = survey.possible_holders(variant)
  if holders.is_empty() { return ", absent from captivity" }
  ", absent from captivity, but may be held by {list_animals(survey, holders)}"
}

// Lists each change as biologists write it, so A12G is an A that's a G at the link's other end, at
// position 12 of the input's alignment.
pub fn describe_link(network: Network, link: Link) -> Text {
  var changes = List<Text>()
  for index, position in network.survey.known {
    (from, to) = (network.nodes[link.a][index], network.nodes[link.b][index])
    if from != to { changes.push("{Char(from)}{position + 1}{Char(to)}") }
  }

  count = link.changes.with_noun("change", "changes")
  "{network.name(link.a)} to {network.name(link.b)}: {count} ({changes.join(" ")})"
}

fn length(network: Network) -> Text {
  total = "Joining every variant takes {network.length.with_noun("change", "changes")}"
  if network.inferred_count() == 0 { return "{total}." }
  inferred = network.inferred_count().with_noun("inferred intermediate", "inferred intermediates")
  "{total} with {inferred}, and {network.length_as_sampled.with_commas()} without."
}

// Returns the lines that go under the headline.
pub fn notes(network: Network) -> List<Text> {
  survey = network.survey
  var lines: List<Text> = [coverage(survey), length(network)]
  if not survey.set_aside.is_empty() { lines.push(count_set_aside(survey)) }
  lines
}

fn count_set_aside(survey: Survey) -> Text {
  total = "Set aside: {share(survey.set_aside.size, survey.alignment.samples.size, "animal")}"
  misfits = survey.set_aside.count(animal => {
    not survey.variants.any(variant => survey.fits(animal, variant))
  })

  if misfits == 0 { "{total}." } else { "{total}, {misfits.with_commas()} fitting no variant." }
}

// Puts those with the most unknowns first. Ties keep their order.
pub fn poorest_first(alignment: Alignment, animals: [Size]) -> List<Size> {
  counts = alignment.samples.map(unknowns)
  animals.sorted_by(animal => -counts[animal])
}

pub fn describe_read(alignment: Alignment, sites: Sites, animal: Size) -> Text {
  sample = alignment.samples[animal]
  site = sites.list[sites.of_animal[animal]]
  count = unknowns(sample).with_commas()
  "{names.shown(sample.animal)} ({names.shown(site.name)}): {count} unknown"
}
