// Describes the results in plain text.
import printf
import unicode
import ./fasta { Alignment }
import ./network { Network }
import ./spanning { Link }
import ./survey { Survey }

const all_clear = "Every sampled variant is held in captivity"

pub fn headline(survey: Survey) -> Text {
  // People quote this line, so it gives the all-clear only if no difference can have been missed.
  claim (result == all_clear)
    == (is_fully_read(survey.alignment)
      and every variant in survey.variants { not survey.is_absent_from_captivity(variant) })

  absent = survey.variants.count(variant => survey.is_absent_from_captivity(variant))
  if absent > 0 {
    verb = if absent == 1 { "is" } else { "are" }
    return "{share(absent, survey.variants.size, "variant")} {verb} absent from captivity"
  }

  left_out = survey.alignment.width - survey.known.size
  if left_out == 0 { return all_clear }
  positions = share(left_out, survey.alignment.width, "position")
  verb = if left_out == 1 { "was" } else { "were" }
  "Captivity holds every variant found, but {positions} {verb} left out"
}

// As in "3 of 1,200 animals".
fn share(part: Int, whole: Int, noun: Str) -> Text {
  "{part.with_commas()} of {whole.with_noun(noun)}"
}

spec fn is_fully_read(alignment: Alignment) -> Bool {
  every position in 0..alignment.width {
    every sample in alignment.samples { "ACGT".has(sample.letters[position]) }
  }
}

pub fn coverage(survey: Survey) -> Text {
  animals = survey.alignment.samples.size.with_noun("animal", "animals")
  positions = share(survey.known.size, survey.alignment.width, "position")
  compared = "{animals}, compared at the {positions} known in every sample."
  hidden = survey.hidden_differences()
  if hidden == 0 { return compared }
  "{compared} Animals also differ at {hidden.with_commas()} of those left out."
}

// Returns a heading row, and then a row for each of `survey.holdings()`.
pub fn site_table(survey: Survey) -> List<List<Text>> {
  var rows: List<List<Text>> = [["Site", "Animals", "Variants", "Not in captivity", "Only here"]]
  for holding in survey.holdings() {
    site = survey.sites.list[holding.site]
    missing: List<Text> = if site.is_captive {
      ["captive", "-"]
    } else {
      ["{holding.absent}", "{holding.only_here}"]
    }

    name = printf.replace_control_chars(site.name)
    rows.push([name, "{holding.animals}", "{holding.variants}", missing[0], missing[1]])
  }

  rows
}

// Returns a summary of the variant, and then a line for each site that names its carriers there.
pub fn describe_variant(network: Network, index: Size) -> List<Text> {
  survey = network.survey
  variant = survey.variants[index]
  status = if survey.is_absent_from_captivity(variant) { ", absent from captivity" } else { "" }
  count = variant.animals.size.with_noun("animal", "animals")
  var lines: List<Text> = ["{network.name(index)}: {count}{status}"]
  for site, animals in variant.animals.group_by(animal => survey.sites.of_animal[animal]) {
    names = animals.map(animal => survey.alignment.samples[animal].animal).join(", ")
    lines.push(printf.replace_control_chars("  {survey.sites.list[site].name}: {names}"))
  }

  lines
}

// Lists each change as biologists write it, so A12G is an A that's a G at the link's other end, at
// position 12 of the input's alignment.
pub fn describe_link(network: Network, link: Link) -> Text {
  var changes = List<Text>()
  for index, position in network.survey.known {
    (from, to) = (network.nodes[link.a][index], network.nodes[link.b][index])
    if from != to { changes.push("{Char(from)}{position + 1}{Char(to)}") }
  }

  count = link.changes.with_noun("change", "changes")
  "{network.name(link.a)} to {network.name(link.b)}: {count} ({changes.join(" ")})"
}

pub fn length(network: Network) -> Text {
  total = "Joining every variant takes {network.length.with_noun("change", "changes")}"
  if network.inferred_count() == 0 { return "{total}." }
  inferred = network.inferred_count().with_noun("inferred intermediate", "inferred intermediates")
  "{total} with {inferred}, and {network.length_as_sampled.with_commas()} without."
}

pub fn text(network: Network) -> Text {
  survey = network.survey
  var out = "{headline(survey)}.\n{coverage(survey)}\n{length(network)}\n\n"
  out.add(unicode.format_table(site_table(survey), [:left, :right, :right, :right, :right]))

  out.add("\nVariants\n")
  for index in 0..survey.variants.size {
    for line in describe_variant(network, index) { out.add("  {line}\n") }
  }

  if not network.links.is_empty() { out.add("\nLinks\n") }
  for link in network.links { out.add("  {describe_link(network, link)}\n") }

  out
}
