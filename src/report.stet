// The text of --report.
import unicode
import ./network { Network }
import ./site_table { SiteTable }
import ./wording { describe_link, describe_read, describe_variant, headline, notes, poorest_first }

fn describe_set_aside(network: Network, animal: Size) -> Text {
  survey = network.survey
  var labels = List<Text>()
  for index, variant in survey.variants {
    if survey.fits(animal, variant) { labels.push(network.name(index)) }
  }

  fitted = if labels.is_empty() { "no variant" } else { labels.join(", ") }
  "{describe_read(survey.alignment, survey.sites, animal)}, fits {fitted}"
}

pub fn text(network: Network) -> Text {
  survey = network.survey
  var out = "{headline(survey)}.\n{notes(network).join("\n")}\n\n"
  grid = SiteTable.of(survey).grid()
  out.add(unicode.format_table(grid, [:left, :right, :right, :right, :right, :right]))

  out.add("\nVariants\n")
  for index in 0..survey.variants.size {
    for line in describe_variant(network, index) { out.add("  {line}\n") }
  }

  if not network.links.is_empty() { out.add("\nLinks\n") }
  for link in network.links { out.add("  {describe_link(network, link)}\n") }

  if not survey.set_aside.is_empty() { out.add("\nSet aside\n") }
  for animal in poorest_first(survey.alignment, survey.set_aside) {
    out.add("  {describe_set_aside(network, animal)}\n")
  }

  out
}
