// The text of --reads: what each limit on unknowns would yield, and which animals have unknowns.
import unicode
import ./captivity { checked_sites }
import ./fasta { Alignment }
import ./merges { Merges }
import ./survey { Survey }
import ./variants { Limit, unknowns }
import ./wording

// This makes the survey that a run at the limit would, so that the two can't disagree.
fn row(alignment: Alignment, captive_names: [Text], limit: Limit, merges: Merges) -> List<Text> {
  surveyed = Survey.of(alignment, captive_names, limit, merges) catch survey.Error(_) {
    return ["{limit}", "-", "-", "-", "-"]
  }

  counts = [
    limit,
    surveyed.kept_count(),
    surveyed.known.size,
    surveyed.variants.size,
    surveyed.absent_count(),
  ]
  counts.map(count => "{count}")
}

pub fn text(alignment: Alignment, captive_names: [Text], merges: Merges) -> Text {
  sites = checked_sites(alignment, captive_names, merges)
  var limits = Set<Size>(), poor = List<Size>()
  for animal, sample in alignment.samples {
    count = unknowns(sample)
    limits.add(count)
    if count > 0 { poor.push(animal) }
  }

  var rows: List<List<Text>> = [["Limit", "Animals", "Positions", "Variants", "Not in captivity"]]
  for limit in limits.keys().sorted() { rows.push(row(alignment, captive_names, limit, merges)) }
  var out = unicode.format_table(rows, [:right; 5])

  if not poor.is_empty() { out.add("\nReads\n") }
  for animal in wording.poorest_first(alignment, poor) {
    out.add("  {wording.describe_read(alignment, sites, animal)}\n")
  }

  out
}
