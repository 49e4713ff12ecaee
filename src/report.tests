import ./fixtures { network_of }
import ./herds { Animal }
import ./patchy { Read }

// Returns the lines under a heading of the report.
fn section(report: Str, heading: Str) -> List<Text> {
  below = report.cut_text("\n{heading}\n").1 else return []
  below.cut_text("\n\n").0.lines().map(line => copy line)
}

fn known_letters(animals: [Animal], animal: Animal) -> Text {
  var letters = ""
  for position, base in animal.bases {
    if animals.all(other => other.unread != position) { letters.add(base.name) }
  }

  letters
}

test "the report lists every variant, from the commonest" (first: Animal, others: List<Animal>) {
  // Each of the others comes up to four times, so that the counts vary.
  animals =
    herds.herd(first, others.flat_map(animal => List.filled(Int(animal.bases[5]) + 1, animal)))
  var members = Map<Text, List<Int>>()
  for index, animal in animals {
    members.get_or_insert(known_letters(animals, animal), []).push(index)
  }

  var expected = List<Text>()
  for rank, letters in members.keys().sorted().sorted_by(letters => -members[letters].size) {
    group = members[letters]
    is_held = group.any(index => animals[index].site == :captive)
    count = group.size.with_noun("animal", "animals")
    expected.push("  V{rank + 1}: {count}{if is_held { "" } else { ", absent from captivity" }}")
    for site, here in group.group_by(index => animals[index].site) {
      expected.push("    {site.name}: {here.map(index => "{index}").join(", ")}")
    }
  }

  expect section(text(Network.of(herds.survey_of(animals))), "Variants") == expected
}

test "the report lists every link, with the input's positions" (
  first: Animal,
  others: List<Animal>,
) {
  animals = herds.herd(first, others)
  network = Network.of(herds.survey_of(animals))
  known = [0, 1, 2, 3, 4, 5].filter(position => animals.all(animal => animal.unread != position))
  lines = section(text(network), "Links")
  expect lines.size == network.links.size
  for index, link in network.links {
    (from, to) = (network.nodes[link.a], network.nodes[link.b])
    differing = List.filled_by(known.size, at => at).filter(at => from[at] != to[at])
    changes = differing.map(at => "{Char(from[at])}{known[at] + 1}{Char(to[at])}").join(" ")
    count = differing.size.with_noun("change", "changes")
    expect lines[index] == "  {network.name(link.a)} to {network.name(link.b)}: {count} ({changes})"
  }
}

test "the report counts and lists the animals that are set aside" (
  first: [Read; 5],
  others: List<Read>,
) {
  (animals, limit) = (patchy.specimens(first, others), each(0..=4))
  outcome = patchy.at_limit(animals, limit) else return
  var expected = List<Text>(), misfits = 0
  for count in reverse 0..=4 {
    for animal in outcome.set_aside.filter(poor => poor.unknowns() == count) {
      var names = List<Text>()
      for rank, group in outcome.variants() {
        if outcome.fits(animal, group[0]) { names.push("V{rank + 1}") }
      }

      misfits += Int(names.is_empty())
      fitted = if names.is_empty() { "no variant" } else { names.join(", ") }
      expected.push("  {animal.name} ({animal.site.name}): {count} unknown, fits {fitted}")
    }
  }

  report = text(network_of(patchy.fasta_of(animals), limit: limit))
  expect section(report, "Set aside") == expected
  if expected.is_empty() {
    expect not report.contains("aside")
  } else {
    ending = if misfits > 0 { ", {misfits} fitting no variant." } else { "." }
    expect report.lines()[3] == "Set aside: {expected.size} of {animals.size} animals{ending}"
  }
}

test "counts of what's set aside have commas, except in the table" {
  poor = List.filled_by(1000, animal => ">{animal}|wild\n{"Y".repeat(1200)}\n")
  report = text(network_of(">z|zoo\n{"A".repeat(1200)}\n{poor.join("")}", limit: 0))
  lines = report.lines()
  expect lines[0]
    == "Captivity holds every variant found, but 1,000 of 1,001 animals were set aside."
  expect lines[3] == "Set aside: 1,000 of 1,001 animals, 1,000 fitting no variant."
  expect lines[6].words().list() == ["wild", "0", "0", "0", "0", "1000"]
  expect lines.last() == "  999 (wild): 1,200 unknown, fits no variant"
}

test "a site is spelled as in its first sample, even if that's set aside" {
  report = text(network_of(">a|NORTH\nN\n>b|north\nA\n>c|zoo\nA", limit: 0))
  expect report.contains("    NORTH: b\n") and not report.contains("north")
}
