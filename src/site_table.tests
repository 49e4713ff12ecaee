import ./fixtures { survey_of }
import ./herds { Animal }
import ./wording

fn rows(survey: Survey) -> List<Text> { SiteTable.of(survey).rows.map(row => row.cells.join(" ")) }

test "sites rank by missing variants, then by those only there, and then by name" {
  // Many and Twin share three missing variants, and the other wild sites have one each.
  holders = [
    ("AA", "Zoo Annex Many"),
    ("AC", "Twin Many"),
    ("AG", "Twin Many Common"),
    ("AT", "Twin Many"),
    ("CA", "Rare"),
    ("CC", "Annex Rare"),
  ]

  var text = ""
  for (letters, sites) in holders {
    for site in sites.words() { text.add(">{letters} {site}|{site}\n{letters}\n") }
  }

  expect rows(survey_of(text, captive: ["zoo", "annex"])) == [
    "Many 4 4 3 0",
    "Twin 3 3 3 0",
    "Rare 2 2 1 1",
    "Common 1 1 1 0",
    "Annex 2 2 captive -",
    "Zoo 1 1 captive -",
  ]
}

// Returns the sites of the animals that match this one.
fn sites_holding(animals: [Animal], animal: Animal) -> Set<herds.Site> {
  matching = animals.filter(other => herds.differences(animals, animal, other) == 0)
  Set.of(matching.map(other => other.site))
}

// Returns one carrier of each variant that `among` has.
fn carriers(animals: [Animal], among: [Animal]) -> List<Animal> {
  var found = List<Animal>()
  for animal in among {
    if found.all(other => herds.differences(animals, animal, other) > 0) { found.push(animal) }
  }

  found
}

data ModelRow { site: Text, animals: Int, variants: Int, absent: Int, only_here: Int }

fn model_row(animals: [Animal], site: herds.Site) -> ModelRow {
  here = animals.filter(animal => animal.site == site)
  holders = carriers(animals, here).map(carrier => sites_holding(animals, carrier))
  absent = holders.filter(sites => not sites.has(:captive))
  ModelRow {
    site: site.name,
    animals: here.size,
    variants: holders.size,
    absent: absent.size,
    only_here: absent.count(sites => sites.size == 1),
  }
}

test "the table of sites and the headline are a plain count's" (
  first: Animal,
  others: List<Animal>,
) {
  // Animals differ at only two positions, so that sites often share a variant.
  animals = herds.herd(first, others).map(animal => {
    Animal { ..animal, bases: [animal.bases[0], animal.bases[1], :a, :a, :a, :a] }
  })

  wild = [herds.Site.east, :north, :south].map(site => model_row(animals, site))
  ranked = wild.filter(row => row.animals > 0).sorted_by(row => (-row.absent, -row.only_here))
  captive = model_row(animals, :captive)
  survey = herds.survey_of(animals)
  expect rows(survey)
    == ranked.map(row => "{row.site} {row.animals} {row.variants} {row.absent} {row.only_here}")
      + ["captive {captive.animals} {captive.variants} captive -"]

  total = carriers(animals, animals).size
  left_out = [0, 1, 2, 3, 4, 5].count(position => animals.any(animal => animal.unread == position))
  if total > captive.variants {
    expect wording.headline(survey).starts_with("{total - captive.variants} of {total} variants")
  } else if left_out > 0 {
    expect wording.headline(survey)
      .starts_with("Captivity holds every variant found, but {left_out} of 6 ")
  } else {
    expect wording.headline(survey) == "Every sampled variant is held in captivity"
  }
}
