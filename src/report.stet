// Describes the results in plain text.
import printf
import ./survey { Survey }

pub fn variant_name(index: Int) -> Text { "V{index + 1}" }

pub fn coverage(survey: Survey) -> Text {
  animals = survey.alignment.samples.size.with_noun("animal", "animals")
  positions = survey.alignment.width.with_noun("position", "positions")
  compared = "{animals}, compared at the {survey.known.size} of {positions} known in every sample."
  hidden = survey.hidden_differences()
  if hidden == 0 { return compared }
  "{compared} Animals also differ at {hidden} of those left out."
}

// Returns a line for each site that has the variant, which names the animals there.
pub fn carriers(survey: Survey, variant: Size) -> List<Text> {
  samples = survey.alignment.samples
  by_site = survey.variants[variant].animals.group_by(animal => samples[animal].site)
  by_site.map((site, animals) => {
    names = animals.map(animal => samples[animal].animal).join(", ")
    printf.replace_control_chars("{site}: {names}")
  })
}

pub fn text(survey: Survey) -> Text {
  var out = "{coverage(survey)}\n\nVariants\n"
  for index, variant in survey.variants {
    out.add("  {variant_name(index)}: {variant.animals.size.with_noun("animal", "animals")}\n")
    for line in carriers(survey, index) { out.add("    {line}\n") }
  }

  out
}
