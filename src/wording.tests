import ./fixtures { survey_of }
import ./site_table { SiteTable }

test "the headline counts the positions left out, whatever the reason and whoever it's in" {
  unknown = each("N-?RYSWKMBDHV".char_list())
  (poor, whole) = each(("zoo", "wild"), ("wild", "zoo"))
  for (left_out, width, ending) in [
    (1, 2, "1 of 2 positions was left out"),
    (2, 999, "2 of 999 positions were left out"),
    (1, 1000, "1 of 1,000 positions was left out"),
    (1000, 16500, "1,000 of 16,500 positions were left out"),
  ] {
    letters = "{unknown}".repeat(left_out) + "A".repeat(width - left_out)
    input = ">1|{poor}\n{letters}\n>2|{whole}\n{"A".repeat(width)}"
    expect headline(survey_of(input)) == "Captivity holds every variant found, but {ending}"
  }
}

test "counts from 1,000 have commas in sentences, and none in the table" {
  // Each wild animal spells its number in binary, and the last 1,000 positions are left out.
  var input = ">z|zoo\n{"G".repeat(1100)}{"Y".repeat(1000)}\n"
  for animal in 0..1000 {
    number = animal.to_radix(2, 10).replace("0", "A").replace("1", "C")
    input.add(">{animal}|wild\n{number}{"A".repeat(2090)}\n")
  }

  survey = survey_of(input)
  expect headline(survey) == "1,000 of 1,001 variants are absent from captivity"
  expect coverage(survey)
    == "1,001 animals, compared at the 1,100 of 2,100 positions known in every sample."
      + " Animals also differ at 1,000 of those left out."
  expect SiteTable.of(survey).rows[0].cells.join(" ") == "wild 1000 1000 1000 1000"
}
