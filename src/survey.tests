import ./fasta
import ./herds { Animal }

fn survey_of(text: Str) -> Survey { Survey.of(fasta.parse(text)) }

test "a position that's unknown in one sample is ignored in all" {
  survey = survey_of(">a|x\nAC{each("N", "-", "?", "R")}T\n>b|x\nACGT\n>c|x\nACCT\n>d|x\nTCCT")
  expect survey.known == [0, 1, 3]
  expect survey.variants.map(variant => variant.animals) == [[0, 1, 2], [3]]
  expect survey.hidden_differences() == 1
}

expect survey_of(">a|x\nAN\n>b|x\nCG\n>c|x\nCG").hidden_differences() == 0
expect survey_of(">a|x\nAN\n>b|x\n-G") fails :no_known_positions

test "animals share a variant just when no known position differs" (
  first: Animal,
  others: List<Animal>,
) {
  animals = [first] + others
  survey = Survey.of(herds.alignment(animals)) catch :no_known_positions {
    for position in 0..6 { expect animals.any(animal => animal.unread == position) }
    return
  }

  for a in 0..animals.size {
    homes = survey.variants.filter(variant => variant.animals.has(a))
    expect homes.size == 1
    for b in 0..animals.size {
      expect homes[0].animals.has(b) == (herds.differences(animals, animals[a], animals[b]) == 0)
    }
  }

  expect survey.variants.sum(variant => variant.animals.size) == animals.size
}
