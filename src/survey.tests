import ./fixtures { survey_of }
import ./herds { Animal }
import ./holdings
import ./patchy { Read }

test "a position that's unknown in one sample is ignored in all" {
  survey =
    survey_of(">a|zoo\nAC{each("N", "-", "?", "R")}T\n>b|zoo\nACGT\n>c|zoo\nACCT\n>d|zoo\nTCCT")
  expect survey.known == [0, 1, 3]
  expect survey.variants.map(variant => variant.animals) == [[0, 1, 2], [3]]
  expect survey.hidden_differences() == 1
}

expect survey_of(">a|zoo\nAN\n>b|zoo\nCG\n>c|zoo\nCG").hidden_differences() == 0
expect survey_of(">a|zoo\nAN\n>b|zoo\n-G") fails :no_known_positions

test "animals share a variant just when no known position differs" (
  first: Animal,
  others: List<Animal>,
) {
  animals = herds.herd(first, others)
  survey = herds.survey_of(animals)
  for a in 0..animals.size {
    homes = survey.variants.filter(variant => variant.animals.has(a))
    expect homes.size == 1
    for b in 0..animals.size {
      expect homes[0].animals.has(b) == (herds.differences(animals, animals[a], animals[b]) == 0)
    }
  }

  expect survey.variants.sum(variant => variant.animals.size) == animals.size
}

test "a variant is absent just when every captive animal differs from it" (
  first: Animal,
  others: List<Animal>,
) {
  animals = herds.herd(first, others)
  survey = herds.survey_of(animals)
  for variant in survey.variants {
    carrier = animals[variant.animals[0]]
    is_held = animals.any(animal => {
      animal.site == :captive and herds.differences(animals, animal, carrier) == 0
    })

    expect survey.is_absent_from_captivity(variant) == not is_held
  }
}

test "a position that's left out is reported just when two animals differ there" (
  first: Animal,
  others: List<Animal>,
) {
  animals = herds.herd(first, others)
  hidden = [0, 1, 2, 3, 4, 5].count(position => {
    readable = animals.filter(animal => animal.unread != position)
    readable.size < animals.size and Set.of(readable.map(animal => animal.bases[position])).size > 1
  })

  expect herds.survey_of(animals).hidden_differences() == hidden
}

expect survey_of(">a|zoo\nAN\n>b|zoo\nA-\n>c|zoo\nAC\n>d|zoo\nAC\n>e|zoo\nAG").hidden_differences()
  == 1

// Y is C or T, so it can't be an A.
expect survey_of(">a|zoo\nAA\n>b|zoo\nAY").hidden_differences() == 1

// A set of bases, in which the bits 1, 2, 4 and 8 stand for A, C, G and T.
type Bases = Int where 1 <= it <= 15

fn code_for(bases: Bases) -> Char { Char("ACMGRSVTWYHKDBN"[bases - 1]) }

test "a difference is reported just when no reading of the codes makes the animals match" {
  for a in 1..=15 {
    for b in 1..=15 {
      for c in 1..=15 {
        letters = [code_for(a), code_for(b), code_for(c)]
        is_left_out = letters.any(letter => letter is not 'A' | 'C' | 'G' | 'T')
        survey = survey_of(">a|zoo\nA{letters[0]}\n>b|zoo\nA{letters[1]}\n>c|zoo\nA{letters[2]}")
        expect survey.hidden_differences() == Int(is_left_out and (a & b & c) == 0)
      }
    }
  }
}

test "a gap or a ? could be any base" (bases: Bases) {
  expect survey_of(">a|zoo\nA{each("-", "?")}\n>b|zoo\nA{code_for(bases)}").hidden_differences()
    == 0
}

test "an animal over the limit is kept if it costs nothing" {
  survey = survey_of(">a|zoo\nNCGT\n>b|x\nACGN\n>c|x\nNCGN\n>d|x\nNNGT", limit: 1)
  expect survey.known == [1, 2] and survey.set_aside == [3]
}

expect survey_of(">a|zoo\nANN\n>b|x\nACG", limit: 1) fails :no_captive_kept
expect survey_of(">a|zoo\nAN\n>b|x\nAN", limit: 0) fails :no_captive_kept
expect survey_of(">a|zoo\nAN\n>b|x\nNA", limit: 1) fails :no_known_positions
expect survey_of(">a|captive\nAN\n>b|x\nAA", limit: 0) fails :no_such_site("zoo")

// Only the animal that's set aside differs at the position that's left out.
expect survey_of(">a|zoo\nAAN\n>b|x\nAAC\n>c|x\nNNG", limit: 1).hidden_differences() == 0

test "a limit keeps the model's animals and positions" (first: [Read; 5], others: List<Read>) {
  animals = patchy.specimens(first, others)
  (input, limit) = (patchy.fasta_of(animals), each(0..=4))
  expected = patchy.at_limit(animals, limit) else {
    expect survey_of(input, limit: limit) fails :no_captive_kept | :no_known_positions
    return
  }

  survey = survey_of(input, limit: limit)
  expect survey.known.map(position => Int(position)) == expected.compared
  expect survey.set_aside.map(animal => animals[animal]) == expected.set_aside
  expect survey.kept_count() == expected.kept.size
  for holding in holdings.of(survey) {
    name = survey.sites.list[holding.site].name
    expect holding.animals == expected.kept.count(animal => animal.site.name == name)
    expect holding.set_aside == expected.set_aside.count(animal => animal.site.name == name)
  }
}

test "an animal that's set aside fits the bases that its letter allows" {
  herd = ">a|zoo\nAA\n>c|zoo\nCA\n>g|zoo\nGA\n>t|zoo\nTA\n"
  for (letter, bases) in List.filled_by(15, i => (code_for(i + 1), i + 1))
      + [('-', 15), ('?', 15)] {
    survey = survey_of("{herd}>poor|x\n{letter}N", limit: 0)
    expect survey.variants.map(variant => survey.fits(4, variant))
      == [1, 2, 4, 8].map(bit => (bases & bit) != 0)
  }
}
