fn sample(animal: Str, site: Str, letters: Str) -> Sample {
  Sample { animal, site, letters: copy letters.bytes }
}

test "a sequence may be wrapped, spaced and in lower case" {
  alignment = parse("\u{feff}>a1|North Ridge\r\nac gt\r\nN-\r\n\r\n> gb|7 | Zoo \nACGTR?")
  expect alignment.width == 6
  expect alignment.samples
    == [sample("a1", "North Ridge", "ACGTN-"), sample("gb|7", "Zoo", "ACGTR?")]
}

expect parse(each("", " \n\n")) fails :no_samples
expect parse("\nACGT\n>a|x\nACGT") fails :no_header(2)
expect parse(each(">a\nA", ">a|\nA", "> |x\nA", ">\nA")) fails :bad_header(1)
expect parse(">a|x\nA\n>b|x\nA\n>A|y\nC") fails :repeated_animal(5, 1)
expect parse(">a|x\nAC\nG.") fails :bad_letter(3, '.')
expect parse(">a|x\nAŁ") fails :bad_letter(2, 'Ł')
expect parse(">a|x\n>b|x\nA") fails :no_sequence(1)
expect parse(">a|x\nA\n>b|x") fails :no_sequence(3)
expect parse(">a|x\nACG\n>b|x\nAC") fails :unaligned(3, 2, 3)
