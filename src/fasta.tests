fn sample(animal: Str, site: Str, letters: Str) -> Sample {
  Sample { animal, site, letters: copy letters.bytes }
}

test "a sequence may be wrapped, spaced and in lower case" {
  alignment = parse("\u{feff}>a1|North Ridge\r\nac gt\r\nN-\r\n\r\n> gb|7 | Zoo \nACGTR?")
  expect alignment.width == 6
  expect alignment.samples
    == [sample("a1", "North Ridge", "ACGTN-"), sample("gb|7", "Zoo", "ACGTR?")]
}

expect parse(each("", " \n\n")) fails :no_samples
expect parse("\nACGT\n>a|x\nACGT") fails :no_header(2)
expect parse(each(">a\nA", ">a|\nA", "> |x\nA", ">\nA")) fails :bad_header(1)
expect parse(each(">>a|x\nA", ">a>b|x\nA", ">a|x>b|y\nA")) fails :joined_headers(1)
expect parse(">a|x\nA\n>b|x\nA\n>A|y\nC") fails :repeated_animal(5, 1)
expect parse(">a|x\nAC\nG.") fails :bad_letter(3, '.')
expect parse(">a|x\nAŁ") fails :bad_letter(2, 'Ł')
expect parse(">a|x\n>b|x\nA") fails :no_sequence(1)
expect parse(">a|x\nA\n>b|x") fails :no_sequence(3)
expect parse(">a|x\nACG\n>b|x\nAC") fails :unaligned(3, 2, 3)

expect Error.unaligned(1001, 1000, 16500).message()
  == "line 1001: the sequences aren't aligned: this has length 1,000, and the first has 16,500"

test "a sequence may have just the bases, IUPAC's codes, gaps and blanks" {
  for code in 0..256 {
    letter = Char(u8(code))
    input = ">a|x\nA{letter}A"
    if letter is ' ' | '\t' | '\n' | '\r' {
      expect parse(input).width == 2
    } else if "ACGTRYSWKMBDHVNacgtryswkmbdhvn-?".char_list().has(letter) {
      expect parse(input).width == 3
    } else {
      expect parse(input) fails :bad_letter(2, _)
    }
  }
}

// Names that are often the same animal's, in another case or with the accent typed apart.
table Name    | spelling: Str | same_as: Str {
  plain       | "rg1"         | "rg1"
  upper       | "RG1"         | "rg1"
  longer      | "rg11"        | "rg11"
  with_bar    | "gb|rg1"      | "gb|rg1"
  accented    | "Zoé"         | "zoé"
  accent_last | "zoe\u{301}"  | "zoé"
  unaccented  | "Zoe"         | "zoe"
}

type Letter = Int where 0 <= it <= 16
type Wrap = Int where 1 <= it <= 5
data Entry { name: Name, is_wild: Bool, letters: [Letter; 5], wrap: Wrap, is_lower: Bool }

test "a file reads back as written, unless it repeats an animal" (first: Entry, more: List<Entry>) {
  line_end = each("\n", "\r\n\n")
  var text = "", written = List<Sample>(), header_lines = Map<Text, Int>()
  for entry in [first] + more {
    line = text.count("\n") + 1
    site = if entry.is_wild { "Red Gorge" } else { "Zoo" }
    letters = entry.letters.map(letter => "ACGTRYSWKMBDHVN-?"[letter])
    text.add(">{entry.name.spelling}|{site}\n")
    for piece in letters.chunks(entry.wrap) {
      row = piece.utf8_lossy()
      text.add("{if entry.is_lower { row.lower_ascii() } else { row }}{line_end}")
    }

    if header_lines.get(entry.name.same_as) is some(first_line) {
      _ = parse(text) catch e {
        expect e == :repeated_animal(line, first_line)
        return
      }

      panic("a repeated animal was accepted")
    }

    header_lines[entry.name.same_as] = line
    written.push(Sample { animal: entry.name.spelling, site, letters })
    expect parse(text).samples == written
  }
}

table LineEnd | spelling: Str {
  lf          | "\n"
  crlf        | "\r\n"
  cr          | "\r"
}

type Row = header | bases | blank | spaces | bad_header | bad_letter

fn Row.content(self, index: Int) -> Text {
  match self {
    :header => ">a{index}|Ridge >500m"
    :bases => "AC"
    :blank => ""
    :spaces => " \t"
    :bad_header => ">a{index}"
    :bad_letter => "AX"
  }
}

// Numbers the animals from `first`.
fn file_of(rows: [(Row, LineEnd)], first: Int = 0) -> Text {
  var text = ""
  for index, (row, end) in rows {
    // A CR and then an LF would be one line end, so an empty line that follows a CR ends with CRLF.
    is_clash = row == :blank and end == :lf and text.ends_with("\r")
    text.add("{row.content(first + index)}{if is_clash { "\r\n" } else { end.spelling }}")
  }

  text
}

fn records(ends: [(LineEnd, LineEnd)]) -> List<(Row, LineEnd)> {
  ends.flat_map(((after_header, after_bases)) => [(:header, after_header), (:bases, after_bases)])
}

type Outcome = accepted(List<Sample>) | refused(Error)

fn outcome(text: Str) -> Outcome {
  alignment = parse(text) catch e { return :refused(e) }
  :accepted(alignment.samples)
}

test "any mix of line ends gives the animals, or the refusal and its line, that LF does" (
  ends: List<(LineEnd, LineEnd)>,
  rest: List<(Row, LineEnd)>,
) {
  rows = records(ends) + rest
  for count in 0..=rows.size {
    with_lf = rows[..count].map(((row, _)) => (row, LineEnd.lf))
    expect outcome(file_of(rows[..count])) == outcome(file_of(with_lf))
  }
}

test "wherever a file is cut short, joining another to it keeps every animal or is refused" (
  first: [(LineEnd, LineEnd); 2],
  second: [(LineEnd, LineEnd); 2],
) {
  whole = file_of(records(first))
  for size in 0..=whole.size {
    start = whole.first_bytes(size)
    begun = start.count(">") - start.count("Ridge >")
    match outcome(start + file_of(records(second), first: 10)) {
      :accepted(samples) => expect samples.size == begun + 2
      :refused(_) => expect size < whole.size
    }
  }
}
