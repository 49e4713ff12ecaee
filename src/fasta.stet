// Reads aligned DNA sequences from FASTA text, in which each header is `>ANIMAL|SITE`.
import unicode
import ./names

// `letters` are in upper case, and may include those that stand for an unknown base.
pub data Sample { animal: Text, site: Text, letters: List<u8> }

pub type Alignment { pub readonly samples: List<Sample>, pub readonly width: Size }
  claim every sample in @samples { sample.letters.size == @width }
  claim @samples.size > 0 and @width > 0
  claim has_distinct_animals(@samples)

  // No other animal's header is hidden in an animal's name.
  claim every sample in @samples { not sample.animal.has('>') }

// No animal is listed twice, even in another case or at another site.
spec fn has_distinct_animals(samples: [Sample]) -> Bool {
  every a in 0..samples.size {
    every b in 0..a { names.key(samples[a].animal) != names.key(samples[b].animal) }
  }
}

pub type Error =
  | no_samples
  | no_header(line: Int)
  | bad_header(line: Int)
  | joined_headers(line: Int)
  | repeated_animal(line: Int, first_line: Int)
  | bad_letter(line: Int, letter: Char)
  | no_sequence(line: Int)
  | unaligned(line: Int, size: Int, width: Int)

pub fn Error.message(self) -> Text {
  match self {
    :no_samples => "there are no sequences"
    :no_header(line) => "line {line}: expected a header such as >ANIMAL|SITE before any sequence"
    :bad_header(line) => "line {line}: a header needs an animal and a site, as in >ANIMAL|SITE"
    :joined_headers(line) =>
      "line {line}: an animal's name can't have a '>': two headers may have run together"
    :repeated_animal(line, first_line) => "line {line}: this animal is also on line {first_line}"
    :bad_letter(line, letter) => "line {line}: '{letter}' isn't a DNA letter"
    :no_sequence(line) => "line {line}: this animal has no sequence"
    :unaligned(line, size, width) => {
      lengths = "this has length {size.with_commas()}, and the first has {width.with_commas()}"
      "line {line}: the sequences aren't aligned: {lengths}"
    }
  }
}

// The four bases, IUPAC's codes for an uncertain one, and the marks for a gap or missing data.
const dna_letters = ascii_set("ACGTRYSWKMBDHVN-?")

// A sample, and the line that its header is on.
data Record { line: Int, sample: Sample }

pub fn parse(text: Str) -> Alignment {
  // No animal is dropped or made up.
  claim if succeeds { result.samples.size == lines_of(text).count(is_header) }

  records = read_records(text)
  first = records.first() else fail Error.no_samples
  width = first.sample.letters.size

  var samples = List<Sample>(), first_lines = Map<Text, Int>()
  for record in take records {
    invariant every sample in samples { first_lines.has(names.key(sample.animal)) }

    Record { line, sample } = take record
    if sample.animal.has('>') { fail Error.joined_headers(line) }
    key = names.key(sample.animal)
    if first_lines.get(key) is some(first_line) { fail Error.repeated_animal(line, first_line) }
    first_lines[key] = line
    if sample.letters.is_empty() { fail Error.no_sequence(line) }
    if sample.letters.size != width { fail Error.unaligned(line, sample.letters.size, width) }
    samples.push(sample)
  }

  Alignment { samples, width }
}

// LF, CRLF and CR alone each end one line.
fn lines_of(text: Str) -> List<Str> {
  text.trim_prefix("\u{feff}").lines().flat_map(line => line.split('\r').list())
}

fn is_header(line: Str) -> Bool { line.trim().starts_with(">") }

// What a text's first line is, not counting those that are blank or `;` comments.
pub type Opening = header | other | only_comments

// This recognizes other programs' FASTA too, which `parse` may refuse.
pub fn opening_of(text: Str) -> Opening {
  unmarked = text.replace("\u{feff}", "")
  lines = lines_of(unmarked)
  first = lines.first_where(line => not line.is_blank() and not line.trim().starts_with(";"))
    else return :only_comments
  if is_header(first) { :header } else { :other }
}

fn read_records(text: Str) -> List<Record> {
  claim if succeeds { result.size == lines_of(text).count(is_header) }

  var records = List<Record>()
  for index, content in lines_of(text) {
    invariant records.size == lines_of(text)[..index].count(is_header)

    line = index + 1
    if content.is_blank() { continue }
    if content.trim().strip_prefix(">") is some(header) {
      sample = read_header(header) else fail Error.bad_header(line)
      records.push(Record { line, sample })
    } else {
      if records.is_empty() { fail Error.no_header(line) }
      records[records.size - 1].sample.letters.append(read_letters(content, line))
    }
  }

  records
}

// The site follows the last bar, since names from sequence databases have bars of their own.
fn read_header(header: Str) -> Sample? {
  (before, after) = header.cut_last('|')
  animal = unicode.trim(before)
  site = unicode.trim(try after)
  if names.key(animal).is_empty() or names.key(site).is_empty() { return none }
  Sample { animal, site, letters: [] }
}

fn read_letters(content: Str, line: Int) -> List<u8> {
  var letters = List<u8>()
  for letter in content.upper_ascii().chars {
    if letter is ' ' | '\t' { continue }
    byte = u8.of(Int(letter)) else fail Error.bad_letter(line, letter)
    if not dna_letters.has(byte) { fail Error.bad_letter(line, letter) }
    letters.push(byte)
  }

  letters
}
