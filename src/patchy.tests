// Generated animals with many unknowns, for the tests of limits and merges, and a slow model of
// what a limit does to them. The model follows rule 1 of NOTES.md, and calls none of the program's
// code. For tests with no limit, herds.tests has animals with longer sequences and few unknowns.

// The site in a header. Both of the first two are captive.
pub type Origin = captive | zoo | north | south

// Mostly two bases, so that animals often match, and often fit each other.
const alphabet = "AAAAAAAAGGGGRYN-"
pub type Letter = Int where 0 <= it <= 15

// What a test draws for one animal.
pub data Read { site: Origin, letters: [Letter; 4] }

// An animal as the input gives it.
pub data Specimen { name: Text, site: Origin, letters: Text }

// The first animal is at the zoo, which is the site to name as captive.
pub fn specimens(first: [Read; 5], others: [Read]) -> List<Specimen> {
  var animals = List<Specimen>()
  for index, drawn in first[..] + others {
    letters = drawn.letters.map(letter => alphabet[letter]).utf8_lossy()
    site = if index == 0 { Origin.zoo } else { drawn.site }
    animals.push(Specimen { name: "a{index}", site, letters })
  }

  animals
}

pub fn fasta_of(animals: [Specimen]) -> Text {
  animals.map(animal => ">{animal.name}|{animal.site.name}\n{animal.letters}\n").join("")
}

pub fn Specimen.is_captive(self) -> Bool { @site is :captive | :zoo }

pub fn Specimen.unknowns(self) -> Int { @letters.bytes.count(letter => not "ACGT".has(letter)) }

fn Specimen.is_known_at(self, position: Int) -> Bool { "ACGT".has(@letters[position]) }

pub data Outcome { compared: List<Int>, kept: List<Specimen>, set_aside: List<Specimen> }

// Returns none if the limit is refused.
pub fn at_limit(animals: [Specimen], limit: Int) -> Outcome? {
  good = animals.filter(animal => animal.unknowns() <= limit)
  compared = [0, 1, 2, 3].filter(at => good.all(animal => animal.is_known_at(at)))
  kept = animals.filter(animal => compared.all(at => animal.is_known_at(at)))
  if compared.is_empty() or not kept.any(animal => animal.is_captive()) { return none }
  Outcome { compared, kept, set_aside: animals.filter(animal => not kept.has(animal)) }
}

table allowed(letter: u8) -> Str {
  'A'  => "A"
  'G'  => "G"
  'R'  => "AG"
  'Y'  => "CT"
  else => "ACGT"
}

// Whether `animal` could have the variant of `carrier`, which is kept.
pub fn Outcome.fits(self, animal: Specimen, carrier: Specimen) -> Bool {
  @compared.all(at => allowed(animal.letters[at]).bytes.has(carrier.letters[at]))
}

// Returns the carriers of V1, then those of V2, and so on.
pub fn Outcome.variants(self) -> List<List<Specimen>> {
  groups = @kept.group_by(animal => @compared.map(at => animal.letters[at]))
  groups.keys().sorted().sorted_by(key => -groups[key].size).map(key => groups[key])
}
