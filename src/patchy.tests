// Small herds with poor reads, for generated tests, and a slow model of what a limit does to them.
// The model is written from the ticket's words, and calls none of the program's code.

pub type Site = captive | zoo | north | south

// Mostly two bases, so that animals often match, and often fit each other.
const alphabet = "AAAAAAAAGGGGRYN-"
pub type Letter = Int where 0 <= it <= 15
pub data Read { site: Site, letters: [Letter; 4] }

pub data Animal { name: Text, site: Site, letters: Text }

// The first animal is at the zoo, which is the site to name as captive.
pub fn herd(first: [Read; 5], others: [Read]) -> List<Animal> {
  var animals = List<Animal>()
  for index, drawn in first[..] + others {
    letters = drawn.letters.map(letter => alphabet[letter]).utf8_lossy()
    site = if index == 0 { Site.zoo } else { drawn.site }
    animals.push(Animal { name: "a{index}", site, letters })
  }

  animals
}

pub fn fasta_of(animals: [Animal]) -> Text {
  animals.map(animal => ">{animal.name}|{animal.site.name}\n{animal.letters}\n").join("")
}

pub fn Animal.is_captive(self) -> Bool { @site is :captive | :zoo }

pub fn Animal.unknowns(self) -> Int { @letters.bytes.count(letter => not "ACGT".has(letter)) }

fn Animal.is_known_at(self, position: Int) -> Bool { "ACGT".has(@letters[position]) }

pub data Outcome { compared: List<Int>, kept: List<Animal>, set_aside: List<Animal> }

// Returns none if the limit is refused.
pub fn at_limit(animals: [Animal], limit: Int) -> Outcome? {
  good = animals.filter(animal => animal.unknowns() <= limit)
  compared = [0, 1, 2, 3].filter(at => good.all(animal => animal.is_known_at(at)))
  kept = animals.filter(animal => compared.all(at => animal.is_known_at(at)))
  if compared.is_empty() or not kept.any(animal => animal.is_captive()) { return none }
  Outcome { compared, kept, set_aside: animals.filter(animal => not kept.has(animal)) }
}

table allowed(letter: u8) -> Str {
  'A'  => "A"
  'G'  => "G"
  'R'  => "AG"
  'Y'  => "CT"
  else => "ACGT"
}

// Whether `animal` could have the variant of `carrier`, which is kept.
pub fn Outcome.fits(self, animal: Animal, carrier: Animal) -> Bool {
  @compared.all(at => allowed(animal.letters[at]).bytes.has(carrier.letters[at]))
}

// Returns the carriers of V1, then those of V2, and so on.
pub fn Outcome.variants(self) -> List<List<Animal>> {
  groups = @kept.group_by(animal => @compared.map(at => animal.letters[at]))
  groups.keys().sorted().sorted_by(key => -groups[key].size).map(key => groups[key])
}
