// Small herds, for generated tests. They have few sites and positions, so animals often match.
import ./fasta

pub type Base = a | c | g | t
pub type Site = captive | north | south
pub type Position = Int where 0 <= it <= 11

// An animal has an N at `unread` if that's one of its positions, which it is for about half.
pub data Animal { site: Site, bases: [Base; 6], unread: Position? }

pub fn Animal.letters(self) -> Text {
  var letters = ""
  for position, base in @bases {
    letters.add(if @unread == position { "N" } else { base.name.upper_ascii() })
  }

  letters
}

// Each animal is named by its index.
pub fn alignment(animals: [Animal]) -> fasta.Alignment {
  var text = ""
  for index, animal in animals {
    text.add(">{index}|{animal.site.name}\n{animal.letters()}\n")
  }

  fasta.parse(text)
}

// The model's distance, straight from the spec: the positions at which two animals differ, among
// those that are known in every animal.
pub fn differences(animals: [Animal], a: Animal, b: Animal) -> Int {
  var count = 0
  for position in 0..6 {
    is_known = animals.all(animal => animal.unread != position)
    if is_known and a.bases[position] != b.bases[position] { count += 1 }
  }

  count
}
