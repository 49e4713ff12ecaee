// Small herds, for generated tests. They have few sites and positions, so animals often match.
// Each animal has at most one unknown, so the tests of limits use patchy.tests instead.
import ./fixtures
import ./survey { Survey }

pub type Base = a | c | g | t
pub type Site = captive | north | south | east
pub type Position = Int where 0 <= it <= 11

// An animal has an N at `unread` if that's one of its positions, which it is for about half.
pub data Animal { site: Site, bases: [Base; 6], unread: Position? }

pub fn Animal.letters(self) -> Text {
  var letters = ""
  for position, base in @bases {
    letters.add(if @unread == position { "N" } else { base.name.upper_ascii() })
  }

  letters
}

// Makes the first animal captive and reads its first position in all, so that the herd is accepted.
pub fn herd(first: Animal, others: [Animal]) -> List<Animal> {
  var animals = [Animal { ..first, site: :captive }] + others
  for edit animal in animals {
    if animal.unread == 0 { animal.unread = none }
  }

  animals
}

// Each animal is named by its index.
pub fn survey_of(animals: [Animal]) -> Survey {
  var text = ""
  for index, animal in animals {
    text.add(">{index}|{animal.site.name}\n{animal.letters()}\n")
  }

  fixtures.survey_of(text, captive: ["captive"])
}

// The model's distance, straight from the spec: the positions at which two animals differ, among
// those that are known in every animal.
pub fn differences(animals: [Animal], a: Animal, b: Animal) -> Int {
  var count = 0
  for position in 0..6 {
    is_known = animals.all(animal => animal.unread != position)
    if is_known and a.bases[position] != b.bases[position] { count += 1 }
  }

  count
}
