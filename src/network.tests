import ./herds { Animal }

test "the order of the input doesn't change the network" (first: Animal, others: List<Animal>) {
  animals = herds.herd(first, others)
  forward = Network.of(herds.survey_of(animals))
  backward = Network.of(herds.survey_of(animals.reversed()))
  expect forward.nodes == backward.nodes and forward.links == backward.links
}
