import ./fixtures { network_of, survey_of }
import ./herds { Animal }
import ./model
import ./patchy { Read }

test "the order of the input doesn't change the network" (first: Animal, others: List<Animal>) {
  animals = herds.herd(first, others)
  forward = Network.of(herds.survey_of(animals))
  backward = Network.of(herds.survey_of(animals.reversed()))
  expect forward.nodes == backward.nodes and forward.links == backward.links
}

test "the lengths and the links are the model's" (first: Animal, others: [Animal; 7]) {
  network = Network.of(herds.survey_of(herds.herd(first, others)))
  nodes = network.nodes
  expect network.length == model.shortest_length(nodes)
  expect network.length_as_sampled == model.shortest_length(nodes[..network.survey.variants.size])
  for a in 0..nodes.size {
    expect nodes[a].all(base => "ACGT".has(base))
    for b in a + 1..nodes.size {
      expect network.links.count(link => link.a == a and link.b == b)
        == Int(model.shortest_length(nodes, forced: (a, b)) == network.length)
    }
  }
}

test "the network is the one that the kept animals alone give" (
  first: [Read; 5],
  others: List<Read>,
) {
  (animals, limit) = (patchy.specimens(first, others), each(0..=4))
  kept = patchy.at_limit(animals, limit)?.kept else return
  limited = network_of(patchy.fasta_of(animals), limit: limit)

  captive_names = kept.filter(animal => animal.is_captive()).map(animal => copy animal.site.name)
  alone = Network.of(survey_of(patchy.fasta_of(kept), captive: captive_names))
  expect limited.nodes == alone.nodes and limited.links == alone.links
  expect limited.survey.known == alone.survey.known
  expect limited.survey.hidden_differences() == alone.survey.hidden_differences()
  expect limited.survey.variants.map(variant => variant.animals.map(animal => animals[animal]))
    == alone.survey.variants.map(variant => variant.animals.map(animal => kept[animal]))
}
