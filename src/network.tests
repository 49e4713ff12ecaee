import ./herds { Animal }
import ./model

test "the order of the input doesn't change the network" (first: Animal, others: List<Animal>) {
  animals = herds.herd(first, others)
  forward = Network.of(herds.survey_of(animals))
  backward = Network.of(herds.survey_of(animals.reversed()))
  expect forward.nodes == backward.nodes and forward.links == backward.links
}

test "the lengths and the links are the model's" (first: Animal, others: [Animal; 7]) {
  network = Network.of(herds.survey_of(herds.herd(first, others)))
  nodes = network.nodes
  expect network.length == model.shortest_length(nodes)
  expect network.length_as_sampled == model.shortest_length(nodes[..network.survey.variants.size])
  for a in 0..nodes.size {
    expect nodes[a].all(base => "ACGT".has(base))
    for b in a + 1..nodes.size {
      expect network.links.count(link => link.a == a and link.b == b)
        == Int(model.shortest_length(nodes, forced: (a, b)) == network.length)
    }
  }
}
