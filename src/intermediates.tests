import ./model { Word }

fn sequences(words: Str) -> List<Sequence> { words.words().map(word => copy word.bytes) }

fn inferred(words: Str) -> List<Text> {
  sampled = sequences(words)
  infer(sampled).points[sampled.size..].map(point => point.utf8_lossy())
}

expect inferred("ACGT") == []
expect inferred("CAA ACA AAC") == ["AAA"]
expect inferred("CCAAAA CACAAA AAACCA AAACAC").sorted() == ["AAACAA", "CAAAAA"]

test "nothing is inferred where it would only tie" {
  expect inferred(each("AAAA CCCC", "AA AC CA CC", "A C G", "AAA CAA ACA AAC")) == []
}

test "an intermediate is found beside an alternative link that the first tree leaves out" {
  expect inferred("GAGC CGGG GCAG CCGG CGAG") == ["GCGG"]
}

test "an intermediate that later ones make useless is removed" {
  sampled = sequences("CAAG ACAG AACG")
  var distances = Distances.of(sampled + sequences("AAAT AAAG"))
  remove_needless(edit distances, sampled)
  expect distances.points[3..] == sequences("AAAG")
}

test "of two intermediates that could each replace the other, one stays" {
  // AAAA and AAAC each join the three samples in 5 changes.
  sampled = sequences("CAAA ACAC AACG")
  var distances = Distances.of(sampled + sequences("AAAA AAAC"))
  remove_needless(edit distances, sampled)
  expect distances.points[3..] == sequences("AAAA")
}

test "each intermediate shortens the network, and so do all together" (words: [Word; 8]) {
  sampled = model.sequences(words)
  points = infer(sampled).points
  length = model.shortest_length(points)
  if points.size > sampled.size { expect length < model.shortest_length(sampled) }
  for point in sampled.size..points.size {
    expect model.shortest_length(points[..point] + points[point + 1..]) > length
  }
}

test "three variants are joined in the fewest changes possible" (words: [Word; 3]) {
  // A position needs a change for each base that it has beyond the first.
  var fewest = 0
  for position in 0..5 { fewest += Set.of(words.map(word => word[position])).size - 1 }
  expect model.shortest_length(infer(model.sequences(words)).points) == fewest
}

test "the quick length with a new point is the model's" (words: [Word; 8], extra: Word) {
  points = model.sequences(words)
  point = model.sequences([extra])[0]
  distances = Distances.of(points)
  expect length_with(distances.shortest_tree(), distances.from(point))
    == model.shortest_length(points + [point])
}

// Repeating the letters makes the links long, as between distant populations.
test "no consensus of a link's ends and a third point is left that would help" (words: [Word; 11]) {
  times = each(1, 4)
  sampled = model.sequences(words).map(word => word.flat_map(base => List.filled(times, base)))
  distances = infer(sampled)
  points = distances.points
  length = model.shortest_length(points)
  for link in distances.links() {
    for third in 0..points.size {
      corners = [Int(link.a), link.b, third]
      var fewest = 0
      for position in 0..points[0].size {
        fewest += Set.of(corners.map(corner => points[corner][position])).size - 1
      }

      expect fewest + model.shortest_length(points, joined: corners) >= length
    }
  }
}
