import ./model { Word }

fn links_of(words: Str) -> List<(Size, Size, Size)> {
  links = Distances.of(words.words().map(word => copy word.bytes)).links()
  links.map(link => (link.a, link.b, link.changes))
}

expect links_of("ACGT") == []
expect links_of("AAA CCC CAA") == [(0, 2, 1), (1, 2, 2)]

test "all four sides of a square are kept, and neither diagonal" {
  expect links_of("AA AC CA CC") == [(0, 1, 1), (0, 2, 1), (1, 3, 1), (2, 3, 1)]
}

test "the tree is as short as the model's" (words: List<Word>) {
  points = model.sequences(words)
  expect Distances.of(points).length() == model.shortest_length(points)
}

test "the length without a point is the model's" (words: [Word; 6]) {
  points = model.sequences(words)
  for point in 0..points.size {
    expect Distances.of(points).length(without: point)
      == model.shortest_length(points[..point] + points[point + 1..])
  }
}

test "a pair is linked just when some shortest tree links it" (words: [Word; 9]) {
  points = model.sequences(words)
  var expected = List<Link>()
  for a in 0..points.size {
    for b in a + 1..points.size {
      if model.shortest_length(points, forced: (a, b)) == model.shortest_length(points) {
        expected.push(Link { a, b, changes: model.distance(points[a], points[b]) })
      }
    }
  }

  expect Distances.of(points).links() == expected
}
