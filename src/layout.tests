import ./geometry { Segment }
import ./model { Word }
import ./spacing { node_gap, tick_spacing }
import ./spanning { Distances }

fn expect_room(discs: [Disc], links: [Link]) {
  for a in 0..discs.size {
    for b in 0..a { expect discs[a].gap_to(discs[b]) >= node_gap }
  }

  for link in links {
    expect discs[link.a].gap_to(discs[link.b]) > tick_spacing * F64(link.changes)

    line = Segment { from: discs[link.a].center, to: discs[link.b].center }
    for node, disc in discs {
      if node == link.a or node == link.b { continue }
      expect (line.nearest_to(disc.center) - disc.center).length() > disc.radius + 5.0
    }
  }
}

test "nodes never touch, and each link is clear and has room for its ticks" (
  words: List<Word>,
  sizes: [u8; 4],
) {
  points = model.sequences(words)
  links = Distances.of(points).links()
  radii = List.filled_by(points.size, node => 5.0 + F64(sizes[node % 4]))
  discs = arrange(radii, links)
  expect discs.map(disc => disc.radius) == radii
  expect_room(discs, links)
}

test "a crowded star is spread out" {
  links = List.filled_by(80, leaf => Link { a: 0, b: leaf + 1, changes: 1 })
  expect_room(arrange(List.filled(81, 12.0), links), links)
}

test "a chain runs straight across the page, with longer links for more changes" {
  links = [Link { a: 0, b: 1, changes: 1 }, Link { a: 1, b: 2, changes: 40 }]
  discs = arrange([10.0, 10.0, 10.0], links)
  for link in links {
    expect (discs[link.a].gap_to(discs[link.b]) - best_length(link)).abs() < 2.0
    expect (discs[link.a].center.y - discs[link.b].center.y).abs() < 10.0
  }
}
