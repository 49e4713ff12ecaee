import vectors { vec2 }

fn discs_at(centers: [(F64, F64)]) -> List<Disc> {
  centers.map(((x, y)) => Disc { center: vec2(x, y), radius: 10.0 })
}

const chain = [
  Link { a: 0, b: 1, changes: 1 },
  Link { a: 1, b: 2, changes: 1 },
  Link { a: 2, b: 3, changes: 1 },
]

test "a chain that crosses itself is untangled" {
  var discs = discs_at([(0.0, 0.0), (70.0, 70.0), (70.0, 0.0), (0.0, 70.0)])
  untangle(edit discs, chain)
  expect not segment_of(chain[0], discs).crosses(segment_of(chain[2], discs))
}

test "nodes that start on one spot or on one line are cleared" {
  step = each(0.0, 60.0)
  var discs = discs_at([(0.0, 0.0), (3.0 * step, 0.0), (step, 0.0), (2.0 * step, 0.0)])
  spread(edit discs, chain)
  expect discs[2].gap_to(discs[3]) >= node_gap
  for node in [2, 3] {
    expect segment_of(chain[0], discs).intrusion(discs[node], link_gap) == 0.0
  }
}

test "a node that's exactly on a link leaves it sideways" {
  var discs = discs_at([(each(100.0, 100.1, 33.3), 0.0), (0.0, 0.0), (300.0, 0.0)])
  expect step_aside(edit discs, 0, Link { a: 1, b: 2, changes: 1 })
  expect (discs[0].center.y - discs[1].center.y).abs() > discs[0].radius + link_gap
}
