// Distances between sequences, and the shortest ways to join them all.
part proofs/spanning, proofs/links

import ./joining {
  Nodes, are_all_shortest_links, has_link, has_no_repeats, is_in_a_shortest_tree, is_length,
  is_measured, is_shortest, nodes_below, spans, takes_at_least, total,
}
import ./trees { bottleneck, is_grown, is_grown_over, reached }
import ./variants { Sequence }

// The model of a distance, for claims.
pub spec fn differing_positions(a: [u8], b: [u8]) -> Int {
  range_list(0, a.size).count(position => a.get(position) != b.get(position))
}

pub simd fn count_changes(a: [u8], b: [u8]) -> Size {
  require a.size == b.size
  claim result == differing_positions(a, b)

  var count = 0
  for position in 0..a.size { count += Int(a[position] != b[position]) }
  count
}

// The number of changes between each pair of `points`.
pub type Distances {
  pub readonly points: List<Sequence> = [],
  pub readonly between: List<List<Size>> = [],
}
  claim @between.size == @points.size and every row in @between { row.size == @points.size }
  claim every point in @points { point.size == @points[0].size }
  claim every a in 0..@points.size {
    every b in 0..@points.size {
      @between[a][b] == differing_positions(@points[a], @points[b])
    }
  }
  claim every a in 0..@points.size {
    every b in 0..@points.size { @between[a][b] == @between[b][a] }
  }

pub fn Distances.of(points: [Sequence]) -> Distances {
  claim result.points == points

  var distances = Distances {}
  for point in points { distances.add(point) }
  distances
}

// Returns the distance from `sequence` to each point.
pub fn Distances.from(self, sequence: Sequence) -> List<Size> {
  claim result.size == @points.size
  claim every index, point in @points { result[index] == differing_positions(sequence, point) }

  @points.map(point => count_changes(sequence, point))
}

pub fn Distances.add(edit self, take point: Sequence) {
  claim @points == old @points + [old point]

  row = @from(point)
  for other, distance in row { @between[other].push(distance) }
  @between.push(row + [0])
  @points.push(point)
}

pub fn Distances.remove(edit self, point: Size) {
  require point < @points.size
  claim @points == (old @points)[..point] + (old @points)[point + 1..]

  @points.remove(point)
  @between.remove(point)
  for edit row in @between { row.remove(point) }
}

// `a` and `b` are indexes of points.
pub data Link { a: Size, b: Size, changes: Size }

// Returns a shortest tree that joins the points, by Prim's algorithm. Each link joins a new point,
// `b`, to the first point or to the `b` of an earlier link.
pub fn Distances.shortest_tree(self, without: Size? = none) -> List<Link> {
  claim is_shortest(result, @points, without)
  claim @is_greedy_tree(result, without)
  claim if without is none and @points.size > 0 { is_grown_over(result, @points.size) }

  first = first_point(without)

  // For each point that isn't joined yet, this has its shortest link to one that is.
  var pending = List<Link>(), tree = List<Link>()
  for b in first + 1..@points.size {
    invariant every link in pending {
      link.a == first
        and first < link.b < b
        and without != link.b
        and link.b < @points.size
        and link.changes == @between[first][link.b]
    }

    invariant has_distinct_ends(pending)
    invariant every node: Size {
      if first < node < b and without != node { is_waiting(pending, node) }
    }

    if without != b {
      pending.push(Link { a: first, b, changes: @between[first][b] })
    }
  }

  while pending.find_min_by(link => link.changes) is some(nearest) {
    // Each link so far was the shortest that could be added, which is why the tree is shortest.
    invariant @is_greedy(tree, without)
    invariant @is_frontier(pending, reached(tree, first), without)

    joined = pending.swap_remove(nearest)
    spec others = pending
    row = @between[joined.b]
    for done, edit link in pending {
      invariant every i in 0..done { @is_updated(others[i], pending[i], joined.b) }

      if row[link.b] < link.changes { link = Link { a: joined.b, b: link.b, changes: row[link.b] } }
    }

    tree.push(joined)
  }

  proof greedy_is_grown(self, tree, without)
  proof greedy_is_shortest(self, tree, without)
  tree
}

fn first_point(without: Size?) -> Size {
  if without == 0 { 1 } else { 0 }
}

// Returns the fewest changes that join all the points, apart from `without`.
pub fn Distances.length(self, without: Size? = none) -> Int {
  claim is_length(result, @points, without)

  @shortest_tree(without).sum(link => link.changes)
}

// Returns the longest link on the tree's path between each pair of points. Every shortest tree
// gives the same answer.
pub fn bottlenecks(tree: [Link]) -> List<List<Size>> {
  proved require is_grown(tree, 0)
  claim has_bottlenecks(result, tree)

  var longest = List.filled(tree.size + 1, List.filled(tree.size + 1, Size(0)))
  var joined: List<Size> = [0]
  for done, link in tree {
    invariant is_square(longest, tree.size + 1)
    invariant every node: Size { joined.has(node) == reached(tree[..done], 0).has(node) }
    invariant has_bottlenecks(longest, tree[..done])

    proof trees.prefix_is_grown(tree, 0, done + 1)
    spec before = longest
    for filled, other in joined {
      invariant is_square(longest, tree.size + 1)
      invariant every a in 0..longest.size {
        every b in 0..longest.size {
          if (a == link.b) == (b == link.b) { longest[a][b] == before[a][b] }
        }
      }

      invariant every node in joined[..filled] { has_row_entry(longest, before, link, node) }

      changes = max(longest[link.a][other], link.changes)
      longest[link.b][other] = changes
      longest[other][link.b] = changes
    }

    proof bottlenecks_grow(tree[..done + 1], before, longest, joined)
    joined.push(link.b)
  }

  longest
}

// Returns every link that's in some shortest tree. Those are the ones that could replace the
// longest link on the path between their ends, and leave the tree just as short.
pub fn Distances.links(self) -> List<Link> {
  claim every link in result {
    link.a < link.b < @points.size
      and link.changes == differing_positions(@points[link.a], @points[link.b])
  }

  claim are_all_shortest_links(result, @points)

  tree = @shortest_tree()
  longest = bottlenecks(tree)
  var links = List<Link>()
  for a, row in @between {
    for b in a + 1..row.size {
      invariant @has_ties_before(links, tree, a, b)

      if row[b] == longest[a][b] { links.push(Link { a, b, changes: row[b] }) }
    }
  }

  proof ties_are_the_shortest_links(self, tree, links)
  links
}
