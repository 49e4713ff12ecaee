// Distances between sequences, and the shortest ways to join them all.
import ./variants { Sequence }

// The model of a distance, for claims.
pub spec fn differing_positions(a: [u8], b: [u8]) -> Int {
  range_list(0, a.size).count(position => a.get(position) != b.get(position))
}

pub simd fn count_changes(a: [u8], b: [u8]) -> Size {
  require a.size == b.size
  claim result == differing_positions(a, b)

  var count = 0
  for position in 0..a.size { count += Int(a[position] != b[position]) }
  count
}

// The number of changes between each pair of `points`.
pub type Distances {
  pub readonly points: List<Sequence> = [],
  pub readonly between: List<List<Size>> = [],
}
  claim @between.size == @points.size and every row in @between { row.size == @points.size }
  claim every a in 0..@points.size {
    every b in 0..@points.size {
      @between[a][b] == differing_positions(@points[a], @points[b])
    }
  }

pub fn Distances.of(points: [Sequence]) -> Distances {
  claim result.points == points

  var distances = Distances {}
  for point in points { distances.add(point) }
  distances
}

// Returns the distance from `sequence` to each point.
pub fn Distances.from(self, sequence: Sequence) -> List<Size> {
  @points.map(point => count_changes(sequence, point))
}

pub fn Distances.add(edit self, take point: Sequence) {
  claim @points == old @points + [old point]

  row = @from(point)
  for other, distance in row { @between[other].push(distance) }
  @between.push(row + [0])
  @points.push(point)
}

pub fn Distances.remove(edit self, point: Size) {
  require point < @points.size
  claim @points == (old @points)[..point] + (old @points)[point + 1..]

  @points.remove(point)
  @between.remove(point)
  for edit row in @between { row.remove(point) }
}

// `a` and `b` are indexes of points.
pub data Link { a: Size, b: Size, changes: Size }

// Returns a shortest tree that joins the points, by Prim's algorithm. Each link joins a new point,
// `b`, to the first point or to the `b` of an earlier link.
pub fn Distances.shortest_tree(self, without: Size? = none) -> List<Link> {
  first = if without == 0 { 1 } else { 0 }

  // For each point that isn't joined yet, this has its shortest link to one that is.
  var pending = List<Link>(), tree = List<Link>()
  for b in first + 1..@points.size {
    if without != b {
      pending.push(Link { a: first, b, changes: @between[first][b] })
    }
  }

  while pending.find_min_by(link => link.changes) is some(nearest) {
    joined = pending.swap_remove(nearest)
    row = @between[joined.b]
    for edit link in pending {
      if row[link.b] < link.changes { link = Link { a: joined.b, b: link.b, changes: row[link.b] } }
    }

    tree.push(joined)
  }

  tree
}

pub fn Distances.length(self, without: Size? = none) -> Int {
  @shortest_tree(without).sum(link => link.changes)
}

// Returns the longest link on the tree's path between each pair of points. Every shortest tree
// gives the same answer.
pub fn bottlenecks(tree: [Link]) -> List<List<Size>> {
  var longest = List.filled(tree.size + 1, List.filled(tree.size + 1, Size(0)))
  var joined: List<Size> = [0]
  for link in tree {
    for other in joined {
      changes = max(longest[link.a][other], link.changes)
      longest[link.b][other] = changes
      longest[other][link.b] = changes
    }

    joined.push(link.b)
  }

  longest
}

// Returns every link that's in some shortest tree. Those are the ones that could replace the
// longest link on the path between their ends, and leave the tree just as short.
pub fn Distances.links(self) -> List<Link> {
  claim every link in result {
    link.a < link.b < @points.size
      and link.changes == differing_positions(@points[link.a], @points[link.b])
  }

  longest = bottlenecks(@shortest_tree())
  var links = List<Link>()
  for a, row in @between {
    for b in a + 1..row.size {
      if row[b] == longest[a][b] { links.push(Link { a, b, changes: row[b] }) }
    }
  }

  links
}
