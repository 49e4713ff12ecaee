// What it means to join sequences in the fewest changes. These terms are only for claims, and say
// nothing of how the links are found.
import ./spanning { Link, differing_positions }
import ./variants { Sequence }

pub type Nodes = SpecSet<Size>

pub spec fn total(links: [Link]) -> Int { links.sum(link => link.changes) }

// No link has just one end in `side`.
pub spec fn is_closed(side: Nodes, links: [Link]) -> Bool {
  every link in links { side.has(link.a) == side.has(link.b) }
}

// The links stay among `nodes`, and those can't be split in two without cutting a link.
pub spec fn joins(links: [Link], nodes: Nodes) -> Bool {
  (every link in links { nodes.has(link.a) and nodes.has(link.b) }) and every side: Nodes {
    if is_closed(side, links) { is_on_one_side(nodes, side) }
  }
}

pub spec fn is_on_one_side(nodes: Nodes, side: Nodes) -> Bool {
  every a: Size, b: Size {
    if nodes.has(a) and nodes.has(b) { side.has(a) == side.has(b) }
  }
}

// The numbers below `count`, apart from `without`.
pub spec fn nodes_below(count: Int, without: Size?) -> Nodes {
  claim every node: Size { result.has(node) == (node < count and without != node) }

  if count <= 0 { return SpecSet<Size>() }
  others = nodes_below(count - 1, without)
  last = Size.of(count - 1) else return others
  if without == last { others } else { others.with_key(last) }
}

// The link has as many changes as there are differences between its ends.
pub spec fn is_measured(link: Link, points: [Sequence]) -> Bool {
  link.a < points.size
    and link.b < points.size
    and link.changes == differing_positions(points[link.a], points[link.b])
}

// The links are one way to join all the points, apart from `without`.
pub spec fn spans(links: [Link], points: [Sequence], without: Size?) -> Bool {
  (every link in links { is_measured(link, points) })
    and joins(links, nodes_below(points.size, without))
}

// There's no way to join those points in fewer than `length` changes.
pub spec fn takes_at_least(length: Int, points: [Sequence], without: Size?) -> Bool {
  every links: List<Link> {
    if spans(links, points, without) { total(links) >= length }
  }
}

pub spec fn is_shortest(tree: [Link], points: [Sequence], without: Size?) -> Bool {
  spans(tree, points, without) and takes_at_least(total(tree), points, without)
}

// Those points can be joined in `length` changes, and in no fewer.
pub spec fn is_length(length: Int, points: [Sequence], without: Size?) -> Bool {
  takes_at_least(length, points, without)
    and any tree: List<Link> { spans(tree, points, without) and total(tree) == length }
}
