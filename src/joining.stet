// What it means to join sequences in the fewest changes. These terms are only for claims, and say
// nothing of how the links are found.
import ./spanning { Link, differing_positions }
import ./variants { Sequence }

pub type Nodes = SpecSet<Size>

pub spec fn total(links: [Link]) -> Int { links.sum(link => link.changes) }

// No link has just one end in `side`.
pub spec fn is_closed(side: Nodes, links: [Link]) -> Bool {
  every link in links { side.has(link.a) == side.has(link.b) }
}

// The links stay among `nodes`, and those can't be split in two without cutting a link.
pub spec fn joins(links: [Link], nodes: Nodes) -> Bool {
  (every link in links { nodes.has(link.a) and nodes.has(link.b) }) and every side: Nodes {
    if is_closed(side, links) { is_on_one_side(nodes, side) }
  }
}

pub spec fn is_on_one_side(nodes: Nodes, side: Nodes) -> Bool {
  every a: Size, b: Size {
    if nodes.has(a) and nodes.has(b) { side.has(a) == side.has(b) }
  }
}

// The numbers below `count`, apart from `without`.
pub spec fn nodes_below(count: Int, without: Size?) -> Nodes {
  claim every node: Size { result.has(node) == (node < count and without != node) }

  if count <= 0 { return SpecSet<Size>() }
  others = nodes_below(count - 1, without)
  last = Size.of(count - 1) else return others
  if without == last { others } else { others.with_key(last) }
}

// The link has as many changes as there are differences between its ends.
pub spec fn is_measured(link: Link, points: [Sequence]) -> Bool {
  link.a < points.size
    and link.b < points.size
    and link.changes == differing_positions(points[link.a], points[link.b])
}

// The links are one way to join all the points, apart from `without`.
pub spec fn spans(links: [Link], points: [Sequence], without: Size?) -> Bool {
  (every link in links { is_measured(link, points) })
    and joins(links, nodes_below(points.size, without))
}

// There's no way to join those points in fewer than `length` changes.
pub spec fn takes_at_least(length: Int, points: [Sequence], without: Size?) -> Bool {
  every links: List<Link> {
    if spans(links, points, without) { total(links) >= length }
  }
}

pub spec fn is_shortest(tree: [Link], points: [Sequence], without: Size?) -> Bool {
  spans(tree, points, without) and takes_at_least(total(tree), points, without)
}

// Those points can be joined in `length` changes, and in no fewer.
pub spec fn is_length(length: Int, points: [Sequence], without: Size?) -> Bool {
  takes_at_least(length, points, without)
    and any tree: List<Link> { spans(tree, points, without) and total(tree) == length }
}

// Some way to join `points` is shorter than every way to join `others`.
pub spec fn is_shorter(points: [Sequence], others: [Sequence]) -> Bool {
  any tree: List<Link> {
    spans(tree, points, none) and takes_at_least(total(tree) + 1, others, none)
  }
}

pub spec fn has_link(links: [Link], a: Int, b: Int) -> Bool {
  any link in links {
    (link.a == a and link.b == b) or (link.a == b and link.b == a)
  }
}

pub spec fn is_in_a_shortest_tree(a: Int, b: Int, points: [Sequence]) -> Bool {
  any tree: List<Link> { is_shortest(tree, points, none) and has_link(tree, a, b) }
}

// The links join all the points, and a pair has one just when some shortest tree links it.
pub spec fn are_all_shortest_links(links: [Link], points: [Sequence]) -> Bool {
  spans(links, points, none) and has_no_repeats(links) and every a in 0..points.size {
    every b in a + 1..points.size { has_link(links, a, b) == is_in_a_shortest_tree(a, b, points) }
  }
}

// Each link's lower end comes first, and no pair is linked twice.
pub spec fn has_no_repeats(links: [Link]) -> Bool {
  every i, link in links {
    link.a < link.b and every j in 0..i { links[j].a != link.a or links[j].b != link.b }
  }
}
