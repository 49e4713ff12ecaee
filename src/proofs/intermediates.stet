// Why each change that the search makes leaves the network no longer than it expects.
part of intermediates

// A link from each point to a new one, which comes after them all.
spec fn direct_links(reach: [Size]) -> List<Link> {
  claim result.size == reach.size
  claim every node, link in result {
    link.a == node and link.b == reach.size and link.changes == reach[node]
  }

  require reach.size <= 1 << 48

  range_list(0, reach.size).map(node => Link { a: node, b: reach.size, changes: reach[node] })
}

// The link is the tree's, or goes to the new point.
spec fn is_offered(link: Link, tree: [Link], reach: [Size]) -> Bool {
  tree.has(link) or (link.b == reach.size and reach.get(link.a) == link.changes)
}

spec fn extends_tree(links: [Link], tree: [Link], reach: [Size]) -> Bool {
  (every link in links { is_offered(link, tree, reach) })
    and joins(links, nodes_below(reach.size + 1, none))
}

// The tree's points and the new one can be joined in `length` changes.
spec fn can_extend(tree: [Link], reach: [Size], length: Int) -> Bool {
  any links: List<Link> { extends_tree(links, tree, reach) and total(links) == length }
}

spec fn shorter(a: Link, b: Link) -> Link {
  if a.changes <= b.changes { a } else { b }
}

spec fn longer(a: Link, b: Link) -> Link {
  if a.changes <= b.changes { b } else { a }
}

spec fn is_with_new(side: Nodes, node: Size, ways: [Link]) -> Bool {
  Size.of(ways.size) is some(new) and side.has(node) == side.has(new)
}

spec fn ways_lead_on(side: Nodes, ways: [Link], left: Nodes) -> Bool {
  every node: Size {
    if left.has(node) and ways.get(node) is some(way) and side.has(way.a) == side.has(way.b) {
      is_with_new(side, node, ways)
    }
  }
}

spec fn rest_follow(side: Nodes, ways: [Link], left: Nodes) -> Bool {
  (any node: Size { left.has(node) and not is_with_new(side, node, ways) }) or every node: Size {
    if node < ways.size { is_with_new(side, node, ways) }
  }
}

// Given the links in `kept`, each node that's `left` would be joined to the new point by its link
// in `ways`, and once all of those are joined to it, so is every other node.
spec fn is_folded(kept: [Link], ways: [Link], left: Nodes) -> Bool {
  every side: Nodes {
    if is_closed(side, kept) {
      ways_lead_on(side, ways, left) and rest_follow(side, ways, left)
    }
  }
}

proof fn fold_leaf(tree: [Link], at: Int, kept: [Link], ways: [Link]) {
  require 0 <= at < tree.size, tree[at].a < ways.size, tree[at].b < ways.size
  claim if is_grown(tree, 0) and is_folded(kept, ways, reached(tree[..at + 1], 0)) {
    is_folded(
      kept + [shorter(tree[at], ways[tree[at].b])],
      ways.with_item_at(tree[at].a, shorter(ways[tree[at].a], longer(tree[at], ways[tree[at].b]))),
      reached(tree[..at], 0),
    )
  }
}

proof fn fold_root(tree: [Link], reach: [Size], kept: [Link], ways: [Link]) {
  require ways.size == reach.size, kept.size < 1 << 48
  require every way in ways { is_offered(way, tree, reach) },
    every link in kept { is_offered(link, tree, reach) }
  require reach.size <= 1 << 48,
    if is_grown_over(tree, reach.size) { is_folded(kept, ways, reached(tree[..0], 0)) }
  claim if is_grown_over(tree, reach.size) {
    ways.size > 0 and can_extend(tree, reach, total(kept) + ways[0].changes)
  }

  if is_grown_over(tree, reach.size) {
    links = kept + [ways[0]]
    nodes = nodes_below(reach.size + 1, none)
    trees.grown_tree_joins(tree, 0)
    prove every side: Nodes {
      if is_closed(side, links) { joining.is_on_one_side(nodes, side) }
    }

    prove extends_tree(links, tree, reach)
  }
}

proof fn adding_can_join(
  before: Distances,
  after: Distances,
  tree: [Link],
  reach: [Size],
  length: Int,
) {
  require after.points.size == before.points.size + 1,
    after.points[..before.points.size] == before.points
  require spans(tree, before.points, none), reach.size == before.points.size
  require every node, changes in reach {
    changes == spanning.differing_positions(after.points[reach.size], before.points[node])
  }

  require can_extend(tree, reach, length)
  claim not takes_at_least(length + 1, after.points, none)

  prove every links: List<Link> {
    if extends_tree(links, tree, reach) { spans(links, after.points, none) }
  }
}

// A node's number once `gone` has been removed.
spec fn renumbered(node: Size, gone: Size) -> Size {
  if node > gone { node - 1 } else { node }
}

spec fn renumbered_links(links: [Link], gone: Size) -> [Link] {
  links.map(link => Link {
    a: renumbered(link.a, gone),
    b: renumbered(link.b, gone),
    changes: link.changes,
  })
}

// The nodes below `count` whose new numbers are in `side`.
spec fn old_side(side: Nodes, count: Int, gone: Size) -> Nodes {
  claim every node: Size {
    result.has(node) == (node < count and side.has(renumbered(node, gone)))
  }

  nodes_below(count, none).filter(node => side.has(renumbered(node, gone)))
}

proof fn renumbered_links_span(before: [Sequence], after: [Sequence], gone: Size, links: [Link]) {
  require gone < before.size <= 1 << 48,
    after == before[..gone] + before[gone + 1..],
    spans(links, before, gone)
  claim spans(renumbered_links(links, gone), after, none)
  claim total(renumbered_links(links, gone)) == total(links)

  moved = renumbered_links(links, gone)

  prove every side: Nodes {
    if is_closed(side, moved) { joining.is_on_one_side(nodes_below(after.size, none), side) }
  } by {
    wider = old_side(side, before.size, gone)
    prove is_closed(wider, links)
    prove every a: Size, b: Size {
      if a < after.size and b < after.size { side.has(a) == side.has(b) }
    } by {
      prove wider.has(if a >= gone { a + 1 } else { a })
        == wider.has(if b >= gone { b + 1 } else { b })
    }
  }
}

// Some way to join the other points is as short as any way to join them all.
spec fn can_do_without(points: [Sequence], point: Size) -> Bool {
  any links: List<Link> {
    spans(links, points, point) and takes_at_least(total(links), points, none)
  }
}

proof fn removing_stays_shorter(
  before: [Sequence],
  after: [Sequence],
  gone: Size,
  sampled: [Sequence],
) {
  require gone < before.size <= 1 << 48, after == before[..gone] + before[gone + 1..]
  require can_do_without(before, gone), is_shorter(before, sampled)
  claim is_shorter(after, sampled)

  prove every links: List<Link> {
    if spans(links, before, gone) and takes_at_least(total(links), before, none) {
      is_shorter(after, sampled)
    }
  } by {
    renumbered_links_span(before, after, gone, links)
  }
}
