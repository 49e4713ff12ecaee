// Why Prim's algorithm finds a shortest tree.
part of spanning

spec fn Distances.is_node(self, node: Size, without: Size?) -> Bool {
  node < @points.size and without != node
}

spec fn Distances.apart(self, a: Size, b: Size) -> Int {
  if a < @points.size and b < @points.size { @between[a][b] } else { 0 }
}

// No link from the `joined` nodes to another is shorter than `changes`.
spec fn Distances.is_least_way_out(self, changes: Int, joined: Nodes, without: Size?) -> Bool {
  every inside: Size, outside: Size {
    if joined.has(inside) and @is_node(outside, without) and not joined.has(outside) {
      changes <= @apart(inside, outside)
    }
  }
}

spec fn Distances.is_way_out(self, link: Link, joined: Nodes, without: Size?) -> Bool {
  joined.has(link.a)
    and not joined.has(link.b)
    and @is_node(link.a, without)
    and @is_node(link.b, without)
    and link.changes == @apart(link.a, link.b)
}

// Each link was the shortest that could have been added then.
spec fn Distances.is_greedy(self, tree: [Link], without: Size?) -> Bool {
  last = tree.last() else return true
  rest = tree[..tree.size - 1]
  joined = reached(rest, first_point(without))
  @is_greedy(rest, without)
    and @is_way_out(last, joined, without)
    and @is_least_way_out(last.changes, joined, without)
}

spec fn Distances.is_greedy_tree(self, tree: [Link], without: Size?) -> Bool {
  @is_greedy(tree, without) and every node: Size {
    if @is_node(node, without) { reached(tree, first_point(without)).has(node) }
  }
}

spec fn is_waiting(pending: [Link], node: Size) -> Bool {
  any link in pending { link.b == node }
}

spec fn has_distinct_ends(links: [Link]) -> Bool {
  every i in 0..links.size {
    every j in 0..links.size { i == j or links[i].b != links[j].b }
  }
}

spec fn Distances.is_best_way_in(self, link: Link, joined: Nodes, without: Size?) -> Bool {
  @is_way_out(link, joined, without) and every inside: Size {
    if joined.has(inside) { link.changes <= @apart(inside, link.b) }
  }
}

// Each node that isn't joined has one link in `pending`, which is its shortest to one that is.
spec fn Distances.is_frontier(self, pending: [Link], joined: Nodes, without: Size?) -> Bool {
  (every link in pending { @is_best_way_in(link, joined, without) })
    and has_distinct_ends(pending)
    and every node: Size {
      if @is_node(node, without) and not joined.has(node) { is_waiting(pending, node) }
    }
}

spec fn Distances.is_updated(self, before: Link, after: Link, newest: Size) -> Bool {
  after.b == before.b
    and after.changes == min(before.changes, @apart(newest, before.b))
    and after.a == if after.changes < before.changes { newest } else { before.a }
}

proof fn greedy_is_grown(distances: Distances, tree: [Link], without: Size?) {
  require distances.is_greedy(tree, without)
  claim is_grown(tree, first_point(without))
  claim every link in tree { is_measured(link, distances.points) }
  claim every node: Size {
    if reached(tree, first_point(without)).has(node) {
      node == first_point(without) or distances.is_node(node, without)
    }
  }

  if tree.size > 0 { greedy_is_grown(distances, tree[..tree.size - 1], without) }
}

// The path between two joined nodes has no link that's longer than a way out from each.
proof fn ways_out_are_longer(
  distances: Distances,
  tree: [Link],
  without: Size?,
  a: Size,
  from_a: Size,
  b: Size,
  from_b: Size,
) {
  require distances.is_greedy(tree, without)
  require reached(tree, first_point(without)).has(a), reached(tree, first_point(without)).has(b)
  require distances.is_node(from_a, without), not reached(tree, first_point(without)).has(from_a)
  require distances.is_node(from_b, without), not reached(tree, first_point(without)).has(from_b)
  claim bottleneck(tree, a, b) <= max(distances.apart(a, from_a), distances.apart(b, from_b))

  if tree.last() is some(last) and a != b {
    rest = tree[..tree.size - 1]
    if a == last.b {
      ways_out_are_longer(distances, rest, without, last.a, last.b, b, from_b)
    } else if b == last.b {
      ways_out_are_longer(distances, rest, without, a, from_a, last.a, last.b)
    } else {
      ways_out_are_longer(distances, rest, without, a, from_a, b, from_b)
    }
  }
}

// No link is shorter than the longest on the tree's path between its ends.
proof fn no_link_is_a_shortcut(
  distances: Distances,
  tree: [Link],
  without: Size?,
  a: Size,
  b: Size,
) {
  require distances.is_greedy(tree, without)
  require reached(tree, first_point(without)).has(a), reached(tree, first_point(without)).has(b)
  claim bottleneck(tree, a, b) <= distances.apart(a, b)

  if tree.last() is some(last) and a != b {
    rest = tree[..tree.size - 1]
    if a == last.b {
      ways_out_are_longer(distances, rest, without, last.a, a, b, a)
    } else if b == last.b {
      ways_out_are_longer(distances, rest, without, a, b, last.a, b)
    } else {
      no_link_is_a_shortcut(distances, rest, without, a, b)
    }
  }
}

// Any way to join the points is longer than the tree by at least what its links waste.
proof fn greedy_is_least(distances: Distances, tree: [Link], without: Size?, links: [Link]) {
  require distances.is_greedy_tree(tree, without), spans(links, distances.points, without)
  claim every link in links { bottleneck(tree, link.a, link.b) <= link.changes }
  claim total(tree) <= trees.bottleneck_total(links, tree) <= total(links)

  first = first_point(without)
  greedy_is_grown(distances, tree, without)
  prove every link in links { bottleneck(tree, link.a, link.b) <= link.changes } by {
    no_link_is_a_shortcut(distances, tree, without, link.a, link.b)
  }

  if tree.size > 0 { trees.nothing_is_shorter(tree, first, links) }
}

proof fn greedy_is_shortest(distances: Distances, tree: [Link], without: Size?) {
  require distances.is_greedy_tree(tree, without)
  claim is_shortest(tree, distances.points, without)

  first = first_point(without)
  greedy_is_grown(distances, tree, without)
  trees.grown_tree_joins(tree, first)

  prove every links: List<Link> {
    if spans(links, distances.points, without) { total(links) >= total(tree) }
  } by {
    greedy_is_least(distances, tree, without, links)
  }
}
