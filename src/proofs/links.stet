// Why the links that tie with their bottleneck are those of the shortest trees.
part of spanning

spec fn is_square(rows: [List<Size>], size: Int) -> Bool {
  rows.size == size and every row in rows { row.size == size }
}

spec fn entry(rows: [List<Size>], a: Size, b: Size) -> Size? {
  row = try rows.get(a)
  row.get(b)
}

spec fn has_bottlenecks(longest: [List<Size>], tree: [Link]) -> Bool {
  (every node in 0..longest.size { entry(longest, node, node) == 0 }) and every a: Size, b: Size {
    if reached(tree, 0).has(a) and reached(tree, 0).has(b) {
      entry(longest, a, b) is some(found) and found == bottleneck(tree, a, b)
    }
  }
}

// Both entries for `node` and the link's new end are filled in.
spec fn has_row_entry(longest: [List<Size>], before: [List<Size>], link: Link, node: Size) -> Bool {
  entry(before, link.a, node) is some(beyond)
    and entry(longest, link.b, node) == max(beyond, link.changes)
    and entry(longest, node, link.b) == max(beyond, link.changes)
}

proof fn bottlenecks_grow(
  tree: [Link],
  before: [List<Size>],
  longest: [List<Size>],
  joined: [Size],
) {
  require tree.size > 0, is_grown(tree, 0), has_bottlenecks(before, tree[..tree.size - 1])
  require is_square(before, longest.size), is_square(longest, longest.size)
  require every node: Size {
    joined.has(node) == reached(tree[..tree.size - 1], 0).has(node)
  }

  require every node in joined { has_row_entry(longest, before, tree[tree.size - 1], node) }
  require every a in 0..longest.size {
    every b in 0..longest.size {
      if (a == tree[tree.size - 1].b) == (b == tree[tree.size - 1].b) {
        longest[a][b] == before[a][b]
      }
    }
  }

  claim has_bottlenecks(longest, tree)

  last = tree[tree.size - 1]
  rest = tree[..tree.size - 1]
  prove every a: Size, b: Size {
    if reached(tree, 0).has(a) and reached(tree, 0).has(b) {
      entry(longest, a, b) is some(found) and found == bottleneck(tree, a, b)
    }
  } by {
    trees.bottleneck_is_symmetric(rest, a, last.a)
  }
}

// `links` has the pairs that tie with their bottleneck, as far as the pair `row`, `column`.
spec fn Distances.has_ties_before(
  self,
  links: [Link],
  tree: [Link],
  row: Int,
  column: Int,
) -> Bool {
  has_no_repeats(links)
    and (every link in links {
      is_measured(link, @points)
        and link.changes == bottleneck(tree, link.a, link.b)
        and (link.a < row or (link.a == row and link.b < column))
    })
    and every a in 0..@points.size {
      every b in a + 1..@points.size {
        if (a < row or (a == row and b < column)) and @apart(a, b) == bottleneck(tree, a, b) {
          has_link(links, a, b)
        }
      }
    }
}

proof fn tie_is_in_a_shortest_tree(distances: Distances, tree: [Link], link: Link) {
  require distances.is_greedy_tree(tree, none), tree.size <= 1 << 48
  require is_measured(link, distances.points), link.a != link.b
  require link.changes == bottleneck(tree, link.a, link.b)
  claim is_in_a_shortest_tree(link.a, link.b, distances.points)

  greedy_is_grown(distances, tree, none)
  greedy_is_shortest(distances, tree, none)
  trees.longest_link_is_the_bottleneck(tree, 0, link.a, link.b)
  cut = trees.longest_link(tree, link.a, link.b)
  other = tree.with_item_at(cut, link)
  trees.exchange_still_joins(tree, 0, link, cut)
  trees.joins_the_same(other, reached(tree, 0), nodes_below(distances.points.size, none))
  prove total(other) == total(tree)
}

// A tree that had a link longer than its bottleneck would be longer than Prim's.
proof fn shortest_tree_has_only_ties(distances: Distances, tree: [Link], other: [Link]) {
  require distances.is_greedy_tree(tree, none), tree.size <= 1 << 48
  require is_shortest(other, distances.points, none)
  claim every link in other {
    link.changes == bottleneck(tree, link.a, link.b)
      and link.changes == bottleneck(tree, link.b, link.a)
  }

  greedy_is_shortest(distances, tree, none)
  greedy_is_least(distances, tree, none, other)
  prove every at, link in other {
    link.changes == bottleneck(tree, link.a, link.b)
      and link.changes == bottleneck(tree, link.b, link.a)
  } by {
    trees.bottleneck_is_symmetric(tree, link.a, link.b)
    sum_without(other, at, each => each.changes)
  }
}

proof fn ties_are_the_shortest_links(distances: Distances, tree: [Link], links: [Link]) {
  require distances.is_greedy_tree(tree, none), tree.size <= 1 << 48
  require distances.has_ties_before(links, tree, distances.points.size, 0)
  claim are_all_shortest_links(links, distances.points)

  points = distances.points
  prove every link in links { is_in_a_shortest_tree(link.a, link.b, points) } by {
    tie_is_in_a_shortest_tree(distances, tree, link)
  }

  prove every other: List<Link> {
    if is_shortest(other, points, none) {
      every link in other { link.a == link.b or has_link(links, link.a, link.b) }
    }
  } by {
    ties_cover(distances, tree, links, other)
  }

  greedy_is_shortest(distances, tree, none)
  prove every side: Nodes {
    if joining.is_closed(side, links) { joining.is_closed(side, tree) }
  }
}

proof fn ties_cover(distances: Distances, tree: [Link], links: [Link], other: [Link]) {
  require distances.is_greedy_tree(tree, none), tree.size <= 1 << 48
  require distances.has_ties_before(links, tree, distances.points.size, 0)
  require is_shortest(other, distances.points, none)
  claim every link in other { link.a == link.b or has_link(links, link.a, link.b) }

  shortest_tree_has_only_ties(distances, tree, other)
}
