// Facts about a tree that's grown a link at a time. They're only for proofs.
import ./joining { Nodes, is_closed, is_on_one_side, joins, total }
import ./spanning { Link }

// The root, and the far end of each link.
pub spec fn reached(tree: [Link], root: Size) -> Nodes {
  claim result.has(root)

  last = tree.last() else return SpecSet<Size>().with_key(root)
  reached(tree[..tree.size - 1], root).with_key(last.b)
}

// Each link goes from a node that was reached to one that wasn't.
pub spec fn is_grown(tree: [Link], root: Size) -> Bool {
  last = tree.last() else return true
  rest = tree[..tree.size - 1]
  is_grown(rest, root) and reached(rest, root).has(last.a) and not reached(rest, root).has(last.b)
}

// The tree is grown from node 0, and reaches just the nodes below `count`.
pub spec fn is_grown_over(tree: [Link], count: Int) -> Bool {
  is_grown(tree, 0) and every node: Size { reached(tree, 0).has(node) == (node < count) }
}

// The longest link on the tree's path between two nodes.
pub spec fn bottleneck(tree: [Link], a: Size, b: Size) -> Int {
  claim result >= 0

  last = tree.last() else return 0
  rest = tree[..tree.size - 1]
  if a == b { return 0 }
  if a == last.b { return max(last.changes, bottleneck(rest, last.a, b)) }
  if b == last.b { return max(last.changes, bottleneck(rest, a, last.a)) }
  bottleneck(rest, a, b)
}

pub proof fn bottleneck_is_symmetric(tree: [Link], a: Size, b: Size) {
  claim bottleneck(tree, a, b) == bottleneck(tree, b, a)

  if tree.last() is some(last) {
    rest = tree[..tree.size - 1]
    bottleneck_is_symmetric(rest, a, b)
    bottleneck_is_symmetric(rest, last.a, b)
    bottleneck_is_symmetric(rest, a, last.a)
  }
}

proof fn detour_is_no_better(tree: [Link], a: Size, via: Size, b: Size) {
  claim bottleneck(tree, a, b) <= max(bottleneck(tree, a, via), bottleneck(tree, via, b))

  if tree.last() is some(last) {
    detour_is_no_better(
      tree[..tree.size - 1],
      merged(a, last.b, last.a),
      merged(via, last.b, last.a),
      merged(b, last.b, last.a),
    )
  }
}

pub proof fn prefix_is_grown(tree: [Link], root: Size, size: Int) {
  require is_grown(tree, root), 0 <= size <= tree.size
  claim is_grown(tree[..size], root)

  if size < tree.size { prefix_is_grown(tree[..tree.size - 1], root, size) }
}

pub proof fn grown_tree_joins(tree: [Link], root: Size) {
  require is_grown(tree, root)
  claim joins(tree, reached(tree, root))
}

proof fn all_go_with_root(tree: [Link], root: Size, side: Nodes) {
  require is_grown(tree, root), is_closed(side, tree)
  claim every node: Size {
    if reached(tree, root).has(node) { side.has(node) == side.has(root) }
  }

  if tree.size > 0 { all_go_with_root(tree[..tree.size - 1], root, side) }
}

pub proof fn joins_the_same(links: [Link], nodes: Nodes, same: Nodes) {
  require joins(links, nodes), every node: Size { nodes.has(node) == same.has(node) }
  claim joins(links, same)
}

// The links' total, if each cost only the bottleneck between its ends.
pub spec fn bottleneck_total(links: [Link], tree: [Link]) -> Int {
  links.sum(link => bottleneck(tree, link.a, link.b))
}

spec fn merged(node: Size, leaf: Size, into: Size) -> Size {
  if node == leaf { into } else { node }
}

spec fn merged_link(link: Link, leaf: Size, into: Size) -> Link {
  Link { a: merged(link.a, leaf, into), b: merged(link.b, leaf, into), changes: link.changes }
}

spec fn merged_links(links: [Link], leaf: Size, into: Size) -> [Link] {
  links.map(link => merged_link(link, leaf, into))
}

spec fn leaves(link: Link, leaf: Size) -> Bool { (link.a == leaf) != (link.b == leaf) }

// The index of the link from `leaf` that has the least bottleneck, or -1 if there's none.
spec fn nearest_link(links: [Link], tree: [Link], leaf: Size) -> Int {
  claim -1 <= result < links.size
  claim if result >= 0 { leaves(links[result], leaf) }
  claim every link in links {
    if leaves(link, leaf) {
      result >= 0
        and bottleneck(tree, links[result].a, links[result].b) <= bottleneck(tree, link.a, link.b)
    }
  }

  last = links.last() else return -1
  best = nearest_link(links[..links.size - 1], tree, leaf)
  if not leaves(last, leaf) { return best }
  if best >= 0
      and bottleneck(tree, links[best].a, links[best].b) <= bottleneck(tree, last.a, last.b) {
    return best
  }

  links.size - 1
}

// No way to join the tree's nodes is shorter than the tree, even if a link costs only its
// bottleneck. The tree's last node is a leaf, so any link from it costs at least the tree's own.
// Merging the leaf along its cheapest link saves that much, and makes no other link dearer.
pub proof fn nothing_is_shorter(tree: [Link], root: Size, links: [Link]) {
  require is_grown(tree, root), joins(links, reached(tree, root))
  claim bottleneck_total(links, tree) >= total(tree)
  decreases tree.size

  if tree.last() is some(last) {
    rest = tree[..tree.size - 1]
    leaf = last.b

    // Some link leaves the leaf, or the links wouldn't join it to the rest.
    prove not is_closed(SpecSet<Size>().with_key(leaf), links)
    at = nearest_link(links, tree, leaf)
    into = if links[at].a == leaf { links[at].b } else { links[at].a }
    bottleneck_is_symmetric(tree, leaf, into)
    prove every link in links {
      bottleneck(rest, merged(link.a, leaf, into), merged(link.b, leaf, into))
        <= bottleneck(tree, link.a, link.b)
    } by {
      merging_is_no_dearer(tree, into, link)
    }

    merging_saves(tree, into, links, at)
    merged_links_join(links, reached(rest, root), leaf, into)
    nothing_is_shorter(rest, root, merged_links(links, leaf, into))
  }
}

proof fn merging_is_no_dearer(tree: [Link], into: Size, link: Link) {
  require tree.size > 0, into != tree[tree.size - 1].b
  require if leaves(link, tree[tree.size - 1].b) {
    bottleneck(tree, tree[tree.size - 1].b, into) <= bottleneck(tree, link.a, link.b)
  }

  claim bottleneck(
    tree[..tree.size - 1],
    merged(link.a, tree[tree.size - 1].b, into),
    merged(link.b, tree[tree.size - 1].b, into),
  ) <= bottleneck(tree, link.a, link.b)

  leaf = tree[tree.size - 1].b
  bottleneck_is_symmetric(tree, leaf, into)
  detour_is_no_better(tree, into, leaf, link.b)
  detour_is_no_better(tree, link.a, leaf, into)
}

proof fn merging_saves(tree: [Link], into: Size, links: [Link], at: Int) {
  require tree.size > 0, 0 <= at < links.size, leaves(links[at], tree[tree.size - 1].b)
  require links[at].a == into or links[at].b == into, into != tree[tree.size - 1].b
  require every link in links {
    bottleneck(
      tree[..tree.size - 1],
      merged(link.a, tree[tree.size - 1].b, into),
      merged(link.b, tree[tree.size - 1].b, into),
    ) <= bottleneck(tree, link.a, link.b)
  }

  claim bottleneck_total(merged_links(links, tree[tree.size - 1].b, into), tree[..tree.size - 1])
      + tree[tree.size - 1].changes
    <= bottleneck_total(links, tree)

  rest = tree[..tree.size - 1]
  leaf = tree[tree.size - 1].b

  // Merging raises none of the other links' bottlenecks, so it doesn't raise their total.
  sum_le(
    links.without(at),
    link => bottleneck(rest, merged(link.a, leaf, into), merged(link.b, leaf, into)),
    link => bottleneck(tree, link.a, link.b),
  )
}

proof fn merged_links_join(links: [Link], others: Nodes, leaf: Size, into: Size) {
  require joins(links, others.with_key(leaf)), others.has(into), not others.has(leaf)
  claim joins(merged_links(links, leaf, into), others)

  prove every side: Nodes {
    if is_closed(side, merged_links(links, leaf, into)) { is_on_one_side(others, side) }
  } by {
    wider = if side.has(into) { side.with_key(leaf) } else { side.without(leaf) }
    prove every i, link in links { wider.has(link.a) == wider.has(link.b) } by {
      prove merged_links(links, leaf, into)[i] == merged_link(link, leaf, into)
    }

    prove is_closed(wider, links)
    prove is_on_one_side(others.with_key(leaf), wider)
    prove every node: Size {
      if others.has(node) {
        others.with_key(leaf).has(node) and wider.has(node) == side.has(node)
      }
    }
  }
}

// The index of the link that `bottleneck` finds.
pub spec fn longest_link(tree: [Link], a: Size, b: Size) -> Int {
  last = tree.last() else return -1
  rest = tree[..tree.size - 1]
  (from, to) = (merged(a, last.b, last.a), merged(b, last.b, last.a))
  if (a == last.b or b == last.b) and bottleneck(rest, from, to) <= last.changes {
    return rest.size
  }

  longest_link(rest, from, to)
}

spec fn is_closed_but_for(side: Nodes, tree: [Link], cut: Int) -> Bool {
  every i, link in tree { i == cut or side.has(link.a) == side.has(link.b) }
}

pub proof fn longest_link_is_the_bottleneck(tree: [Link], root: Size, a: Size, b: Size) {
  require is_grown(tree, root), reached(tree, root).has(a), reached(tree, root).has(b), a != b
  claim 0 <= longest_link(tree, a, b) < tree.size
  claim tree[longest_link(tree, a, b)].changes == bottleneck(tree, a, b)

  if tree.last() is some(last) {
    (from, to) = (merged(a, last.b, last.a), merged(b, last.b, last.a))
    if from != to {
      longest_link_is_the_bottleneck(tree[..tree.size - 1], root, from, to)
    }
  }
}

// Cutting the longest link between two nodes leaves one of them on each side of it.
proof fn cut_parts_the_ends(tree: [Link], root: Size, a: Size, b: Size, side: Nodes, cut: Int) {
  require is_grown(tree, root), reached(tree, root).has(a), reached(tree, root).has(b), a != b
  require 0 <= cut < tree.size, cut == longest_link(tree, a, b), is_closed_but_for(side, tree, cut)
  claim (side.has(a) == side.has(b)) == (side.has(tree[cut].a) == side.has(tree[cut].b))

  last = tree[tree.size - 1]
  rest = tree[..tree.size - 1]
  (from, to) = (merged(a, last.b, last.a), merged(b, last.b, last.a))
  if (a == last.b or b == last.b) and bottleneck(rest, from, to) <= last.changes {
    all_go_with_root(rest, root, side)
  } else {
    longest_link_is_the_bottleneck(rest, root, from, to)
    cut_parts_the_ends(rest, root, from, to, side, cut)
  }
}

// A link can take the place of the longest one between its ends.
pub proof fn exchange_still_joins(tree: [Link], root: Size, link: Link, cut: Int) {
  require is_grown(tree, root), link.a != link.b
  require reached(tree, root).has(link.a), reached(tree, root).has(link.b)
  require 0 <= cut < tree.size, cut == longest_link(tree, link.a, link.b)
  claim joins(tree.with_item_at(cut, link), reached(tree, root))

  other = tree.with_item_at(cut, link)
  grown_tree_joins(tree, root)
  prove every side: Nodes {
    if is_closed(side, other) { is_closed(side, tree) }
  } by {
    cut_parts_the_ends(tree, root, link.a, link.b, side, cut)
  }
}
