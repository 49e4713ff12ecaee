// Infers unsampled sequences that shorten the network.
//
// Finding the best set is the Steiner tree problem, which has no fast solution. So this is a greedy
// search, in the spirit of median joining: it tries the consensus of three points, two of which are
// linked, until none helps.
part proofs/intermediates

import ./joining {
  Nodes, is_closed, is_length, is_shorter, is_shortest, joins, nodes_below, spans, takes_at_least,
  total,
}
import ./spanning { Distances, Link, bottlenecks }
import ./trees { is_grown, is_grown_over, reached }
import ./variants { Sequence }

// Returns the sampled sequences, followed by the intermediates.
pub fn infer(sampled: [Sequence]) -> Distances {
  claim extends(result.points, sampled)
  claim every point in sampled.size..result.points.size { is_needed(result, point) }
  claim result.points.size == sampled.size or is_shorter(result.points, sampled)

  var distances = Distances.of(sampled)

  // The alternative links are only tried when one tree has no more to offer, since there can be
  // very many until the obvious intermediates are in. This ends because each round is shorter.
  while add_shortcuts(edit distances, distances.shortest_tree())
      or add_shortcuts(edit distances, distances.links()) {
    invariant distances.points == sampled or is_shorter(distances.points, sampled)

    remove_needless(edit distances, sampled)
  }

  distances
}

// `points` are the sampled sequences, followed by others that differ from all of them.
pub spec fn extends(points: [Sequence], sampled: [Sequence]) -> Bool {
  points.size >= sampled.size
    and (every point in 0..sampled.size { points[point] == sampled[point] })
    and every point in sampled.size..points.size { not sampled.has(points[point]) }
}

// Whether the network would be longer without this point.
pub fn is_needed(distances: Distances, point: Size) -> Bool {
  claim result == takes_at_least(distances.length() + 1, distances.points, point)
  claim result or can_do_without(distances.points, point)

  distances.length(without: point) > distances.length()
}

// Adds each candidate that shortens the network as it then stands. Returns whether any did.
fn add_shortcuts(edit distances: Distances, links: [Link]) -> Bool {
  claim extends(distances.points, old distances.points)
  claim result or identical(distances, old distances)
  claim if result { is_shorter(distances.points, old distances.points) }

  var tree = distances.shortest_tree(), has_added = false
  for candidate in candidates(distances, links) {
    invariant is_shortest(tree, distances.points, none)
    invariant if distances.points.size > 0 { is_grown_over(tree, distances.points.size) }
    invariant if has_added {
      is_shorter(distances.points, old distances.points)
    } else {
      identical(distances, old distances)
    }

    if distances.points.has(candidate) { continue }
    reach = distances.from(candidate)
    spec direct = reach
    length = length_with(tree, reach)
    if length < tree.sum(link => link.changes) {
      spec before = distances
      distances.add(candidate)
      proof adding_can_join(before, distances, tree, direct, length)
      tree = distances.shortest_tree()
      has_added = true
    }
  }

  has_added
}

// Removes the intermediates that later ones have made useless. One may be needed again once another
// has gone, so each is tested again just before it's removed.
fn remove_needless(edit distances: Distances, sampled: [Sequence]) {
  proved require extends(distances.points, sampled), is_shorter(distances.points, sampled)
  claim extends(distances.points, sampled)
  claim every point in sampled.size..distances.points.size { is_needed(distances, point) }
  claim is_shorter(distances.points, sampled)

  loop {
    var needless = List<Size>()
    for point in sampled.size..distances.points.size {
      invariant every found in needless { found >= sampled.size }

      if not is_needed(distances, point) { needless.push(point) }
    }

    if needless.is_empty() { return }
    for _, point in reverse needless {
      if not is_needed(distances, point) {
        spec before = distances
        distances.remove(point)
        proof removing_stays_shorter(before.points, distances.points, point, sampled)
      }
    }
  }
}

data Candidate { sequence: Sequence, saving: Int }

// Returns the best consensus for each link that has one, with the most promising first.
fn candidates(distances: Distances, links: [Link]) -> List<Sequence> {
  longest = bottlenecks(distances.shortest_tree())
  found = links.filter_map(link => best_candidate(distances, longest, link))
  found.sorted_by(candidate => -candidate.saving).map(candidate => candidate.sequence)
}

fn best_candidate(distances: Distances, longest: [List<Size>], link: Link) -> Candidate? {
  Link { a, b, .. } = link
  var best: Candidate? = none
  for c in 0..distances.points.size {
    // Joining three points through a fourth frees two of the tree's links, which are the largest
    // and the smallest of the bottlenecks between the three.
    (ab, ac, bc) = (longest[a][b], longest[a][c], longest[b][c])
    freed = max(ab, max(ac, bc)) + min(ab, min(ac, bc))
    to_beat = best?.saving else 0

    // The three new links cost at least half of the triangle's sides, which rules out most points.
    sides = link.changes + distances.between[a][c] + distances.between[b][c]
    if freed - sides.ceil_div(2) <= to_beat { continue }

    corners = [distances.points[a][..], distances.points[b][..], distances.points[c][..]]
    sequence = consensus(corners[0], corners[1], corners[2])
    saving = freed - corners.sum(corner => spanning.count_changes(corner, sequence))
    if saving > to_beat { best = Candidate { sequence, saving } }
  }

  best
}

// Takes the majority's base at each position. Where all three differ, any of theirs is as good.
simd fn consensus(a: [u8], b: [u8], c: [u8]) -> Sequence {
  require a.size == b.size == c.size

  var bases = copy a
  for position in 0..bases.size {
    bases[position] = if b[position] == c[position] { b[position] } else { a[position] }
  }

  bases
}

// Returns the shortest tree's length after adding a point at these distances, in linear time (Chin
// and Houck, 1978). From the leaves in, each point keeps the shorter of its link in the tree and
// its best way to the new point, and offers the longer to its parent.
fn length_with(tree: [Link], take reach: List<Size>) -> Int {
  require reach.size == tree.size + 1
  claim if is_grown_over(tree, (old reach).size) { can_extend(tree, old reach, result) }

  // `kept` are the links that have been counted, and `ways` those that `reach` has the lengths of.
  spec direct = reach
  spec var kept = List<Link>()
  spec var ways = direct_links(direct)
  var length = 0
  for left, link in reverse tree {
    invariant every node, way in ways {
      way.changes == reach[node] and is_offered(way, tree, direct)
    }

    invariant total(kept) == length and kept.size == tree.size - left
    invariant if is_grown_over(tree, direct.size) {
      is_folded(kept, ways, reached(tree[..left], 0))
    }

    length += min(link.changes, reach[link.b])
    reach[link.a] = min(reach[link.a], max(link.changes, reach[link.b]))
    proof fold_leaf(tree, left, kept, ways)
    spec kept = kept + [shorter(link, ways[link.b])]
    spec ways = ways.with_item_at(link.a, shorter(ways[link.a], longer(link, ways[link.b])))
  }

  proof fold_root(tree, direct, kept, ways)
  length + reach[0]
}
