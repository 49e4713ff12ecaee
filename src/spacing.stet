// Adjusts a layout so that it can't be misread. A link that ran under a node would seem to end
// there, and could lose ticks behind it.
import math { tau }
import random
import ./geometry { Disc, Point, Segment, direction }
import ./spanning { Link }

// Sizes are in pixels.
pub const tick_spacing = 6.0
pub const node_gap = 18.0  // the least space between two nodes
const link_gap = 7.0  // the least between a link and a node that it passes, which clears the ticks

// The least length of a link between its nodes' edges, which leaves room for every tick.
fn room_for(link: Link) -> F64 { node_gap + tick_spacing * F64(link.changes) }

// The length that a link would best have, between its nodes' edges.
pub fn best_length(link: Link) -> F64 { 34.0 + 11.0 * F64(link.changes) }

pub fn segment_of(link: Link, discs: [Disc]) -> Segment {
  Segment { from: discs[link.a].center, to: discs[link.b].center }
}

// Tries random places for each node that's crowded or whose links cross, and keeps the better ones.
// It only improves the look, so a large network gets fewer rounds.
pub fn untangle(edit discs: List<Disc>, links: [Link]) {
  var rng = random.new(1)  // The same input always gives the same picture.
  parts = discs.size + links.size
  for _ in 0..(30_000_000 / max(parts * parts, 1)).clamp(0, 30) {
    for node in 0..discs.size {
      own = links.filter(link => link.a == node or link.b == node)
      if not own.is_empty() { move_to_better_place(edit discs, links, node, own, edit rng) }
    }
  }
}

fn move_to_better_place(
  edit discs: List<Disc>,
  links: [Link],
  node: Size,
  own: [Link],
  edit rng: random.Rng,
) {
  first_trouble = trouble(discs, links, node, own)
  if first_trouble == 0.0 { return }

  var best = discs[node].center, least_cost = first_trouble + strain(discs, own)
  for _ in 0..24 {
    link = own[rng.below(own.size)]
    neighbor = discs[if link.a == node { link.b } else { link.a }]
    heading = direction(rng.float() * tau)
    discs[node].center = if rng.chance(0.5) {
      best + heading * (rng.float() * 40.0)
    } else {
      length = best_length(link) * (0.8 + 2.0 * rng.float() * rng.float())
      neighbor.center + heading * (neighbor.radius + length + discs[node].radius)
    }

    cost = trouble(discs, links, node, own) + strain(discs, own)
    if cost < least_cost { (best, least_cost) = (discs[node].center, cost) }
  }

  discs[node].center = best
}

// Scores the crowding and crossings of a node and its own links. It asks for more than the least
// gaps, to leave room for labels.
fn trouble(discs: [Disc], links: [Link], node: Size, own: [Link]) -> F64 {
  (roomy_node_gap, roomy_link_gap, crossing_cost) = (node_gap * 1.5, link_gap * 2.5, 40.0)
  disc = discs[node]
  var score = 0.0
  for index, other in discs {
    if index != node { score += max(roomy_node_gap - disc.gap_to(other), 0.0) }
  }

  for link in links {
    if link.a == node or link.b == node { continue }
    score += 2.0 * segment_of(link, discs).intrusion(disc, roomy_link_gap)
  }

  for link in own {
    segment = segment_of(link, discs)
    score += 2.0 * max(room_for(link) * 1.3 - discs[link.a].gap_to(discs[link.b]), 0.0)
    for index, other in discs {
      if index != link.a and index != link.b {
        score += 2.0 * segment.intrusion(other, roomy_link_gap)
      }
    }

    score += crossing_cost * F64(links.count(other => segment.crosses(segment_of(other, discs))))
  }

  score
}

// Scores how far these links are from their best lengths.
fn strain(discs: [Disc], links: [Link]) -> F64 {
  0.2 * links.sum(link => (discs[link.a].gap_to(discs[link.b]) - best_length(link)).abs())
}

// Pushes things apart until every least gap is kept, and enlarges the whole layout, faster and
// faster, for as long as that isn't enough.
pub fn spread(edit discs: List<Disc>, links: [Link]) {
  var growth = 1.04
  loop {
    for _ in 0..12 {
      if not push_apart(edit discs, links) { return }
    }

    enlarge(edit discs, growth)
    growth += 0.02
  }
}

// Moves the nodes apart, which only widens the gaps between them and the links.
pub fn enlarge(edit discs: List<Disc>, growth: F64) {
  for edit disc in discs { disc.center *= growth }
}

// Returns whether anything had to move.
fn push_apart(edit discs: List<Disc>, links: [Link]) -> Bool {
  var has_moved = false
  for a in 0..discs.size {
    for b in 0..a { has_moved |= separate(edit discs, a, b, node_gap) }
  }

  for link in links {
    has_moved |= separate(edit discs, link.a, link.b, room_for(link))
    for node in 0..discs.size {
      if node != link.a and node != link.b { has_moved |= step_aside(edit discs, node, link) }
    }
  }

  has_moved
}

// Here and in `step_aside`, things go a little farther than they must, so that they settle.
fn separate(edit discs: List<Disc>, a: Size, b: Size, least_gap: F64) -> Bool {
  shortfall = least_gap - discs[a].gap_to(discs[b])
  if shortfall <= 0.0 { return false }

  away = (discs[a].center - discs[b].center).normalize() else direction(F64(a))
  discs[a].center += away * (shortfall / 2.0 + 1.0)
  discs[b].center -= away * (shortfall / 2.0 + 1.0)
  true
}

fn step_aside(edit discs: List<Disc>, node: Size, link: Link) -> Bool {
  segment = segment_of(link, discs)
  shortfall = segment.intrusion(discs[node], link_gap)
  if shortfall == 0.0 { return false }

  // If the node is right on the link, its offset is only rounding error, which may point along it.
  offset = discs[node].center - segment.nearest_to(discs[node].center)
  sideways = if offset.length() > 0.001 {
    offset
  } else {
    (segment.to - segment.from).perpendicular()
  }

  away = sideways.normalize() else direction(F64(node))
  push = away * (shortfall / 2.0 + 1.0)
  discs[node].center += push
  discs[link.a].center -= push
  discs[link.b].center -= push
  true
}
