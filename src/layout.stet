// Places the nodes on the page, so that distances there follow distances through the network.
import graph
import math { tau }
import vectors { Vec2, vec2 }
import ./spanning { Link }

pub type Point = Vec2<F64>

// Sizes are in pixels.
pub const tick_spacing = 6.0
pub const node_gap = 18.0  // the least space between two nodes

pub data Disc { center: Point, radius: F64 }

// The least length of a link between its nodes' edges, which leaves room for every tick.
pub fn room_for(link: Link) -> F64 { node_gap + tick_spacing * F64(link.changes) }

// The length that a link would best have, between its nodes' edges.
pub fn best_length(link: Link) -> F64 { 34.0 + 11.0 * F64(link.changes) }

pub fn gap_between(a: Disc, b: Disc) -> F64 { (a.center - b.center).length() - a.radius - b.radius }

pub fn direction(angle: F64) -> Point { vec2(angle.cos(), angle.sin()) }

// Returns a disc for each radius. No two are closer than `node_gap`, and every link has its room.
// The links have to join all the nodes.
pub fn arrange(radii: [F64], links: [Link]) -> List<Disc> {
  paths = shortest_paths(radii, links)
  var centers = fan_out(paths)
  relax(edit centers, paths.map(from => lengths(from)))
  turn_wide(edit centers)

  var discs =
    List.filled_by(radii.size, node => Disc { center: centers[node], radius: radii[node] })
  spread(edit discs, links)
  discs
}

fn shortest_paths(radii: [F64], links: [Link]) -> List<graph.ShortestPaths> {
  network = graph.Network.undirected(radii.size, links.map(link => (Int(link.a), Int(link.b))))
    else panic("links join nodes that exist")
  costs = links.map(link => {
    pixels = radii[link.a] + best_length(link) + radii[link.b]
    u32(pixels.ceil().to_int() else panic("a link's length is finite"))
  })

  List.filled_by(radii.size, node => network.shortest_paths([node], costs))
}

fn lengths(paths: graph.ShortestPaths) -> List<F64> {
  List.filled_by(paths.node_count, node => F64(paths.cost(node) else panic("all nodes are joined")))
}

// A first guess with few crossings. The most central node goes in the middle, and each branch gets
// a wedge around it in proportion to its leaves.
fn fan_out(paths: [graph.ShortestPaths]) -> List<Point> {
  from_root = paths.min_by(from => lengths(from).sum()) else return []
  depths = lengths(from_root)
  outward = List.filled_by(paths.size, node => node).sorted_by(node => depths[node])

  var leaves = List.filled(paths.size, 0.0)
  for _, node in reverse outward {
    if leaves[node] == 0.0 { leaves[node] = 1.0 }
    if from_root.last_step(node) is some((parent, _)) { leaves[parent] += leaves[node] }
  }

  // `unused` is the angle at which the rest of a node's wedge starts.
  step = tau / leaves[outward[0]]
  var centers = List.filled(paths.size, vec2(0.0, 0.0)), unused = List.filled(paths.size, 0.0)
  for node in outward {
    (parent, _) = from_root.last_step(node) else continue
    centers[node] = direction(unused[parent] + leaves[node] * step / 2.0) * depths[node]
    unused[node] = unused[parent]
    unused[parent] += leaves[node] * step
  }

  centers
}

// Stress majorization: each node moves to the average of where the others would have it, and near
// ones count for most.
fn relax(edit centers: List<Point>, targets: [List<F64>]) {
  if centers.size < 2 { return }
  for _ in 0..200 {
    var farthest_move = 0.0
    for node, row in targets {
      var total = vec2(0.0, 0.0), weights = 0.0
      for other, target in row {
        if other == node { continue }
        weight = 1.0 / (target * target)
        away = (centers[node] - centers[other]).normalize_or_zero()
        total += (centers[other] + away * target) * weight
        weights += weight
      }

      moved = total * (1.0 / weights)
      farthest_move = max(farthest_move, (moved - centers[node]).length())
      centers[node] = moved
    }

    if farthest_move < 0.05 { return }
  }
}

// Turns the points so that their longest axis runs across the page.
fn turn_wide(edit centers: List<Point>) {
  var mean = vec2(0.0, 0.0)
  for center in centers { mean += center * (1.0 / F64(centers.size)) }

  offsets = centers.map(center => center - mean)
  skew = offsets.sum(offset => 2.0 * offset.x * offset.y)
  width = offsets.sum(offset => offset.x * offset.x - offset.y * offset.y)
  turn = direction(-skew.atan2(width) / 2.0)
  centers = offsets.map(offset => offset.rotate(turn))
}

// Pushes crowded nodes apart, and enlarges the whole picture for as long as that isn't enough.
fn spread(edit discs: List<Disc>, links: [Link]) {
  loop {
    for _ in 0..20 {
      var has_moved = false
      for link in links {
        has_moved |= separate(edit discs, link.a, link.b, room_for(link))
      }

      for a in 0..discs.size {
        for b in 0..a { has_moved |= separate(edit discs, a, b, node_gap) }
      }

      if not has_moved { return }
    }

    for edit disc in discs { disc.center *= 1.06 }
  }
}

// Returns whether the two had to move. They go a little farther than they must, so that they
// settle.
fn separate(edit discs: List<Disc>, a: Size, b: Size, least_gap: F64) -> Bool {
  shortfall = least_gap - gap_between(discs[a], discs[b])
  if shortfall <= 0.0 { return false }

  away = (discs[a].center - discs[b].center).normalize() else direction(F64(a))
  discs[a].center += away * (shortfall / 2.0 + 1.0)
  discs[b].center -= away * (shortfall / 2.0 + 1.0)
  true
}
