// Places the nodes on the page, so that distances there follow distances through the network.
import graph
import math { tau }
import vectors { vec2 }
import ./geometry { Disc, Point, direction }
import ./spacing { best_length }
import ./spanning { Link }

// Returns a disc for each radius. No two touch, and every link has room for its ticks and passes
// under no other node. The links have to join all the nodes.
pub fn arrange(radii: [F64], links: [Link]) -> List<Disc> {
  paths = shortest_paths(radii, links)
  var centers = fan_out(paths)
  relax(edit centers, paths.map(from => lengths(from)))
  turn_wide(edit centers)

  var discs =
    List.filled_by(radii.size, node => Disc { center: centers[node], radius: radii[node] })
  spacing.untangle(edit discs, links)
  spacing.spread(edit discs, links)
  discs
}

fn shortest_paths(radii: [F64], links: [Link]) -> List<graph.ShortestPaths> {
  network = graph.Network.undirected(radii.size, links.map(link => (Int(link.a), Int(link.b))))
    else panic("links join nodes that exist")
  costs = links.map(link => {
    pixels = radii[link.a] + best_length(link) + radii[link.b]
    u32(pixels.ceil().to_int() else panic("a link's length is finite"))
  })

  List.filled_by(radii.size, node => network.shortest_paths([node], costs))
}

fn lengths(paths: graph.ShortestPaths) -> List<F64> {
  List.filled_by(paths.node_count, node => F64(paths.cost(node) else panic("all nodes are joined")))
}

// A first guess with few crossings. The most central node goes in the middle, and each branch gets
// a wedge around it in proportion to its leaves.
fn fan_out(paths: [graph.ShortestPaths]) -> List<Point> {
  from_root = paths.min_by(from => lengths(from).sum()) else return []
  depths = lengths(from_root)
  outward = List.filled_by(paths.size, node => node).sorted_by(node => depths[node])

  var leaves = List.filled(paths.size, 0.0)
  for _, node in reverse outward {
    if leaves[node] == 0.0 { leaves[node] = 1.0 }
    if from_root.last_step(node) is some((parent, _)) { leaves[parent] += leaves[node] }
  }

  // `unused` is the angle at which the rest of a node's wedge starts.
  step = tau / leaves[outward[0]]
  var centers = List.filled(paths.size, vec2(0.0, 0.0)), unused = List.filled(paths.size, 0.0)
  for node in outward {
    (parent, _) = from_root.last_step(node) else continue
    centers[node] = direction(unused[parent] + leaves[node] * step / 2.0) * depths[node]
    unused[node] = unused[parent]
    unused[parent] += leaves[node] * step
  }

  centers
}

// Stress majorization: each node moves to the average of where the others would have it, and near
// ones count for most.
fn relax(edit centers: List<Point>, targets: [List<F64>]) {
  if centers.size < 2 { return }
  for _ in 0..200 {
    var farthest_move = 0.0
    for node, row in targets {
      var total = vec2(0.0, 0.0), weights = 0.0
      for other, target in row {
        if other == node { continue }
        weight = 1.0 / (target * target)
        away = (centers[node] - centers[other]).normalize_or_zero()
        total += (centers[other] + away * target) * weight
        weights += weight
      }

      moved = total * (1.0 / weights)
      farthest_move = max(farthest_move, (moved - centers[node]).length())
      centers[node] = moved
    }

    if farthest_move < 0.05 { return }
  }
}

// Turns the points so that their longest axis runs across the page.
fn turn_wide(edit centers: List<Point>) {
  var mean = vec2(0.0, 0.0)
  for center in centers { mean += center * (1.0 / F64(centers.size)) }

  offsets = centers.map(center => center - mean)
  skew = offsets.sum(offset => 2.0 * offset.x * offset.y)
  width = offsets.sum(offset => offset.x * offset.x - offset.y * offset.y)
  turn = direction(-skew.atan2(width) / 2.0)
  centers = offsets.map(offset => offset.rotate(turn))
}
