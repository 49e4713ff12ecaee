// The shapes that show the network, and where each goes. The picture module writes them as SVG.
import ./geometry { Disc, Point, Segment }
import ./layout
import ./marks { Label }
import ./names
import ./network { Network }
import ./spacing
import ./survey { Survey, kept_fits_only_its_own }
import ./variants { Variant }

// Sizes are in pixels.
pub const ring_offset = 4.5  // from a circle's edge to the middle of its ring
const ring_room = 6.0
pub const diamond_radius = 5.5

// A ring is dashed if a captive animal that was set aside may hold the variant.
pub type Ring = solid | dashed

// `shares` has the number of animals from each site.
pub type Shape = circle(radius: F64, shares: List<Size>, ring: Ring?) | diamond

// `disc` covers the shape and its ring.
pub data Node { shape: Shape, disc: Disc }

// `ticks` has the middle of each tick.
pub data Line { segment: Segment, ticks: List<Point> }

// The lists are in the order of the network's nodes and links.
pub data Figure { nodes: List<Node>, lines: List<Line>, labels: List<Label>, unit_radius: F64 }

pub fn Figure.of(network: Network) -> Figure {
  claim result.nodes.size == network.nodes.size and result.lines.size == network.links.size
  claim every index, node in result.nodes { shows(node.shape, network, index) }
  claim every index, line in result.lines { line.ticks.size == network.links[index].changes }
  claim every index, link in network.links {
    runs_between(result.lines[index], result.nodes[link.a].disc, result.nodes[link.b].disc)
  }

  // Whatever the options, nobody is sent to collect a variant that the site named "captive" holds.
  claim every index, variant in network.survey.variants {
    every animal in variant.animals {
      if names.key(network.survey.alignment.samples[animal].site) == names.key("captive") {
        result.nodes[index].shape is :circle(_, _, none)
      }
    }
  }

  // Nor is a variant shown as surely missing while any captive animal at all could have it.
  claim every index, variant in network.survey.variants {
    (result.nodes[index].shape is :circle(_, _, some(:solid)))
      == no_captive_could_carry(network.survey, variant)
  }

  unit_radius = radius_of_one_animal(network)
  shapes = List.filled_by(network.nodes.size, node => shape_of(network, node, unit_radius))
  var discs = layout.arrange(shapes.map(outer_radius), network.links)

  // Marks keep their size as the layout grows, so sooner or later they all have room.
  loop {
    if lines_of(network, discs) is some(lines)
        and labels_of(network, discs, lines) is some(labels) {
      nodes = List.filled_by(shapes.size, node => Node { shape: shapes[node], disc: discs[node] })
      return Figure { nodes, lines, labels, unit_radius }
    }

    spacing.enlarge(edit discs, 1.05)
  }
}

// A variant is a circle of its own animals, ringed if none is captive. Nothing else is a circle.
spec fn shows(shape: Shape, network: Network, node: Int) -> Bool {
  variant = network.survey.variants.get(node) else return shape is :diamond
  :circle(_, shares, ring) = shape else return false
  network.survey.sites.are_shares(shares, variant.animals)
    and (ring is not none) == network.survey.is_absent_from_captivity(variant)
    and (ring is some(:solid)) == no_captive_could_carry(network.survey, variant)
}

spec fn no_captive_could_carry(survey: Survey, variant: Variant) -> Bool {
  every animal in 0..survey.alignment.samples.size {
    not (survey.sites.is_captive(animal) and survey.could_carry(animal, variant))
  }
}

spec fn runs_between(line: Line, a: Disc, b: Disc) -> Bool {
  identical(line.segment.from, a.center) and identical(line.segment.to, b.center)
}

fn shape_of(network: Network, node: Size, unit_radius: F64) -> Shape {
  claim shows(result, network, node)

  variant = network.survey.variants.get(node) else return :diamond
  :circle(
    unit_radius * F64(variant.animals.size).sqrt(),
    network.survey.sites.shares(variant.animals),
    ring_of(network.survey, node),
  )
}

fn ring_of(survey: Survey, index: Size) -> Ring? {
  require index < survey.variants.size
  claim (result is not none) == survey.is_absent_from_captivity(survey.variants[index])
  claim (result is some(:solid)) == no_captive_could_carry(survey, survey.variants[index])

  variant = survey.variants[index]
  prove every animal in 0..survey.alignment.samples.size {
    variant.animals.has(animal)
      == (not survey.set_aside.has(animal) and survey.could_carry(animal, variant))
  } by {
    kept_fits_only_its_own(survey, animal, index)
  }

  if not survey.is_absent_from_captivity(variant) { return none }
  if survey.possible_holders(variant).is_empty() { :solid } else { :dashed }
}

// A circle's area is in proportion to its animals. One animal's shrinks if a variant is very
// common, but always stays larger than a diamond.
fn radius_of_one_animal(network: Network) -> F64 {
  commonest = network.survey.variants.first() else panic("a survey has an animal")
  (80.0 / F64(commonest.animals.size).sqrt()).clamp(7.0, 11.0)
}

fn outer_radius(shape: Shape) -> F64 {
  match shape {
    :circle(radius, _, ring) => if ring is none { radius } else { radius + ring_room }
    :diamond => diamond_radius
  }
}

// Returns none if some link has no room for its ticks, clear of the other links and theirs.
fn lines_of(network: Network, discs: [Disc]) -> List<Line>? {
  require discs.size == network.nodes.size
  claim if result is some(lines) {
    lines.size == network.links.size and every index, link in network.links {
      lines[index].ticks.size == link.changes
        and runs_between(lines[index], discs[link.a], discs[link.b])
    }
  }

  // `strokes` has every link's line, and then the ticks so far.
  var lines = List<Line>(), strokes = network.links.map(link => spacing.segment_of(link, discs))
  for index, link in network.links {
    segment = spacing.segment_of(link, discs)
    others = strokes[..index] + strokes[index + 1..]
    ticks = try marks.place_ticks(discs[link.a], discs[link.b], link.changes, others)
    strokes.append(ticks.map(center => marks.tick_at(center, segment)))
    lines.push(Line { segment, ticks })
  }

  lines
}

// A label has the node's name, and the number of its animals if there are several. Returns none if
// one has no clear place beside its node.
fn labels_of(network: Network, discs: [Disc], lines: [Line]) -> List<Label>? {
  segments = lines.map(line => line.segment)
  var labels = List<Label>(), taken = copy discs
  for line in lines {
    taken.append(line.ticks.map(center => Disc { center, radius: marks.tick_length / 2.0 }))
  }

  for node, disc in discs {
    var text = network.name(node)
    if network.survey.variants.get(node) is some(variant) and variant.animals.size > 1 {
      text.add(" ({variant.animals.size.with_commas()})")
    }

    label = try marks.place_label(text, disc, discs[..node] + discs[node + 1..], segments, taken)
    taken.extend(label.letters)
    labels.push(label)
  }

  labels
}
