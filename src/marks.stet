// Finds clear places for ticks and labels.
import math { tau }
import vectors { vec2 }
import ./geometry { Disc, Point, Segment, direction }
import ./spacing { tick_spacing }

// Sizes are in pixels.
pub const tick_length = 10.0
const tick_gap = 3.0      // the least between a tick and another link, or one of its ticks
const letter_width = 6.4  // on average, in a label
const letter_radius = 6.0
const label_gap = 11.0  // the least between a label and a node that it doesn't name

// Returns the middle of each tick on the link from `a` to `b`, or none if there's no room to keep
// them clear of `others`, which are the other links and their ticks. They go halfway along it,
// unless something is near enough there to make them hard to count.
pub fn place_ticks(a: Disc, b: Disc, count: Size, others: [Segment]) -> List<Point>? {
  claim if result is some(ticks) { ticks.size == count }

  line = Segment { from: a.center, to: b.center }
  near = others.filter(other => other.gap_to(line) < tick_length)
  along = (b.center - a.center).normalize() else panic("nodes are apart")
  slack = a.gap_to(b) - tick_spacing * F64(count - 1)
  runs = [0.5, 0.4, 0.6, 0.3, 0.7, 0.2, 0.8].map(share => {
    row(a.center, along, a.radius + slack * share, count)
  })

  clear_runs = runs.filter(ticks => ticks.all(center => is_clear(tick_at(center, line), near)))
  best = clear_runs.min_by(ticks => {
    ticks.sum(center => clutter(Disc { center, radius: tick_length }, near, []))
  })

  if best is some(ticks) { return ticks }

  // Failing that, they take any clear places that are close together, skipping what's in the way.
  room = (a.gap_to(b) / tick_spacing - 1.0).floor().to_int() else panic("a link's length is finite")
  places = row(a.center, along, a.radius + tick_spacing, room)
  tightest(places.filter(center => is_clear(tick_at(center, line), near)), count)
}

// The stroke of a tick whose middle is at `center`, on `line`.
pub fn tick_at(center: Point, line: Segment) -> Segment {
  across = (line.to - line.from).normalize_or_zero().perpendicular() * (tick_length / 2.0)
  Segment { from: center - across, to: center + across }
}

fn row(origin: Point, along: Point, start: F64, count: Size) -> List<Point> {
  claim result.size == count

  List.filled_by(count, tick => origin + along * (start + tick_spacing * F64(tick)))
}

fn is_clear(tick: Segment, others: [Segment]) -> Bool {
  others.all(other => other.gap_to(tick) >= tick_gap)
}

// Returns the `count` places in a row that span the least, or none if there are too few.
fn tightest(places: [Point], count: Size) -> List<Point>? {
  claim if result is some(ticks) { ticks.size == count }

  if places.size < count { return none }
  spans = List.filled_by(places.size - count + 1, first => {
    (places[first + count - 1] - places[first]).length()
  })

  first = spans.find_min_by(span => span) else panic("there are enough places")
  copy places[first..first + count]
}

// `letters` are discs that cover the text, which is centered on `center`.
pub data Label { text: Text, center: Point, letters: List<Disc> }

// Puts the text beside `node`, on the side with the least in the way. Below it is best. Returns
// none if on every side it would cover something `taken`, or seem to be another node's label.
pub fn place_label(
  text: Str,
  node: Disc,
  other_nodes: [Disc],
  lines: [Segment],
  taken: [Disc],
) -> Label? {
  half_width = letter_width * F64(text.size - 1) / 2.0
  choices = List.filled_by(16, side => {
    heading = direction(tau * (0.25 + F64(side) / 16.0))
    nearest = node.center + heading * (node.radius + letter_radius + 3.0)
    center = nearest + vec2((heading.x * 2.0).clamp(-1.0, 1.0) * half_width, 0.0)
    letters = List.filled_by(text.size, letter => {
      offset = letter_width * F64(letter) - half_width
      Disc { center: center + vec2(offset, 0.0), radius: letter_radius }
    })

    Label { text, center, letters }
  })

  // Only what's within this reach of the node can matter, on any side.
  reach = 2.0 * (half_width + letter_radius) + 3.0 + label_gap
  neighbors = other_nodes.filter(other => other.gap_to(node) < reach)
  near_lines = lines.filter(line => line.intrusion(node, reach) > 0.0)
  near_discs = taken.filter(disc => disc.gap_to(node) < reach)

  clear = choices.filter(label => {
    label.letters.all(letter => {
      neighbors.all(other => other.gap_to(letter) >= label_gap)
        and near_discs.all(disc => disc.gap_to(letter) >= 0.0)
    })
  })

  clear.min_by(label => {
    label.letters.sum(
      letter => clutter(Disc { ..letter, radius: letter_radius + 2.5 }, near_lines, near_discs)
    )
  })
}

// Scores how far other things reach into `spot`.
fn clutter(spot: Disc, lines: [Segment], discs: [Disc]) -> F64 {
  lines.sum(line => line.intrusion(spot, 0.0)) + discs.sum(disc => max(-disc.gap_to(spot), 0.0))
}
