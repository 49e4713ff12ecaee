// Finds clear places for ticks and labels.
import math { tau }
import vectors { vec2 }
import ./geometry { Disc, Point, Segment, direction }
import ./spacing { tick_spacing }

// Sizes are in pixels.
pub const tick_length = 10.0
const letter_width = 6.4  // on average, in a label
const letter_radius = 6.0

// Returns the middle of each tick on the link from `a` to `b`. They go halfway along it, unless
// other lines are near enough there to make them hard to count.
pub fn place_ticks(a: Disc, b: Disc, count: Size, other_lines: [Segment]) -> List<Point> {
  claim result.size == count

  along = (b.center - a.center).normalize() else panic("nodes are apart")
  slack = a.gap_to(b) - tick_spacing * F64(count - 1)
  choices = [0.5, 0.4, 0.6, 0.3, 0.7, 0.2, 0.8].map(share => {
    start = a.radius + slack * share
    List.filled_by(count, tick => a.center + along * (start + tick_spacing * F64(tick)))
  })

  choices.min_by(ticks => {
    ticks.sum(center => clutter(Disc { center, radius: tick_length }, other_lines, []))
  }) else panic("there are choices")
}

// `letters` are discs that cover the text, which is centered on `center`.
pub data Label { text: Text, center: Point, letters: List<Disc> }

// Puts the text beside `node`, on the side with the least in the way. Below it is best.
pub fn place_label(text: Str, node: Disc, lines: [Segment], taken: [Disc]) -> Label {
  half_width = letter_width * F64(text.size - 1) / 2.0
  choices = List.filled_by(16, side => {
    heading = direction(tau * (0.25 + F64(side) / 16.0))
    nearest = node.center + heading * (node.radius + letter_radius + 3.0)
    center = nearest + vec2((heading.x * 2.0).clamp(-1.0, 1.0) * half_width, 0.0)
    letters = List.filled_by(text.size, letter => {
      offset = letter_width * F64(letter) - half_width
      Disc { center: center + vec2(offset, 0.0), radius: letter_radius }
    })

    Label { text, center, letters }
  })

  choices.min_by(label => {
    label.letters.sum(
      letter => clutter(Disc { ..letter, radius: letter_radius + 2.5 }, lines, taken)
    )
  }) else panic("there are choices")
}

// Scores how far other things reach into `spot`.
fn clutter(spot: Disc, lines: [Segment], discs: [Disc]) -> F64 {
  lines.sum(line => line.intrusion(spot, 0.0)) + discs.sum(disc => max(-disc.gap_to(spot), 0.0))
}
