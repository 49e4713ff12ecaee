// Points, discs and line segments on the page, in pixels. y grows downward.
import vectors { Vec2, vec2 }

pub type Point = Vec2<F64>
pub data Disc { center: Point, radius: F64 }
pub data Segment { from: Point, to: Point }

pub fn direction(angle: F64) -> Point { vec2(angle.cos(), angle.sin()) }

// This is negative if they overlap.
pub fn Disc.gap_to(self, other: Disc) -> F64 {
  (@center - other.center).length() - @radius - other.radius
}

pub fn Segment.nearest_to(self, point: Point) -> Point {
  along = @to - @from
  if along.length_squared() == 0.0 { return @from }
  @from + along * ((point - @from).dot(along) / along.length_squared()).clamp(0.0, 1.0)
}

// Returns how much nearer than `gap` the segment comes to the disc, or 0 if it keeps its distance.
pub inline fn Segment.intrusion(self, disc: Disc, gap: F64) -> F64 {
  reach = disc.radius + gap
  (low, high) = (@from.min(@to) - disc.center, @from.max(@to) - disc.center)
  if max(max(low.x, low.y), -min(high.x, high.y)) >= reach { return 0.0 }  // Most are far away.
  max(reach - (@nearest_to(disc.center) - disc.center).length(), 0.0)
}

// Segments that only touch, as at a shared end, don't cross.
pub inline fn Segment.crosses(self, other: Segment) -> Bool {
  @side_of(other.from) * @side_of(other.to) < 0.0
    and other.side_of(@from) * other.side_of(@to) < 0.0
}

pub fn Segment.gap_to(self, other: Segment) -> F64 {
  if @crosses(other) { return 0.0 }
  min(
    min(@distance_to(other.from), @distance_to(other.to)),
    min(other.distance_to(@from), other.distance_to(@to)),
  )
}

fn Segment.distance_to(self, point: Point) -> F64 { (@nearest_to(point) - point).length() }

fn Segment.side_of(self, point: Point) -> F64 { (@to - @from).cross(point - @from) }
