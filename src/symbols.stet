// The symbols that appear both in the network and in its key.
import markup
import ./figure { Ring, diamond_radius, ring_offset }
import ./geometry { Point }
import ./svg

// `radius` is that of the circle inside the ring.
pub fn ring(kind: Ring, center: Point, radius: F64) -> Html {
  svg.circle("ring", center, radius + ring_offset, is_dashed: kind is :dashed)
}

pub fn diamond(center: Point) -> Html { svg.diamond("diamond", center, diamond_radius) }
