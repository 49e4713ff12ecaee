// SVG's basic shapes. Their looks come from the classes in style.html.
import colors { Color }
import markup
import math { tau }
import vectors { vec2 }
import ./geometry { Point, direction }

const style: Html = embed "style.html"

fn number(value: F64) -> Text { value.to_fixed(2) }

fn pair(point: Point) -> Text { "{number(point.x)},{number(point.y)}" }

pub fn document(size: Point, title: Str, parts: [Html]) -> Text {
  (width, height) = (size.x.to_fixed(0), size.y.to_fixed(0))
  page: Html = """
    <svg xmlns="http://www.w3.org/2000/svg" width="{width}" height="{height}" viewBox="0 0 {width} {height}">
    <title>{title}</title>
    {style}<rect width="100%" height="100%" fill="white"/>
    {parts}</svg>

    """
  page.xml()
}

// A viewer shows `title` when the pointer rests on the group.
pub fn group(class: Str, title: Str, parts: [Html]) -> Html {
  "<g class=\"{class}\"><title>{title}</title>{parts}</g>\n"
}

pub fn moved(offset: Point, parts: [Html]) -> Html {
  "<g transform=\"translate({pair(offset)})\">\n{parts}</g>\n"
}

pub fn line(class: Str, from: Point, to: Point) -> Html {
  "<path class=\"{class}\" d=\"M{pair(from)} L{pair(to)}\"/>"
}

pub fn circle(class: Str, center: Point, radius: F64, is_dashed: Bool = false) -> Html {
  (x, y) = (number(center.x), number(center.y))

  // The attribute is left out if this is none.
  dashes: Text? = if is_dashed { dashes_around(radius) } else { none }
  "<circle class=\"{class}\" cx=\"{x}\" cy=\"{y}\" r=\"{number(radius)}\" stroke-dasharray=\"{dashes}\"/>"
}

// The dashes are about 5 pixels long, and a whole number of them goes around.
fn dashes_around(radius: F64) -> Text {
  period = tau * radius / (tau * radius / 9.0).round()
  "{number(0.6 * period)} {number(0.4 * period)}"
}

pub fn diamond(class: Str, center: Point, radius: F64) -> Html {
  corners = List.filled_by(4, corner => pair(center + direction(F64(corner) * tau / 4.0) * radius))
  "<polygon class=\"{class}\" points=\"{corners.join(" ")}\"/>"
}

// `from` and `to` are fractions of a turn, clockwise from the top.
pub fn slice(center: Point, radius: F64, from: F64, to: F64, color: Color) -> Html {
  // An arc can't end where it starts, so the rim is drawn in two halves.
  rim = [from, (from + to) / 2.0, to].map(
    turn => pair(center + direction((turn - 0.25) * tau) * radius)
  )
  arc = "A{pair(vec2(radius, radius))} 0 0 1 "
  start = if to - from < 1.0 { "M{pair(center)} L" } else { "M" }
  "<path class=\"slice\" fill=\"{color.text()}\" d=\"{start}{rim.join(" {arc}")} Z\"/>"
}

// `at` is on the baseline.
pub fn text(class: Str, at: Point, words: Str) -> Html {
  "<text class=\"{class}\" x=\"{number(at.x)}\" y=\"{number(at.y)}\">{words}</text>"
}
