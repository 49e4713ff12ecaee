// Draws the network as an SVG document.
import colors { Color }
import markup
import vectors { vec2 }
import ./figure { Figure, Line, Node }
import ./geometry { Point, Segment }
import ./legend
import ./marks
import ./network { Network }
import ./palette
import ./panel { Panel, text_width }
import ./svg
import ./symbols
import ./wording

const margin = 28.0

// The title is 22 pixels high in style.html, and `text_width` is for 13. This rounds 22 / 13 up.
const title_scale = 1.7

pub fn draw(network: Network) -> Text {
  shapes = Figure.of(network)
  site_colors = palette.of(network.survey.sites.list)
  top = heading(network)
  side = legend.draw(network.survey, site_colors, shapes)
  body = draw_network(network, shapes, site_colors)

  // The legend is on the left, so that it's in view when a large picture is first opened.
  side_at = vec2(margin, top.size.y + 2.0 * margin)
  body_at = side_at + vec2(side.size.x + margin, 0.0)
  size = vec2(
    max(margin + top.size.x, body_at.x + body.size.x) + margin,
    side_at.y + max(side.size.y, body.size.y) + margin,
  )
  svg.document(size, wording.headline(network.survey), [
    svg.moved(vec2(margin, margin), top.parts),
    svg.moved(side_at, side.parts),
    svg.moved(body_at, body.parts),
  ])
}

fn heading(network: Network) -> Panel {
  title = wording.headline(network.survey)
  var parts: List<Html> = [svg.text("title", vec2(0.0, 18.0), title)]
  var width = title_scale * text_width(title), baseline = 24.0
  for note in wording.notes(network) {
    baseline += 18.0
    parts.push(svg.text("note", vec2(0.0, baseline), note))
    width = max(width, text_width(note))
  }

  Panel { parts, size: vec2(width, baseline + 4.0) }
}

fn draw_network(network: Network, shapes: Figure, site_colors: [Color]) -> Panel {
  var parts = List<Html>()
  for index, line in shapes.lines {
    parts.push(
      svg.group("link", wording.describe_link(network, network.links[index]), draw_line(line))
    )
  }

  for index, node in shapes.nodes {
    (class, title) = match node.shape {
      :circle(..) => ("variant", wording.describe_variant(network, index).join("\n"))
      :diamond => ("inferred", "{network.name(index)}: inferred, and not seen in any animal")
    }

    parts.push(svg.group(class, title, draw_node(node, site_colors)))
  }

  for index, label in shapes.labels {
    class = if shapes.nodes[index].shape is :diamond { "label faint" } else { "label" }
    parts.push(svg.text(class, label.center + vec2(0.0, 4.0), label.text))
  }

  (low, high) = bounds(shapes)
  Panel { parts: [svg.moved(-low, parts)], size: high - low }
}

fn bounds(shapes: Figure) -> (Point, Point) {
  discs = shapes.nodes.map(node => node.disc) + shapes.labels.flat_map(label => label.letters)
  var low = discs[0].center, high = low
  for disc in discs {
    reach = vec2(disc.radius, disc.radius)
    low = low.min(disc.center - reach)
    high = high.max(disc.center + reach)
  }

  (low, high)
}

fn draw_line(line: Line) -> List<Html> {
  claim result.size == 1 + line.ticks.size

  var parts: List<Html> = [svg.line("line", line.segment.from, line.segment.to)]
  for center in line.ticks {
    Segment { from, to } = marks.tick_at(center, line.segment)
    parts.push(svg.line("tick", from, to))
  }

  parts
}

fn draw_node(node: Node, site_colors: [Color]) -> List<Html> {
  center = node.disc.center
  :circle(radius, shares, ring) = node.shape else return [symbols.diamond(center)]

  var parts = List<Html>(), drawn = 0
  if ring is some(kind) { parts.push(symbols.ring(kind, center, radius)) }
  total = F64(shares.sum())
  for site, share in shares {
    if share == 0 { continue }
    (from, to) = (F64(drawn) / total, F64(drawn + share) / total)
    parts.push(svg.slice(center, radius, from, to, site_colors[site]))
    drawn += share
  }

  parts.push(svg.circle("outline", center, radius))
  parts
}
