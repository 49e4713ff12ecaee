// The panel beside the network: a table of the sites, and a key to the symbols.
import colors { Color }
import markup
import vectors { vec2 }
import ./figure { Figure }
import ./marks { tick_length }
import ./panel { Panel, text_width }
import ./site_table { SiteTable }
import ./survey { Survey }
import ./svg
import ./symbols

// Sizes are in pixels.
const row_height = 22.0
const key_row_height = 32.0
const tall_key_row_height = 38.0  // keeps a ring from touching the ring below it
const key_width = 370.0
const column_gap = 12.0

pub fn draw(survey: Survey, site_colors: [Color], shapes: Figure) -> Panel {
  sites = draw_table(SiteTable.of(survey), site_colors)
  meanings = key(shapes)
  key_top = sites.size.y + 26.0
  Panel {
    parts: sites.parts + [svg.moved(vec2(0.0, key_top), meanings.parts)],
    size: vec2(max(sites.size.x, meanings.size.x), key_top + meanings.size.y),
  }
}

fn draw_table(sites: SiteTable, site_colors: [Color]) -> Panel {
  rows = sites.grid()
  var parts = List<Html>(), left = 22.0
  for column in 0..rows[0].size {
    var width = 0.0
    for row in rows { width = max(width, text_width(row[column])) }

    for index, row in rows {
      (side, x) = if column == 0 { ("left", left) } else { ("right", left + width) }
      class = if index == 0 { "{side} heading" } else { "{side} cell" }
      parts.push(svg.text(class, vec2(x, row_height * F64(index) + 15.0), row[column]))
    }

    left += width + column_gap
  }

  for index, row in sites.rows {
    center = vec2(7.0, row_height * F64(index + 1) + 10.5)
    parts.push(svg.slice(center, 7.0, 0.0, 1.0, site_colors[row.site]))
  }

  size = vec2(left - column_gap, row_height * F64(rows.size))
  parts.push(svg.line("rule", vec2(0.0, row_height - 1.0), vec2(size.x, row_height - 1.0)))
  Panel { parts, size }
}

// Returns each symbol, centered on the origin, and what it means.
fn key_entries(unit_radius: F64, has_dashed_ring: Bool) -> List<(List<Html>, Text)> {
  origin = vec2(0.0, 0.0)
  one_animal = svg.circle("example", origin, unit_radius)
  solid = symbols.ring(:solid, origin, unit_radius)
  dashed = symbols.ring(:dashed, origin, unit_radius)
  (along, across) = (vec2(15.0, 0.0), vec2(0.0, tick_length / 2.0))
  tick: List<Html> = [svg.line("line", -along, along), svg.line("tick", -across, across)]

  var entries = List<(List<Html>, Text)>()
  entries.push(([one_animal], "A variant in one animal. Area shows the count."))
  entries.push(([solid, one_animal], "A variant that no captive animal has"))
  if has_dashed_ring {
    entries.push(([dashed, one_animal], "Absent, but a captive animal set aside may have it"))
  }

  entries.push(([symbols.diamond(origin)], "An inferred intermediate, seen in no animal"))
  entries.push((tick, "One position at which a link's ends differ"))
  entries
}

fn key(shapes: Figure) -> Panel {
  has_dashed_ring = shapes.nodes.any(node => node.shape is :circle(_, _, some(:dashed)))
  entries = key_entries(shapes.unit_radius, has_dashed_ring)
  pitch = if has_dashed_ring { tall_key_row_height } else { key_row_height }

  var parts = List<Html>()
  for index, (symbol, meaning) in entries {
    y = pitch * (F64(index) + 0.5)
    parts.push(svg.moved(vec2(16.0, y), symbol))
    parts.push(svg.text("meaning", vec2(44.0, y + 4.5), meaning))
  }

  bottom = pitch * F64(entries.size) + 22.0
  note = "\"Only here\" counts the missing variants that no other site has."
  parts.push(svg.text("faint", vec2(0.0, bottom - 4.0), note))
  Panel { parts, size: vec2(key_width, bottom) }
}
