// A color for each site. Captive sites are gray, so that color always means a wild population.
import colors { Color }
import math { tau }
import ./sites { Site }

// Any two of these are at least 0.1 apart in OKLab, and they leave red for the rings. The first
// eight also stay distinct for most color-blind readers.
const first_wild = [
  "#0072b2", "#e69f00", "#009e73", "#cc79a7", "#56b4e9", "#f0e442", "#6a3d9a", "#8c510a",
  "#005000", "#fab4fa", "#78f0fa", "#141eaa", "#50be00", "#5afa78", "#b432aa", "#780050",
  "#0ad2aa", "#b46efa", "#a08200", "#645af0",
]

pub fn of(sites: [Site]) -> List<Color> {
  captive_count = sites.count(site => site.is_captive)
  var palette = List<Color>(), captives = 0
  for index, site in sites {
    if site.is_captive {
      captives += 1
      palette.push(colors.oklab(0.9 - 0.5 * F64(captives) / F64(captive_count + 1), 0.0, 0.0))
    } else {
      palette.push(wild(index - captives))
    }
  }

  palette
}

fn wild(index: Int) -> Color {
  if first_wild.get(index) is some(code) { return colors.parse(code) else panic("that's a color") }

  // Steps of the golden angle keep each new hue away from the last few.
  hue = F64(index) * tau * 0.381966
  colors.oklab([0.5, 0.68, 0.85][index % 3], 0.11 * hue.cos(), 0.11 * hue.sin())
}
