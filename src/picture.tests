// These tests read the finished SVG, as a viewer would.
import ./fixtures { network_of }
import ./fonts
import ./geometry { Disc }
import ./herds { Animal }
import ./patchy { Read }

fn between(text: Str, start: Str, end: Str) -> Str {
  rest = text.cut_text(start).1 else panic("no {start} in {text}")
  rest.cut_text(end).0
}

// Returns the contents of each group of this class.
fn groups(picture: Str, class: Str) -> List<Text> {
  pieces = picture.split_text("<g class=\"{class}\">").map(piece => copy piece.cut_text("</g>").0)
  copy pieces[1..]
}

// Returns the animals that a circle's tooltip names. A generated herd names them by index.
fn named_animals(circle: Str) -> List<Int> {
  site_lines = between(circle, "<title>", "</title>").lines()
  site_lines[1..].flat_map(line => {
    between(line, ": ", "\n").split(',').map(name => name.trim().to_int() else panic("an index"))
  })
}

test "the picture keeps the rules" (first: Animal, others: List<Animal>) {
  animals = herds.herd(first, others)
  network = Network.of(herds.survey_of(animals))
  picture = draw(network)

  circles = groups(picture, "variant")
  expect circles.flat_map(circle => named_animals(circle)).sorted()
    == List.filled_by(animals.size, animal => animal)

  var carrier_of = Map<Text, Animal>()
  for circle in circles {
    inside = named_animals(circle).map(index => animals[index])
    carrier_of[between(circle, "<title>", ":")] = inside[0]
    expect circle.count("\"slice\"") == Set.of(inside.map(animal => animal.site)).size
    expect circle.count("\"ring\"") == Int(inside.all(animal => animal.site != :captive))
  }

  links = groups(picture, "link")
  expect links.size == network.links.size
  for link in links {
    ticks = link.count("\"tick\"")
    expect ticks == between(link, "(", ")").words().count()
    a = carrier_of.get(between(link, "<title>", " to ")) else continue
    b = carrier_of.get(between(link, " to ", ":")) else continue
    expect ticks == herds.differences(animals, a, b)
  }

  inferred = groups(picture, "inferred")
  expect inferred.size == network.inferred_count()
  for node in inferred {
    expect node.contains("<polygon") and not node.contains("<circle") and not node.contains("slice")
  }
}

// Returns each point in text such as "M1,2 L3,4" or "1,2 3,4".
fn points_in(text: Str) -> List<Point> {
  text.words().map(word => {
    (x, y) = word.trim_chars(commands).cut(',')
    vec2(number(x), number(y else panic("no comma in {word}")))
  })
}

const commands = ascii_set("ML")

fn number(text: Str) -> F64 { text.to_float() else panic("{text} isn't a number") }

fn paths(group: Str, class: Str) -> List<Segment> {
  pieces = group.split_text("<path class=\"{class}\" d=\"").list()
  pieces[1..].map(piece => {
    [from, to] = points_in(piece.cut('"').0) else panic("a path has two ends")
    Segment { from, to }
  })
}

// Returns what each node hides, by its name. A ring is drawn first, and is the larger circle.
fn drawn_nodes(picture: Str) -> Map<Text, Disc> {
  var nodes = Map<Text, Disc>()
  for circle in groups(picture, "variant") {
    [x, y, radius] = ["cx", "cy", "r"].map(name => number(between(circle, " {name}=\"", "\"")))
      else panic("there are three")
    nodes[between(circle, "<title>", ":")] = Disc { center: vec2(x, y), radius }
  }

  for diamond in groups(picture, "inferred") {
    corners = points_in(between(diamond, "points=\"", "\""))
    center = (corners[0] + corners[2]) * 0.5
    nodes[between(diamond, "<title>", ":")] = Disc {
      center,
      radius: (corners[0] - center).length(),
    }
  }

  nodes
}

// The SVG's numbers have two decimal places.
fn is_at(a: Point, b: Point) -> Bool { (a - b).length() < 0.03 }

fn expect_countable_ticks(picture: Str) {
  nodes = drawn_nodes(picture)
  for link in groups(picture, "link") {
    (a, b) = (between(link, "<title>", " to "), between(link, " to ", ":"))
    [line] = paths(link, "line") else panic("a link has one line")
    expect is_at(line.from, nodes[a].center) and is_at(line.to, nodes[b].center)
    for name, disc in nodes {
      if name != a and name != b { expect line.intrusion(disc, 5.0) == 0.0 }
    }

    ticks = paths(link, "tick")
    middles = ticks.map(tick => (tick.from + tick.to) * 0.5)
    for index, tick in ticks {
      expect tick.crosses(line) and is_at(middles[index], line.nearest_to(middles[index]))
      expect (tick.from - line.nearest_to(tick.from)).length() > 4.9
      expect nodes.all((_, disc) => tick.intrusion(disc, 1.0) == 0.0)
      expect middles[..index].all(other => (other - middles[index]).length() > 5.9)
    }
  }
}

test "each link joins its own nodes, and its ticks can be counted" (
  first: Animal,
  others: List<Animal>,
) {
  expect_countable_ticks(draw(Network.of(herds.survey_of(herds.herd(first, others)))))
}

test "a long link has a tick for each change, and they can be counted" {
  changes = each(21, 25, 101, 300, 1200)
  picture = draw(network_of(">1|zoo\n{"A".repeat(changes)}\n>2|wild\n{"G".repeat(changes)}"))
  expect groups(picture, "link").map(link => paths(link, "tick").size) == [changes]
  expect_countable_ticks(picture)
}

// Draws variants that have these numbers of changes from an unsampled ancestor. One is captive.
fn star(changes: [Int]) -> Text {
  var text = ""
  for leaf, count in changes {
    (before, after) = (changes[..leaf].sum(), changes[leaf + 1..].sum())
    site = if leaf == 0 { "zoo" } else { "wild" }
    text.add(">{leaf}|{site}\n{"A".repeat(before)}{"C".repeat(count)}{"A".repeat(after)}\n")
  }

  draw(network_of(text))
}

// Strokes are up to 1.6 pixels wide, so those that are 2 apart have white between them.
fn are_apart(a: Segment, b: Segment) -> Bool {
  not a.crosses(b)
    and [a.from, a.to].all(end => (b.nearest_to(end) - end).length() > 2.0)
    and [b.from, b.to].all(end => (a.nearest_to(end) - end).length() > 2.0)
}

fn expect_own_ticks(picture: Str) {
  links = groups(picture, "link")
  strokes = links.map(link => paths(link, "line") + paths(link, "tick"))
  for own, link in links {
    for tick in paths(link, "tick") {
      for other in 0..links.size {
        expect other == own or strokes[other].all(stroke => are_apart(tick, stroke))
      }
    }
  }
}

test "the ticks of a star's links don't run together" { expect_own_ticks(star([3; 40])) }

type Changes = Int where 1 <= it <= 8

test "in a crowded picture, a tick touches only its own link" (changes: [Changes; 64]) {
  set_time_limit(120s)
  expect_own_ticks(star(changes.map(count => Int(count))))
}

// Returns how far a label's text is from a disc. Its letters average 5.4 pixels by 8.
fn label_gap(middle: Point, text: Str, disc: Disc) -> F64 {
  offset = disc.center - middle
  outside = vec2(offset.x.abs() - 2.7 * F64(text.size), offset.y.abs() - 4.0)
  outside.max(vec2(0.0, 0.0)).length() - disc.radius
}

fn expect_own_labels(picture: Str) {
  nodes = drawn_nodes(picture)
  ticks = groups(picture, "link").flat_map(link => paths(link, "tick"))
  labels = picture.split_text("<text class=\"label").list()
  expect labels.size == nodes.size + 1
  for label in labels[1..] {
    middle =
      vec2(number(between(label, " x=\"", "\"")), number(between(label, " y=\"", "\"")) - 4.0)
    text = between(label, ">", "<")
    nearest = nodes.keys().min_by(name => label_gap(middle, text, nodes[name]))
    expect nearest == text.cut(' ').0
    for tick in ticks {
      expect label_gap(middle, text, Disc { center: (tick.from + tick.to) * 0.5, radius: 5.0 })
        > 0.0
    }
  }
}

test "each label of a star is nearest to its own node" { expect_own_labels(star([1; 20])) }

test "each label is nearest to its own node" (first: Animal, others: List<Animal>) {
  expect_own_labels(draw(Network.of(herds.survey_of(herds.herd(first, others)))))
}

test "in a crowded picture, each label is nearest to its own node" (changes: [Changes; 30]) {
  expect_own_labels(star(changes.map(count => Int(count))))
}

// Returns the corners of the box around a text, given what follows the < of its tag.
fn text_box(tag: Str, style: Str) -> (Point, Point) {
  classes = between(tag, "class=\"", "\"").words().list()
  rules = classes.filter_map(class => style.cut_text(".{class} \{").1).map(rest => rest.cut('}').0)
  looks = rules.join(";")
  size = if looks.contains("font-size: ") {
    number(between(looks, "font-size: ", "px"))
  } else {
    number(between(style, "font: ", "px"))
  }

  widths = if looks.contains("bold") { fonts.bold } else { fonts.regular }
  width = size * F64(between(tag, ">", "<").bytes.sum(letter => widths[letter - ' '])) / 1000.0
  share_before = if looks.contains("anchor: end") {
    1.0
  } else if looks.contains("anchor: middle") {
    0.5
  } else {
    0.0
  }

  anchor = vec2(number(between(tag, " x=\"", "\"")), number(between(tag, " y=\"", "\"")))
  start = anchor - vec2(width * share_before, 0.0)
  (start - vec2(0.0, size), start + vec2(width, size / 4.0))
}

fn expect_text_fits(picture: Str) {
  page = between(picture, "viewBox=\"0 0 ", "\"").words().map(word => number(word))
  style = between(picture, "<style>", "</style>")
  var origins: List<Point> = [vec2(0.0, 0.0)]
  for tag in picture.split('<') {
    origin = origins[origins.size - 1]
    if tag.starts_with("g transform") {
      origins.push(origin + points_in(between(tag, "translate(", ")"))[0])
    } else if tag.starts_with("g ") {
      origins.push(origin)
    } else if tag.starts_with("/g>") {
      _ = origins.pop()
    } else if tag.starts_with("text ") {
      (low, high) = text_box(tag, style)
      expect origin.x + low.x >= 0.0 and origin.x + high.x <= page[0]
      expect origin.y + low.y >= 0.0 and origin.y + high.y <= page[1]
    }
  }
}

test "the warning about positions left out fits in a small picture" {
  picture = draw(network_of("""
    >c1|zoo
    AAAAAAAAAAAAAAAAAAAA
    >c2|zoo
    AAAAAAAAAANNNNNNNNNN
    >n1|North
    TAAAAAAAAACCCCCCCCCC
    """))
  expect picture.contains("Animals also differ at 10 of those left out.</text>")
  expect_text_fits(picture)
}

test "the longest headline fits in a small picture" {
  left_out = each(1, 4, 20_000)
  picture = draw(network_of(">1|zoo\nA{"A".repeat(left_out)}\n>2|wild\nA{"N".repeat(left_out)}"))
  expect picture.contains(" left out</text>")
  expect_text_fits(picture)
}

test "a table of many sites, or of long names, fits in the picture" {
  name = each("w", "WOMBAT GORGE ".repeat(12))
  wild = List.filled_by(each(1, 40), site => ">{site}|{name}{site}\nC\n")
  expect_text_fits(draw(network_of(">z|zoo\nA\n{wild.join("")}")))
}

test "no text runs off the picture" (first: Animal, others: List<Animal>) {
  expect_text_fits(draw(Network.of(herds.survey_of(herds.herd(first, others)))))
}

test "a circle's area and slices follow its animals" {
  circles = groups(draw(network_of(">1|zoo\nA\n>2|x\nA\n>3|x\nA\n>4|x\nA\n>5|x\nC")), "variant")
  expect circles.map(circle => copy between(circle.cut_text("outline").1 else "", " r=\"", "\""))
    == ["22.00", "11.00"]

  node = Node {
    shape: :circle(10.0, [1, 0, 3], none),
    disc: Disc { center: vec2(20.0, 20.0), radius: 10.0 },
  }

  parts = draw_node(node, [colors.rgb(1, 1, 1), colors.rgb(2, 2, 2), colors.rgb(3, 3, 3)])
  arc = "A10.00,10.00 0 0 1"
  expect between(parts[0].text(), "fill=\"", " Z")
    == "#010101\" d=\"M20.00,20.00 L20.00,10.00 {arc} 27.07,12.93 {arc} 30.00,20.00"
  expect between(parts[1].text(), "fill=\"", " Z")
    == "#030303\" d=\"M20.00,20.00 L30.00,20.00 {arc} 12.93,27.07 {arc} 20.00,10.00"
}

test "names can't add markup" {
  picture = draw(network_of(">a&b|zoo\nA\n>c\u{1}|<script>\nC"))
  expect picture.contains("a&amp;b") and picture.contains("&lt;script&gt;")
  expect not picture.contains("<script") and not picture.contains("\u{1}")
}

test "each node is labeled, with its count if it has several animals" {
  picture = draw(network_of(">1|zoo\nCAA\n>2|x\nCAA\n>3|x\nACA\n>4|x\nAAC"))
  for label in ["V1 (2)", "V2", "V3", "i1"] { expect picture.count(">{label}</text>") == 1 }
}

test "the heading and the title say that positions were left out" {
  picture = draw(network_of(">c1|zoo\nACGTACGT\n>c2|zoo\nACGTNNNN\n>n1|North\nACGTACGA"))
  headline = "Captivity holds every variant found, but 4 of 8 positions were left out"
  expect between(picture, "<title>", "</title>") == headline
  expect between(between(picture, "<text class=\"title\"", "</text>"), ">", "\n") == headline
}

test "the legend ranks the sites, each beside the color of its slices" {
  picture = draw(network_of(">1|zoo\nA\n>2|East\nA\n>3|West\nC\n>4|West\nC"))
  expect picture.contains(">1 of 2 variants is absent from captivity</text>")

  cells = picture.split_text(" cell\"").map(piece => copy between(piece, ">", "<"))
  expect cells[1..].join(" ") == "West East zoo 2 1 1 1 1 1 1 0 captive 1 0 -"

  // The legend's three swatches come first, and then V1's slices, zoo and East, and V2's, West.
  fills = picture.split_text("\"slice\" fill=").map(piece => copy piece.first_bytes(9))
  expect fills[1..4] == [fills[6], fills[5], fills[4]]
  expect Set.of(fills[1..4]).size == 3
}

test "a circle's count has commas from 1,000, but the table's doesn't" {
  picture = draw(network_of(List.filled_by(1000, animal => ">{animal}|zoo\nA\n").join("")))
  expect picture.contains(">V1 (1,000)</text>") and picture.contains("<title>V1: 1,000 animals")
  expect picture.contains(">1000</text>")
}

test "the heading and the table say what was set aside, and fit in the picture" {
  picture = draw(network_of(">1|East\nNNC\n>2|West\nNAA\n>3|zoo\nAAA", limit: 1))
  expect between(picture, "<title>", "</title>")
    == "Captivity holds every variant found, but 1 of 3 positions was left out"
      + " and 1 of 3 animals was set aside"
  notes = picture.split_text("\"note\"").map(piece => copy between(piece, ">", "<"))
  expect notes[2..] == [
    "Joining every variant takes 0 changes.",
    "Set aside: 1 of 3 animals, 1 fitting no variant.",
  ]

  cells = picture.split_text(" cell\"").map(piece => copy between(piece, ">", "<"))
  expect cells[1..].join(" ") == "East West zoo 0 1 1 0 1 1 0 0 captive 0 0 - 1 0 0"
  expect picture.contains(">Set aside</text>")
  expect_text_fits(picture)
}

test "setting a site's animals aside changes no site's color" {
  input = ">1|East\nNA\n>2|West\nAA\n>3|zoo\nAA"
  [whole, limited] = [draw(network_of(input)), draw(network_of(input, limit: 0))].map(picture => {
    picture.split_text("\"slice\" fill=").map(piece => copy piece.first_bytes(9))
  }) else panic("there are two")

  // The three swatches come first, and then the one circle's slices, which lose East's.
  expect limited[1..] == whole[1..4] + whole[5..]
}

test "a ring is solid just when no captive animal could carry its variant" (
  first: [Read; 5],
  others: List<Read>,
) {
  (animals, limit) = (patchy.specimens(first, others), each(0..=4))
  outcome = patchy.at_limit(animals, limit) else return
  picture = draw(network_of(patchy.fasta_of(animals), limit: limit))
  circles = groups(picture, "variant")
  expect circles.size == outcome.variants().size
  for rank, carriers in outcome.variants() {
    is_absent = not carriers.any(animal => animal.is_captive())
    holders = animals.filter(animal => animal.is_captive() and outcome.fits(animal, carriers[0]))
    is_doubtful = is_absent and not holders.is_empty()
    expect circles[rank].count("\"ring\"") == Int(is_absent)
    expect circles[rank].count("stroke-dasharray") == Int(is_doubtful)

    var summary = "V{rank + 1}: {carriers.size.with_noun("animal")}"
    if is_absent { summary.add(", absent from captivity") }
    if is_doubtful {
      summary.add(", but may be held by {holders.map(one => one.name).join(", ")}")
    }

    expect between(circles[rank], "<title>", "\n") == summary
  }

  expect picture.contains("set aside may have it</text>")
    == circles.any(circle => circle.contains("stroke-dasharray"))
  expect_text_fits(picture)
}

test "the key explains a dashed ring" {
  picture = draw(network_of(">z|zoo\nA\n>b|zoo\nM\n>a|zoo\nY\n>c|x\nC\n>g|x\nG\n>n|x\nN", limit: 0))
  [_, doubtful, missing] = groups(picture, "variant") else panic("there are three variants")
  expect doubtful.contains("but may be held by b, a\n") and doubtful.contains("stroke-dasharray")
  expect missing.contains("\"ring\"") and not missing.contains("stroke-dasharray")

  meaning = between(picture, "stroke-dasharray", "</text>")
  expect meaning.ends_with(">Absent, but a captive animal set aside may have it")

  // Each ring is 33.6 pixels across, with its stroke, and the two mustn't touch.
  entries = picture.split_text("\"meaning\"").list()
  heights = entries[2..4].map(entry => number(between(entry, " y=\"", "\"")))
  expect heights[1] - heights[0] > 36.0
}
