// Slow and obvious answers, written from the spec. They call none of the program's code.

// Few letters and positions, so that ties and shortcuts are common.
pub type Letter = a | c | g
pub type Word = [Letter; 5]

// Returns the words as sequences, without repeats.
pub fn sequences(words: [Word]) -> List<List<u8>> {
  var distinct = List<List<u8>>()
  for word in words {
    distinct.push_unique(word.map(letter => letter.name.upper_ascii()[0]))
  }

  distinct
}

pub fn distance(a: [u8], b: [u8]) -> Int {
  var count = 0
  for position, letter in a {
    if letter != b[position] { count += 1 }
  }

  count
}

// Returns the least total length of links that join all the points. If `forced` is given, that pair
// has to be one of the links. It takes the shortest links first, and skips any that make a loop.
// The points in `joined` count as joined to each other already, at no cost.
pub fn shortest_length(points: [List<u8>], forced: (Int, Int)? = none, joined: [Int] = []) -> Int {
  var pairs = List<(Int, Int)>()
  for a in 0..points.size {
    for b in 0..a { pairs.push((a, b)) }
  }

  pairs.sort_by(((a, b)) => distance(points[a], points[b]))
  if forced is some(pair) { pairs.insert(0, pair) }

  var islands =
    List.filled_by(points.size, point => if joined.has(point) { joined[0] } else { point })
  var length = 0
  for (a, b) in pairs {
    (kept, merged) = (islands[a], islands[b])
    if kept == merged { continue }
    islands = islands.map(island => if island == merged { kept } else { island })
    length += distance(points[a], points[b])
  }

  length
}
