// What --merge asks for: that the animals at one site count as being from another.
import unicode
import ./fasta { Sample }
import ./names

pub data Merge { from: Text, to: Text }

Merge is Shown {
  fn text(self) -> Text { "{@from}={@to}" }
}

pub Merge is FromText {
  misfit = "has to be FROM=TO, and neither name may be blank"

  fn read(text: Str) -> Merge? {
    (before, after) = text.cut_last('=')
    from = unicode.trim(before)
    to = unicode.trim(try after)
    if names.key(from).is_empty() or names.key(to).is_empty() { return none }
    Merge { from, to }
  }
}

// Whether no site is given twice as a FROM, or as both a FROM and a TO.
pub fn are_independent(given: [Merge]) -> Bool {
  sources = Set.of(given.map(merge => names.key(merge.from)))
  sources.size == given.size and not given.any(merge => sources.has(names.key(merge.to)))
}

// `targets` has each TO as it's to be shown, by the key of its FROM.
pub type Merges { targets: Map<Text, Text> = Map() }

pub const no_merges = Merges {}

pub data NoSuchSite { name: Text }

pub fn NoSuchSite.message(self) -> Text { "no sample is from \"{@name}\", so it can't be merged" }

pub fn Merges.of(given: [Merge], samples: [Sample]) -> Merges {
  require are_independent(given)

  if given.is_empty() { return no_merges }

  var spellings = Map<Text, Text>()
  for sample in samples {
    _ = spellings.get_or_insert(names.key(sample.site), sample.site)
  }

  if given.first_where(merge => not spellings.has(names.key(merge.from))) is some(merge) {
    fail NoSuchSite { name: merge.from }
  }

  // A TO keeps its first spelling in the input, or else the first that it was given.
  var targets = Map<Text, Text>()
  for merge in given {
    targets[names.key(merge.from)] = spellings.get_or_insert(names.key(merge.to), merge.to)
  }

  Merges { targets }
}

// Returns the site that an animal counts as being from, if its header says `site`.
pub fn Merges.apply(self, site: Str) -> Text {
  if @targets.is_empty() { return site }
  @targets.get(names.key(site)) else site
}
