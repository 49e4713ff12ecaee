// What --merge asks for: that the animals at one site count as being from another.
import unicode
import ./fasta { Sample }
import ./names

pub data Merge { from: Text, to: Text }

Merge is Shown {
  fn text(self) -> Text { "{@from}={@to}" }
}

pub Merge is FromText {
  misfit = "has to be FROM=TO, and neither name may be blank"

  fn read(text: Str) -> Merge? {
    (before, after) = text.cut_last('=')
    from = unicode.trim(before)
    to = unicode.trim(try after)
    if names.key(from).is_empty() or names.key(to).is_empty() { return none }
    Merge { from, to }
  }
}

// Whether no site is given twice as a FROM, or as both a FROM and a TO.
pub fn are_independent(given: [Merge]) -> Bool {
  claim result == every a in 0..given.size {
    (every b in 0..a { names.key(given[a].from) != names.key(given[b].from) })
      and every other in given { names.key(given[a].to) != names.key(other.from) }
  }

  var sources = Set<Text>()
  for done, merge in given {
    invariant every other in given[..done] { sources.has(names.key(other.from)) }
    invariant every source in sources {
      any other in given[..done] { names.key(other.from) == source }
    }

    invariant every a in 0..done {
      every b in 0..a { names.key(given[a].from) != names.key(given[b].from) }
    }

    key = names.key(merge.from)
    if sources.has(key) { return false }
    sources.add(key)
  }

  not given.any(merge => sources.has(names.key(merge.to)))
}

// `shown` is the merge's TO as it's to be shown.
data Target { given: Merge, shown: Text }

// `targets` are by the key of their FROM.
pub type Merges { targets: Map<Text, Target> = Map() }

pub data NoSuchSite { name: Text }

pub fn NoSuchSite.message(self) -> Text { "no sample is from \"{@name}\", so it can't be merged" }

pub fn Merges.of(given: [Merge], samples: [Sample]) -> Merges {
  require are_independent(given)
  claim fails == any merge in given {
    every sample in samples { names.key(sample.site) != names.key(merge.from) }
  }

  claim if succeeds {
    every sample in samples { follows(given, sample.site, result.apply(sample.site)) }
  }

  if given.is_empty() { return Merges {} }

  var spellings = Map<Text, Text>()
  for done, sample in samples {
    invariant every key, name in spellings {
      names.key(name) == key and any other in samples[..done] { names.key(other.site) == key }
    }

    invariant every other in samples[..done] { spellings.has(names.key(other.site)) }

    _ = spellings.get_or_insert(names.key(sample.site), sample.site)
  }

  if given.first_where(merge => not spellings.has(names.key(merge.from))) is some(merge) {
    fail NoSuchSite { name: merge.from }
  }

  // A TO keeps its first spelling in the input, or else the first that it was given.
  var targets = Map<Text, Target>()
  for done, merge in given {
    invariant every key, name in spellings { names.key(name) == key }
    invariant every key, _ in targets {
      any other in given[..done] { names.key(other.from) == key }
    }

    invariant every other in given[..done] {
      targets.get(names.key(other.from)) is some(target)
        and names.key(target.shown) == names.key(other.to)
    }

    shown = spellings.get_or_insert(names.key(merge.to), merge.to)
    targets[names.key(merge.from)] = Target { given: merge, shown }
  }

  Merges { targets }
}

// Whether an animal whose header says `site` belongs at `counted`, after these merges.
pub spec fn follows(given: [Merge], site: Str, counted: Str) -> Bool {
  (every merge in given {
    if names.key(merge.from) == names.key(site) { names.key(counted) == names.key(merge.to) }
  }) and (counted == site or any merge in given { names.key(merge.from) == names.key(site) })
}

// Returns the site that an animal counts as being from, if its header says `site`.
pub fn Merges.apply(self, site: Str) -> Text {
  if @targets.is_empty() { return site }
  @targets.get(names.key(site))?.shown else site
}

// Returns the merge whose FROM is `site`, as it was given.
pub fn Merges.with_from(self, site: Str) -> Merge? { @targets.get(names.key(site))?.given }
