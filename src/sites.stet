// Finds the sites that the samples come from, and marks the captive ones.
import ./fasta { Sample }
import ./merges { Merges }
import ./names

// The site of this name is captive, whichever others are.
pub const always_captive = "captive"

// `name` is spelled as in the site's first sample, or as in a merge if it has none of its own.
pub data Site { name: Text, is_captive: Bool }

// `of_animal` has each sample's index in `list`.
pub type Sites { pub readonly list: List<Site>, pub readonly of_animal: List<Size> }
  claim every site in @of_animal { site < @list.size }
  claim every site in 0..@list.size { @of_animal.has(site) }
  claim has_distinct_names(@list)

// No site is listed twice, which would split its animals between two rows and two slices.
spec fn has_distinct_names(sites: [Site]) -> Bool {
  every a in 0..sites.size {
    every b in 0..a { names.key(sites[a].name) != names.key(sites[b].name) }
  }
}

// Names are matched by their keys, or an animal at "zoo" would count as wild beside "Zoo".
pub fn Sites.of(samples: [Sample], captive_names: [Text], merges: Merges) -> Sites {
  claim result.of_animal.size == samples.size
  claim every sample in samples { merges.apply(sample.site) returns _ }
  claim every animal, sample in samples {
    names.key(result.list[result.of_animal[animal]].name) == names.key(merges.apply(sample.site))
  }

  claim every site in result.list {
    site.is_captive
      == (names.key(site.name) == names.key("captive")
        or any name in captive_names { names.key(name) == names.key(site.name) })
  }

  captive_keys = captive_names.map(name => names.key(name))
  var list = List<Site>(), of_animal = List<Size>(), indexes = Map<Text, Size>()
  for animal, sample in samples {
    invariant of_animal.size == animal
    invariant every name, site in indexes {
      site < list.size and names.key(list[site].name) == name
    }

    invariant every site in list { indexes.has(names.key(site.name)) }
    invariant every done, site in of_animal {
      site < list.size and names.key(list[site].name) == names.key(merges.apply(samples[done].site))
    }

    site_name = merges.apply(sample.site)
    key = names.key(site_name)
    if not indexes.has(key) {
      indexes[key] = list.size
      is_captive = key == names.key(always_captive) or captive_keys.has(key)
      list.push(Site { name: site_name, is_captive })
    }

    of_animal.push(indexes[key])
  }

  Sites { list, of_animal }
}

pub fn Sites.has(self, name: Str) -> Bool {
  @list.any(site => names.key(site.name) == names.key(name))
}

pub fn Sites.is_captive(self, animal: Size) -> Bool { @list[@of_animal[animal]].is_captive }

// Returns how many of these animals are at each site.
pub fn Sites.shares(self, animals: [Size]) -> List<Size> {
  claim @are_shares(result, animals)

  var shares = List.filled(@list.size, Size(0))
  for animal in animals { shares[@of_animal[animal]] += 1 }
  shares
}

pub spec fn Sites.are_shares(self, shares: [Size], animals: [Size]) -> Bool {
  shares.size == @list.size
    and shares.sum() == animals.size
    and every site, share in shares { share == animals.count(each => @of_animal.get(each) == site) }
}
