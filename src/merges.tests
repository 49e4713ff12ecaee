import ./fasta

fn listed(values: [Str]) -> List<Merge> {
  values.map(value => Merge.read(value) else panic("that's a merge"))
}

expect Merge.read("Gorge East=Gorge") == Merge { from: "Gorge East", to: "Gorge" }
expect Merge.read("plot=7=Salt Flats") == Merge { from: "plot=7", to: "Salt Flats" }
expect Merge.read(" red  gorg\t=\u{a0}RED GORGE ") == Merge { from: "red  gorg", to: "RED GORGE" }

test "a merge needs two names that can be seen" {
  expect Merge.read(each("", "a", "=", "a=", "=b", "a= ", "\u{a0}=b", "a=\u{200b}", "a=b=")) is none
}

expect are_independent([]) and are_independent(listed(["a=c", "b=C", "d=e"]))

test "no site is a FROM twice, or both a FROM and a TO" {
  other = each("red gorge=Hills", "RED  GORGE=x", "x=red\u{a0}gorge", "HILLS=x", "x=X")
  expect not are_independent(listed(["Red Gorge=Hills", other]))
  expect not are_independent(listed([other, "y=z", "Red Gorge=Hills"]))
}

// Returns the site of each animal after merging.
fn merged(sites: [Str], values: [Str]) -> List<Text> {
  var text = ""
  for animal, site in sites { text.add(">{animal}|{site}\nA\n") }
  merges = Merges.of(listed(values), fasta.parse(text).samples)
  sites.map(site => merges.apply(site))
}

expect merged(["a", "b"], []) == ["a", "b"]
expect merged(["a b", "c", "A\u{a0}B"], ["a  B=d"]) == ["d", "c", "d"]

test "a TO keeps its first spelling in the input, or else the first that it was given" {
  expect merged(["a", "Hills", "HILLS"], ["a=hills"]) == ["Hills", "Hills", "HILLS"]
  expect merged(["a", "b"], ["b=Zoos", "a=zoos"]) == ["Zoos", "Zoos"]
}

expect merged(["a", "b"], ["a=x", "North=x", "South=x"]) fails NoSuchSite { name: "North" }
