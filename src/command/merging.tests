// Counting one site as another with --merge, and the merges that are refused.
import server/scenarios { CommandResult, run_command }
import ../main { refusal, with_tool }
import ../patchy { Origin, Read, Specimen }

const trap_lines = ">g1|Gorge East\nACGA\n>c1|Captive\nACGT\n>g2|Gorge West\nACGA\n>h1|Hills\nTCGT\n>g3|Gorge West\nACGT\n"

test "merged sites have one row, and a variant that only they have is counted there"
    with scenarios {
  options = "--merge 'Gorge East=Gorge' --merge 'Gorge West=Gorge' --report"
  stdout = """
    2 of 3 variants are absent from captivity.
    5 animals, compared at the 4 of 4 positions known in every sample.
    Joining every variant takes 2 changes.

    Site     Animals  Variants  Not in captivity  Only here
    Gorge          3         2                 1          1
    Hills          1         1                 1          1
    Captive        1         1           captive          -

    Variants
      V1: 2 animals, absent from captivity
        Gorge: g1, g2
      V2: 2 animals
        Captive: c1
        Gorge: g3
      V3: 1 animal, absent from captivity
        Hills: h1

    Links
      V1 to V2: 1 change (A4T)
      V2 to V3: 1 change (A1T)

    """
  with_tool(() => {
    expect run_command(options, input: trap_lines) == CommandResult { stdout }
  })
}

test "a merge keeps the input's spelling of TO, and its last = divides the names" with scenarios {
  input = ">r1|Red Gorg\nAACC\n>r2|Red Gorge\nAACC\n>c1|Captive\nAACT\n>p1|plot=7\nGACT\n"
  options = "--merge 'red gorg = RED GORGE' --merge 'plot=7=Salt Flats' --report"
  stdout = """
    2 of 3 variants are absent from captivity.
    4 animals, compared at the 4 of 4 positions known in every sample.
    Joining every variant takes 2 changes.

    Site        Animals  Variants  Not in captivity  Only here
    Red Gorge         2         1                 1          1
    Salt Flats        1         1                 1          1
    Captive           1         1           captive          -

    Variants
      V1: 2 animals, absent from captivity
        Red Gorge: r1, r2
      V2: 1 animal
        Captive: c1
      V3: 1 animal, absent from captivity
        Salt Flats: p1

    Links
      V1 to V2: 1 change (C4T)
      V2 to V3: 1 change (A1G)

    """
  with_tool(() => {
    expect run_command(options, input: input) == CommandResult { stdout }
  })
}

test "a new name is spelled as first given, and --captive takes it" with scenarios {
  input = ">z1|Zoo A\nACGT\n>n1|North\nACGT\n>z2|Zoo B\nACGA\n>n2|North\nACGA\n>n3|North\nCCGA\n"
  options = "--merge 'Zoo B=Zoos' --merge 'Zoo A=zoos' -c zoos --report"
  stdout = """
    1 of 3 variants is absent from captivity.
    5 animals, compared at the 4 of 4 positions known in every sample.
    Joining every variant takes 2 changes.

    Site   Animals  Variants  Not in captivity  Only here
    North        3         3                 1          1
    Zoos         2         2           captive          -

    Variants
      V1: 2 animals
        Zoos: z2
        North: n2
      V2: 2 animals
        Zoos: z1
        North: n1
      V3: 1 animal, absent from captivity
        North: n3

    Links
      V1 to V2: 1 change (A4T)
      V1 to V3: 1 change (A1C)

    """
  with_tool(() => {
    expect run_command(options, input: input) == CommandResult { stdout }
  })
}

test "animals that are set aside count under the merged site" with scenarios {
  input = ">c1|Captive\nACGT\n>g1|Gorge East\nACGA\n>g2|Gorge West\nNNGA\n"
  options = "--merge 'Gorge East=Gorge' --merge 'Gorge West=Gorge' --max-unknown 0 --report"
  stdout = """
    1 of 2 variants is absent from captivity.
    2 animals, compared at the 4 of 4 positions known in every sample.
    Joining every variant takes 1 change.
    Set aside: 1 of 3 animals.

    Site     Animals  Variants  Not in captivity  Only here  Set aside
    Gorge          1         1                 1          1          1
    Captive        1         1           captive          -          0

    Variants
      V1: 1 animal, absent from captivity
        Gorge: g1
      V2: 1 animal
        Captive: c1

    Links
      V1 to V2: 1 change (A4T)

    Set aside
      g2 (Gorge): 2 unknown, fits V1

    """
  with_tool(() => {
    expect run_command(options, input: input) == CommandResult { stdout }
  })
}

test "--reads names the merged site" with scenarios {
  input = ">c1|Captive\nACGT\n>g1|Gorge East\nACGA\n>g2|Gorge West\nNNGA\n"
  options = "--merge 'Gorge East=Gorge' --merge 'Gorge West=Gorge' --reads"
  stdout = """
    Limit  Animals  Positions  Variants  Not in captivity
        0        2          4         2                 1
        2        3          2         2                 1

    Reads
      g2 (Gorge): 2 unknown

    """
  with_tool(() => {
    expect run_command(options, input: input) == CommandResult { stdout }
  })
}

test "a FROM with no samples is refused by name, ahead of other mistakes" with scenarios {
  refused = refusal(1, "no sample is from \"Gorge North\", so it can't be merged")
  options = "--merge 'Gorge North=Gorge' {each("--report", "--reads", "-c Gorge")}"
  with_tool(() => {
    expect run_command(options, input: each(trap_lines, ">c1|Captive\nN\n")) == refused
  })
}

test "a merge that's malformed, repeated or chained is a bad option" with scenarios {
  options = each(
    "--merge 'Gorge East=Gorge West' --merge 'gorge west=Hills'",
    "--merge 'Gorge East'",
    "--merge ' =Hills'",
    "--merge 'Hills= '",
    "--merge Hills=Gorge --merge HILLS=Gorge",
    "--merge Hills=hills",
  )
  with_tool(() => {
    outcome = run_command("{options} --report", input: trap_lines)
    expect outcome.exit_code == 2 and outcome.stdout == ""
    expect outcome.stderr.contains("--merge")
  })
}

fn merged_away(from: Str, to: Str) -> CommandResult {
  refusal(1, "\"{from}\" was merged into \"{to}\", and --captive takes the names after merging")
}

test "--captive doesn't take a name that's merged away" with scenarios {
  with_zoo = ">z1|Zoo\nACGT\n>c1|Captive\nACGT\n>n1|North\nACGA\n"
  with_tool(() => {
    expect run_command("herd.fasta --merge South=Zoo -c South") == merged_away("South", "Zoo")
    expect run_command("herd.fasta --merge Captive=Zoo") == merged_away("Captive", "Zoo")
    expect run_command("--merge Zoo=Captive -c zoo --report", input: with_zoo)
      == merged_away("Zoo", "Captive")
    expect run_command("--merge Captive=Zoo --reads", input: ">c1|Captive\nACGT\n>n1|North\nACGA\n")
      == merged_away("Captive", "Zoo")
  })
}

test "that refusal spells the names as --merge does, and not as the input does" with scenarios {
  with_tool(() => {
    expect run_command("herd.fasta --merge North=Hills --merge 'SOUTH = captive' -c south")
      == merged_away("SOUTH", "captive")
  })
}

test "no merge puts a ring on a variant that the site named captive holds" with scenarios {
  with_tool(() => {
    expect run_command("herd.fasta --merge Captive=north -c South") == refusal(
      1,
      "merging \"captive\" into \"North\" would put a ring on a variant that captivity holds:"
        + " name \"North\" with --captive",
    )
    expect run_command("herd.fasta --merge Captive=north -c North").stdout
      .contains("2 of 3 variants are absent")
  })
}

test "a merge can't ring a captive variant, even if the zoo has the wild site's" with scenarios {
  input = ">c1|Captive\nACGA\n>z1|Zoo\nACGT\n>n1|North\nACGT\n"
  with_tool(() => {
    expect run_command("--merge Captive=North -c Zoo --report", input: input) == refusal(
      1,
      "merging \"captive\" into \"North\" would put a ring on a variant that captivity holds:"
        + " name \"North\" with --captive",
    )
  })
}

test "--reads has no counts at a limit where a merge would be refused" with scenarios {
  input = ">z1|Zoo\nACGT\n>c1|Captive\nACGA\n>n1|North\nTCGN\n"
  stdout = """
    Limit  Animals  Positions  Variants  Not in captivity
        0        -          -         -                 -
        1        3          3         2                 1

    Reads
      n1 (North): 1 unknown

    """
  with_tool(() => {
    expect run_command("--merge Captive=North -c Zoo --reads", input: input)
      == CommandResult { stdout }
  })
}

// Keeps those of the drawn merges that are allowed: each FROM has samples, and none is chained.
fn allowed_merges(animals: [Specimen], drawn: [(Origin, Origin?)]) -> Map<Text, Text> {
  var targets = Map<Text, Text>()
  for (site, target) in drawn {
    (from, to) = (site.name, target?.name else "park")
    is_chained = from == to or targets.has(to) or targets.values().has(from)
    if animals.any(animal => animal.site == site) and not is_chained { targets[from] = to }
  }

  targets
}

fn merge_options(targets: Map<Text, Text>) -> Text {
  targets.map((from, to) => "--merge {from.upper_ascii()}={to}").join(" ")
}

// Whether a kept animal whose header says "captive" has a variant that none at these sites has.
fn would_ring_a_captive(animals: [Specimen], limit: Int, is_captive: fn(Origin) -> Bool) -> Bool {
  good = animals.filter(animal => animal.unknowns() <= limit)
  compared = [0, 1, 2, 3].filter(at => good.all(animal => "ACGT".has(animal.letters[at])))
  groups = animals.group_by(animal => compared.map(at => animal.letters[at]))
  groups.any((letters, carriers) => {
    letters.all(letter => "ACGT".has(letter))
      and carriers.any(animal => animal.site == :captive)
      and not carriers.any(animal => is_captive(animal.site))
  })
}

test "merging gives what editing the headers does, unless that rings a captive variant" (
  first: [Read; 5],
  others: List<Read>,
  drawn: [(Origin, Origin?); 3],
) with scenarios {
  animals = patchy.specimens(first, others)
  targets = allowed_merges(animals, drawn)
  input = patchy.fasta_of(animals)
  var edited = copy input
  for from, to in targets { edited = edited.replace("|{from}\n", "|{to}\n") }

  zoo = targets.get("zoo") else "zoo"
  with_tool(() => {
    for (mode, limit) in [
      ("", 4),
      ("--report", 4),
      ("--max-unknown 1", 1),
      ("--report --max-unknown 0", 0),
    ] {
      merged = run_command("-c {zoo} {mode} {merge_options(targets)}", input: input)
      by_hand = run_command("-c {zoo} {mode}", input: edited)
      is_clash = would_ring_a_captive(animals, limit, site => {
        [zoo, "captive"].has(targets.get(site.name) else site.name)
      })

      if by_hand.exit_code == 0 and is_clash {
        expect merged.exit_code == 1 and merged.stdout == ""
        expect merged.stderr.contains("would put a ring on a variant that captivity holds")
      } else {
        expect merged == by_hand
      }
    }

    // With its new site captive too, the site named captive can lose nothing.
    captive = targets.get("captive") else zoo
    expect run_command("-c {zoo} -c {captive} --reads {merge_options(targets)}", input: input)
      == run_command("-c {zoo} -c {captive} --reads", input: edited)
  })
}
