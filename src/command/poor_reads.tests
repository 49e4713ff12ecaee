// Setting animals aside with --max-unknown, and choosing the limit with --reads.
import server/scenarios { CommandResult, run_command }
import ../main { refusal, with_tool }
import ../patchy { Read }

test "animals that are set aside are reported, with the variants that they fit" with scenarios {
  input = ">c1|Captive\nACGTACGT\n>c2|Captive\nACGTACNN\n>c3|Captive\nACGT??RW\n>n1|North\nACGTACGT\n>n2|North\nACGTACGA\n>s1|South\nACGTACCT\n>s2|South\nTCGTACGT\n>e1|East\nGCGTAC--\n"
  stdout = """
    3 of 4 variants are absent from captivity.
    5 animals, compared at the 8 of 8 positions known in every sample.
    Joining every variant takes 3 changes.
    Set aside: 3 of 8 animals, 1 fitting no variant.

    Site     Animals  Variants  Not in captivity  Only here  Set aside
    South          2         2                 2          2          0
    North          2         2                 1          1          0
    East           0         0                 0          0          1
    Captive        1         1           captive          -          2

    Variants
      V1: 2 animals
        Captive: c1
        North: n1
      V2: 1 animal, absent from captivity, but may be held by c2
        South: s1
      V3: 1 animal, absent from captivity, but may be held by c2, c3
        North: n2
      V4: 1 animal, absent from captivity
        South: s2

    Links
      V1 to V2: 1 change (G7C)
      V1 to V3: 1 change (T8A)
      V1 to V4: 1 change (A1T)

    Set aside
      c3 (Captive): 4 unknown, fits V1, V3
      c2 (Captive): 2 unknown, fits V1, V2, V3
      e1 (East): 2 unknown, fits no variant

    """
  with_tool(() => {
    expect run_command("--report --max-unknown 0", input: input) == CommandResult { stdout }
  })
}

test "an animal over the limit is kept if it costs no position" with scenarios {
  input = ">c1|Captive\nNNGTACGT\n>n1|North\nACGTACNN\n>n2|North\nNNGAACGN\n"
  stdout = """
    1 of 2 variants is absent from captivity.
    3 animals, compared at the 4 of 8 positions known in every sample.
    Joining every variant takes 1 change.

    Site     Animals  Variants  Not in captivity  Only here
    North          2         2                 1          1
    Captive        1         1           captive          -

    Variants
      V1: 2 animals
        Captive: c1
        North: n1
      V2: 1 animal, absent from captivity
        North: n2

    Links
      V1 to V2: 1 change (T4A)

    """
  with_tool(() => {
    expect run_command("--report --max-unknown 2", input: input) == CommandResult { stdout }
  })
}

test "an animal that's set aside brings no all-clear" with scenarios {
  input = ">c1|Captive\nACGT\n>n1|North\nACGT\n>n2|North\nACRT\n"
  stdout = """
    Captivity holds every variant found, but 1 of 3 animals was set aside.
    2 animals, compared at the 4 of 4 positions known in every sample.
    Joining every variant takes 0 changes.
    Set aside: 1 of 3 animals.

    Site     Animals  Variants  Not in captivity  Only here  Set aside
    North          1         1                 0          0          1
    Captive        1         1           captive          -          0

    Variants
      V1: 2 animals
        Captive: c1
        North: n1

    Set aside
      n2 (North): 1 unknown, fits V1

    """
  with_tool(() => {
    expect run_command("--report --max-unknown 0", input: input) == CommandResult { stdout }
  })
}

test "the headline gives both the positions left out and the animals set aside" with scenarios {
  input = ">z1|Zoo\nACGTACGN\n>p1|Park\nNNNNNNNN\n>n1|North\nACGTACGT\n>n2|North\nYCGTAC-T\n"
  stdout = """
    Captivity holds every variant found, but 1 of 8 positions was left out and 2 of 4 animals were set aside.
    2 animals, compared at the 7 of 8 positions known in every sample.
    Joining every variant takes 0 changes.
    Set aside: 2 of 4 animals, 1 fitting no variant.

    Site   Animals  Variants  Not in captivity  Only here  Set aside
    North        1         1                 0          0          1
    Park         0         0           captive          -          1
    Zoo          1         1           captive          -          0

    Variants
      V1: 2 animals
        Zoo: z1
        North: n1

    Set aside
      p1 (Park): 8 unknown, fits V1
      n2 (North): 2 unknown, fits no variant

    """
  with_tool(() => {
    expect run_command("--report -c zoo -c park --max-unknown 1", input: input)
      == CommandResult { stdout }
  })
}

test "a limit that keeps no captive animal is refused" with scenarios {
  with_tool(() => {
    expect run_command("--report --max-unknown 1", input: ">c1|Captive\nACNN\n>n1|North\nACGT\n")
      == refusal(1, "every captive animal would be set aside: use --reads to choose a higher limit")
  })
}

test "a limit has to be a whole number from 0" with scenarios {
  with_tool(() => {
    outcome =
      run_command("herd.fasta --max-unknown{each("", "=", " -1", " 1.5", " two", " 1,000", " 5%")}")
    expect outcome.exit_code == 2 and outcome.stdout == ""
    expect outcome.stderr.contains("--max-unknown")
  })
}

test "a limit that sets no animal aside changes nothing" (first: [Read; 5], others: List<Read>)
    with scenarios {
  animals = patchy.specimens(first, others)
  input = patchy.fasta_of(animals)
  with_tool(() => {
    for limit in [0, 1, 2, 3, 4, Int.max_value()] {
      outcome = patchy.at_limit(animals, limit) else continue
      if not outcome.set_aside.is_empty() { continue }
      for options in ["-c zoo", "-c zoo --report"] {
        limited = run_command("{options} --max-unknown {limit}", input: input)
        expect limited.exit_code == 0 and limited == run_command(options, input: input)
      }
    }
  })
}

const poorly_read = ">c1|Captive\nACGTACGT\n>c2|Captive\nNNGTACGT\n>n1|North\nACGTACGT\n>n2|North\nACGTACGA\n>n3|North\nACGAACGN\n>s1|South\nTCGTACGT\n>s2|South\n--GTACGT\n>s3|South\nACGTACGC\n>e1|East\nNNNNNNNN\n"

test "--reads shows what each limit yields, and names the poor reads" with scenarios {
  stdout = """
    Limit  Animals  Positions  Variants  Not in captivity
        0        5          8         4                 3
        1        6          7         3                 2
        2        8          5         2                 1
        8        -          -         -                 -

    Reads
      e1 (East): 8 unknown
      c2 (Captive): 2 unknown
      s2 (South): 2 unknown
      n3 (North): 1 unknown

    """
  with_tool(() => {
    expect run_command("--reads", input: poorly_read) == CommandResult { stdout }
  })
}

test "a run with nothing to compare suggests --reads" with scenarios {
  with_tool(() => {
    outcome = run_command(each("", "--report", "--max-unknown 8"), input: poorly_read)
    expect outcome == refusal(
      1,
      "no position is known in every sample, so there's nothing to compare:"
        + " use --reads to choose a limit for --max-unknown",
    )
  })
}

test "--reads can't be used with a limit or a report" with scenarios {
  options = each("--max-unknown 1", "--max-unknown 0", "--report")
  with_tool(() => {
    outcome = run_command("--reads {options}", input: ">c1|Captive\nACGT\n>n1|North\nACGT\n")
    expect outcome.exit_code == 2 and outcome.stdout == ""
    expect outcome.stderr.contains("--reads can't be used with")
  })
}

test "--reads refuses other mistakes, even if no limit leaves a position" with scenarios {
  with_tool(() => {
    expect run_command("--reads", input: ">a|x\nAZ") == refusal(1, "line 2: 'Z' isn't a DNA letter")
    expect run_command("--reads", input: ">a|x\nN")
      == refusal(1, "no sample is from \"captive\": name each captive site with --captive")
    expect run_command("--reads -c Nort", input: poorly_read)
      == refusal(1, "no sample is from \"Nort\": name each captive site with --captive")
  })
}

// Returns what a report shows: its animals, positions, variants and absent variants.
fn counts_in(report: Str) -> Text {
  words = report.lines()[1].words().list()
  circles = report.lines().filter(line => line.starts_with("  V") and line.contains(" animal"))
  "{words[0]} {words[5]} {circles.size} {circles.count(line => line.contains("absent"))}"
}

test "each row of --reads agrees with a run at that limit" (first: [Read; 5], others: List<Read>)
    with scenarios {
  animals = patchy.specimens(first, others)
  input = patchy.fasta_of(animals)
  limits = [0, 1, 2, 3, 4].filter(limit => animals.any(animal => animal.unknowns() == limit))
  with_tool(() => {
    expected = limits.map(limit => {
      outcome = run_command("-c zoo --report --max-unknown {limit}", input: input)
      if outcome.exit_code == 1 { "{limit} - - - -" } else { "{limit} {counts_in(outcome.stdout)}" }
    })

    printed = run_command("-c zoo --reads", input: input).stdout
    rows = printed.cut_text("\n\n").0.lines()
    expect rows[1..].map(row => row.words().list().join(" ")) == expected
  })
}
