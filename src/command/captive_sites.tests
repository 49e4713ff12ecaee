// Which sites are captive, and the refusal of one that has no samples.
import server/scenarios { CommandResult, run_command }
import ../main { refusal, wallabies, with_tool }

test "--captive names more captive sites, and each has to have samples" with scenarios {
  with_tool(() => {
    expect run_command("herd.fasta -c north").stdout.contains("2 of 3 variants are absent")
    expect run_command("herd.fasta -c south").stdout.contains("Captivity holds every")
    expect run_command("herd.fasta -c South -c North").stdout.contains("Captivity holds every")
    expect run_command("herd.fasta -c South -c Nort")
      == refusal(1, "no sample is from \"Nort\": name each captive site with --captive")
    expect run_command(each("", "-c captive", "-c x -c captive"), input: ">a|x\nA")
      == refusal(1, "no sample is from \"captive\": name each captive site with --captive")
  })
}

test "naming a second captive site leaves the first one captive" with scenarios {
  input = ">c1|Captive\nAAAA\n>z1|Zoo\nAAAC\n>n1|North\nAAAA\n>n2|North\nAAGC\n"
  stdout = """
    1 of 3 variants is absent from captivity.
    4 animals, compared at the 4 of 4 positions known in every sample.
    Joining every variant takes 2 changes.

    Site     Animals  Variants  Not in captivity  Only here
    North          2         2                 1          1
    Captive        1         1           captive          -
    Zoo            1         1           captive          -

    Variants
      V1: 2 animals
        Captive: c1
        North: n1
      V2: 1 animal
        Zoo: z1
      V3: 1 animal, absent from captivity
        North: n2

    Links
      V1 to V2: 1 change (A4C)
      V2 to V3: 1 change (A3G)

    """
  with_tool(() => {
    expect run_command("--report -c zoo", input: input) == CommandResult { stdout }
  })
}

test "with --captive, no site need be named captive" with scenarios {
  input = ">z1|Zoo\nACGT\n>n1|North\nACGT\n"
  stdout = """
    Every sampled variant is held in captivity.
    2 animals, compared at the 4 of 4 positions known in every sample.
    Joining every variant takes 0 changes.

    Site   Animals  Variants  Not in captivity  Only here
    North        1         1                 0          0
    Zoo          1         1           captive          -

    Variants
      V1: 2 animals
        Zoo: z1
        North: n1

    """
  with_tool(() => {
    expect run_command("--report -c Zoo", input: input) == CommandResult { stdout }
  })
}

test "a misspelled captive site is refused, even beside the one named captive" with scenarios {
  input = ">c1|Captive\nAAAA\n>z1|Zoo\nAAAC\n>n1|North\nAAAA\n>n2|North\nAAGC\n"
  with_tool(() => {
    expect run_command("--report -c Zooo", input: input)
      == refusal(1, "no sample is from \"Zooo\": name each captive site with --captive")
  })
}

test "the wallabies lack 6 variants once Gull Island is captive too" with scenarios {
  with_tool(() => {
    printed = run_command("--report -c \"Gull Island\"", input: wallabies).stdout
    expect printed.starts_with("6 of 14 variants are absent from captivity.\n")
  })
}

// `base` is that of the site's one animal, so each site has a variant of its own.
table Place | spelled: Str    | base: Str {
  captive   | "CAP\u{ad}tive" | "A"
  zoo       | "Zoo"           | "C"
  farm      | "Captive Farm"  | "G"
  north     | "North"         | "T"
}

fn subset(bits: Int) -> List<Place> { Place.all.filter(place => ((bits >> Int(place)) & 1) == 1) }

test "the captive sites are the one named captive and those in the options" with scenarios {
  (sampled, named) = (subset(each(1..16)), subset(each(0..16)))
  input = sampled.map(place => ">{place.name}|{place.spelled}\n{place.base}\n").join("")
  options = named.map(place => "-c '{place.spelled.lower_ascii()}'").join(" ")
  needed: List<Place> = if named.is_empty() { [:captive] } else { named }
  with_tool(() => {
    outcome = run_command(options, input: input)
    if not needed.all(place => sampled.has(place)) {
      expect outcome.exit_code == 1 and outcome.stdout == ""
      expect outcome.stderr.starts_with("variant-network: no sample is from ")
      return
    }

    expect outcome.exit_code == 0
    circles = outcome.stdout.split_text("<g class=\"variant\">").list()
    expect circles[1..].map(circle => circle.contains("\"ring\""))
      == sampled.map(place => place != :captive and not named.has(place))
  })
}
