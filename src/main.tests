// These tests run the real main on a simulated machine.
import server/scenarios { CommandResult, run_command }

pub const herd = """
  >n1|North
  AACCGGTN
  >n2|North
  AACCGGTT
  >s1|South
  CCCCGGTT
  >s2|South
  CAACGGTA
  >z1|Captive
  AACCGGTT
  """

pub const herd_report: Str = embed "../test/herd.txt"
const wallabies: Str = embed "../examples/wallabies.fasta"

pub fn with_tool(scene: fn()) {
  scenarios.run(main, autostart: false, files: [("herd.fasta", herd)], scene)
}

pub fn refusal(exit_code: u8, message: Str) -> CommandResult {
  CommandResult { exit_code, stderr: "variant-network: {message}\n" }
}

test "the input is a file or standard input" with scenarios {
  with_tool(() => {
    expect run_command("herd.fasta --report") == CommandResult { stdout: herd_report }
    expect run_command("", input: herd) == run_command("herd.fasta")
    expect run_command("-", input: herd) == run_command("herd.fasta")
  })
}

test "bad input is refused with the reason" with scenarios {
  with_tool(() => {
    expect run_command("x") == refusal(2, "\"x\": no such file or folder")
    expect run_command("", input: ">a|x\nAZ") == refusal(1, "line 2: 'Z' isn't a DNA letter")
    scenarios.write_file("latin.fasta", concat([">a|Z", [0xfc], "rich\nA"]))
    expect run_command("latin.fasta") == refusal(1, "the input isn't UTF-8 text")
  })
}

test "a file whose lines end with CR keeps its animals when it's joined to another" with scenarios {
  input = ">n1|North\rACGA\r>c1|Captive\nACGT\n"
  stdout = """
    1 of 2 variants is absent from captivity.
    2 animals, compared at the 4 of 4 positions known in every sample.
    Joining every variant takes 1 change.

    Site     Animals  Variants  Not in captivity  Only here
    North          1         1                 1          1
    Captive        1         1           captive          -

    Variants
      V1: 1 animal, absent from captivity
        North: n1
      V2: 1 animal
        Captive: c1

    Links
      V1 to V2: 1 change (A4T)

    """
  with_tool(() => {
    expect run_command("--report", input: input) == CommandResult { stdout }
  })
}

test "LF, CRLF and CR each count as one line" with scenarios {
  with_tool(() => {
    expect run_command("--report", input: ">c1|Captive\rAC\rGT\r\n\r>n1|North\nACXA\r")
      == refusal(1, "line 6: 'X' isn't a DNA letter")
  })
}

test "a header that was cut short, and runs into the next, is refused" with scenarios {
  with_tool(() => {
    expect run_command("--report", input: ">c1|Captive\nACGT\n>n1|Nor>c2|Captive\nACGT\n")
      == refusal(1, "line 3: an animal's name can't have a '>': two headers may have run together")
  })
}

test "a site may have a > in its name" with scenarios {
  input = ">c1|Captive\rAC\rGT\r>r1|Ridge >500m\rAC\rGT\r>r2|Ridge >500m\rTC\rGT"
  stdout = """
    1 of 2 variants is absent from captivity.
    3 animals, compared at the 4 of 4 positions known in every sample.
    Joining every variant takes 1 change.

    Site         Animals  Variants  Not in captivity  Only here
    Ridge >500m        2         2                 1          1
    Captive            1         1           captive          -

    Variants
      V1: 2 animals
        Captive: c1
        Ridge >500m: r1
      V2: 1 animal, absent from captivity
        Ridge >500m: r2

    Links
      V1 to V2: 1 change (A1T)

    """
  with_tool(() => {
    scenarios.write_file("old.fasta", input)
    expect run_command("old.fasta --report") == CommandResult { stdout }
  })
}

test "a tab in a name is shown as a space, and a direction mark isn't shown" with scenarios {
  input = ">c1|\u{200e}Captive\nACGT\n>RG\t01|Red\tGorge\nACGT\n>RG\u{200f}02|Red Gorge\nACGA\n"
  stdout = """
    1 of 2 variants is absent from captivity.
    3 animals, compared at the 4 of 4 positions known in every sample.
    Joining every variant takes 1 change.

    Site       Animals  Variants  Not in captivity  Only here
    Red Gorge        2         2                 1          1
    Captive          1         1           captive          -

    Variants
      V1: 2 animals
        Captive: c1
        Red Gorge: RG 01
      V2: 1 animal, absent from captivity
        Red Gorge: RG02

    Links
      V1 to V2: 1 change (T4A)

    """
  with_tool(() => {
    expect run_command("--report", input: input) == CommandResult { stdout }
  })
}

test "--captive names more captive sites, and each has to have samples" with scenarios {
  with_tool(() => {
    expect run_command("herd.fasta -c north").stdout.contains("2 of 3 variants are absent")
    expect run_command("herd.fasta -c south").stdout.contains("Captivity holds every")
    expect run_command("herd.fasta -c South -c North").stdout.contains("Captivity holds every")
    expect run_command("herd.fasta -c South -c Nort")
      == refusal(1, "no sample is from \"Nort\": name each captive site with --captive")
    expect run_command(each("", "-c captive", "-c x -c captive"), input: ">a|x\nA")
      == refusal(1, "no sample is from \"captive\": name each captive site with --captive")
  })
}

test "naming a second captive site leaves the first one captive" with scenarios {
  input = ">c1|Captive\nAAAA\n>z1|Zoo\nAAAC\n>n1|North\nAAAA\n>n2|North\nAAGC\n"
  stdout = """
    1 of 3 variants is absent from captivity.
    4 animals, compared at the 4 of 4 positions known in every sample.
    Joining every variant takes 2 changes.

    Site     Animals  Variants  Not in captivity  Only here
    North          2         2                 1          1
    Captive        1         1           captive          -
    Zoo            1         1           captive          -

    Variants
      V1: 2 animals
        Captive: c1
        North: n1
      V2: 1 animal
        Zoo: z1
      V3: 1 animal, absent from captivity
        North: n2

    Links
      V1 to V2: 1 change (A4C)
      V2 to V3: 1 change (A3G)

    """
  with_tool(() => {
    expect run_command("--report -c zoo", input: input) == CommandResult { stdout }
  })
}

test "with --captive, no site need be named captive" with scenarios {
  input = ">z1|Zoo\nACGT\n>n1|North\nACGT\n"
  stdout = """
    Every sampled variant is held in captivity.
    2 animals, compared at the 4 of 4 positions known in every sample.
    Joining every variant takes 0 changes.

    Site   Animals  Variants  Not in captivity  Only here
    North        1         1                 0          0
    Zoo          1         1           captive          -

    Variants
      V1: 2 animals
        Zoo: z1
        North: n1

    """
  with_tool(() => {
    expect run_command("--report -c Zoo", input: input) == CommandResult { stdout }
  })
}

test "a misspelled captive site is refused, even beside the one named captive" with scenarios {
  input = ">c1|Captive\nAAAA\n>z1|Zoo\nAAAC\n>n1|North\nAAAA\n>n2|North\nAAGC\n"
  with_tool(() => {
    expect run_command("--report -c Zooo", input: input)
      == refusal(1, "no sample is from \"Zooo\": name each captive site with --captive")
  })
}

test "the wallabies lack 6 variants once Gull Island is captive too" with scenarios {
  with_tool(() => {
    printed = run_command("--report -c \"Gull Island\"", input: wallabies).stdout
    expect printed.starts_with("6 of 14 variants are absent from captivity.\n")
  })
}

// `base` is that of the site's one animal, so each site has a variant of its own.
table Place | spelled: Str    | base: Str {
  captive   | "CAP\u{ad}tive" | "A"
  zoo       | "Zoo"           | "C"
  farm      | "Captive Farm"  | "G"
  north     | "North"         | "T"
}

fn subset(bits: Int) -> List<Place> { Place.all.filter(place => ((bits >> Int(place)) & 1) == 1) }

test "the captive sites are the one named captive and those in the options" with scenarios {
  (sampled, named) = (subset(each(1..16)), subset(each(0..16)))
  input = sampled.map(place => ">{place.name}|{place.spelled}\n{place.base}\n").join("")
  options = named.map(place => "-c '{place.spelled.lower_ascii()}'").join(" ")
  needed: List<Place> = if named.is_empty() { [:captive] } else { named }
  with_tool(() => {
    outcome = run_command(options, input: input)
    if not needed.all(place => sampled.has(place)) {
      expect outcome.exit_code == 1 and outcome.stdout == ""
      expect outcome.stderr.starts_with("variant-network: no sample is from ")
      return
    }

    expect outcome.exit_code == 0
    circles = outcome.stdout.split_text("<g class=\"variant\">").list()
    expect circles[1..].map(circle => circle.contains("\"ring\""))
      == sampled.map(place => place != :captive and not named.has(place))
  })
}

test "a read that stops halfway brings no all-clear" with scenarios {
  input = ">c1|Captive\nACGTACGT\n>c2|Captive\nACGTNNNN\n>n1|North\nACGTACGA\n>s1|South\nACGTACCT\n"
  stdout = """
    Captivity holds every variant found, but 4 of 8 positions were left out.
    4 animals, compared at the 4 of 8 positions known in every sample. Animals also differ at 2 of those left out.
    Joining every variant takes 0 changes.

    Site     Animals  Variants  Not in captivity  Only here
    North          1         1                 0          0
    South          1         1                 0          0
    Captive        2         1           captive          -

    Variants
      V1: 4 animals
        Captive: c1, c2
        North: n1
        South: s1

    """
  with_tool(() => {
    expect run_command("--report", input: input) == CommandResult { stdout }
  })
}

test "a deletion brings no all-clear" with scenarios {
  input = ">c1|Captive\nACGTACGT\n>n1|North\nAC-TACGT\n"
  stdout = """
    Captivity holds every variant found, but 1 of 8 positions was left out.
    2 animals, compared at the 7 of 8 positions known in every sample.
    Joining every variant takes 0 changes.

    Site     Animals  Variants  Not in captivity  Only here
    North          1         1                 0          0
    Captive        1         1           captive          -

    Variants
      V1: 2 animals
        Captive: c1
        North: n1

    """
  with_tool(() => {
    expect run_command("--report", input: input) == CommandResult { stdout }
  })
}

test "a link of 25 changes lists them all, and has 25 ticks" with scenarios {
  input = ">c1|Captive\nAAAAAAAAAAAAAAAAAAAAAAAAAAAAAA\n>n1|North\nGGGGGGGGGGGGGGGGGGGGGGGGGAAAAA\n"
  stdout = """
    1 of 2 variants is absent from captivity.
    2 animals, compared at the 30 of 30 positions known in every sample.
    Joining every variant takes 25 changes.

    Site     Animals  Variants  Not in captivity  Only here
    North          1         1                 1          1
    Captive        1         1           captive          -

    Variants
      V1: 1 animal
        Captive: c1
      V2: 1 animal, absent from captivity
        North: n1

    Links
      V1 to V2: 25 changes (A1G A2G A3G A4G A5G A6G A7G A8G A9G A10G A11G A12G A13G A14G A15G A16G A17G A18G A19G A20G A21G A22G A23G A24G A25G)

    """
  with_tool(() => {
    expect run_command("--report", input: input) == CommandResult { stdout }
    expect run_command("", input: input).stdout.count("\"tick\"") == 25 + 1  // One is in the key.
  })
}

test "the headline for absent variants doesn't mention positions left out" with scenarios {
  input = ">c1|Captive\nAAAAAAAAAAAAAAAAAAAA\n>c2|Captive\nAAAAAAAAAANNNNNNNNNN\n>n1|North\nTAAAAAAAAACCCCCCCCCC\n"
  stdout = """
    1 of 2 variants is absent from captivity.
    3 animals, compared at the 10 of 20 positions known in every sample. Animals also differ at 10 of those left out.
    Joining every variant takes 1 change.

    Site     Animals  Variants  Not in captivity  Only here
    North          1         1                 1          1
    Captive        2         1           captive          -

    Variants
      V1: 2 animals
        Captive: c1, c2
      V2: 1 animal, absent from captivity
        North: n1

    Links
      V1 to V2: 1 change (A1T)

    """
  with_tool(() => {
    expect run_command("--report", input: input) == CommandResult { stdout }
  })
}

test "damaged input is drawn or refused, and never crashes" (position: u8, new_byte: u8?)
    with scenarios {
  var input = copy herd.bytes
  index = Int(position) % input.size
  if new_byte is some(byte) { input[index] = byte } else { input.truncate(index) }
  with_tool(() => {
    outcome = run_command("", input: input)
    if outcome.exit_code == 0 {
      expect outcome.stdout.ends_with("</svg>\n") and outcome.stderr == ""
    } else {
      expect outcome.exit_code == 1 and outcome.stdout == "" and outcome.stderr.count("\n") == 1
    }
  })
}

test "a new name can't send control characters to a terminal, or markup to a picture"
    with scenarios {
  options = "--merge 'North=<b>\u{1b}[2J\rx' {each("", "--report", "--reads")}"
  with_tool(() => {
    printed = run_command("herd.fasta {options}").stdout
    expect printed.contains("[2J") and printed.bytes.all(byte => byte >= ' ' or byte == '\n')
    expect not (printed.starts_with("<svg") and printed.contains("<b>"))
  })
}

// Characters that can't be printed as they are, and some that can.
table Oddity | typed: Str                         | shown: Str {
  tab        | "\t"                               | " "
  breaks     | "\u{b}\u{c}\u{85}\u{2028}\u{2029}" | "     "
  marks      | "\u{61c}\u{200e}\u{200f}"          | ""
  embeddings | "\u{202a}\u{202b}\u{202c}"         | ""
  overrides  | "\u{202d}\u{202e}"                 | ""
  isolates   | "\u{2066}\u{2067}\u{2068}\u{2069}" | ""
  controls   | "\u{1}\u{1b}\u{1f}\u{7f}\u{9b}"    | "\u{fffd}\u{fffd}\u{fffd}\u{fffd}\u{fffd}"
  printable  | " \u{a0}\u{ad}\u{200d}é\u{fffd}"   | " \u{a0}\u{ad}\u{200d}é\u{fffd}"
}

// Runs a herd whose every name has `inside` in it. A captive animal is set aside, and may hold the
// absent variant, so names appear in every place that they can.
fn run_with_names(inside: Str, options: Str) -> CommandResult {
  input =
    ">z{inside}1|Z{inside}oo\nAA\n>z{inside}2|Z{inside}oo\nAN\n>n{inside}1|N{inside}orth\nAC\n"
      + ">s{inside}1|South\nNC\n"
  run_command("-c 'Z{inside}oo' --merge 'South=H{inside}ills' {options}", input: input)
}

test "every output shows odd characters in a name as if the plain ones had been typed" (
  more: List<Oddity>,
) with scenarios {
  oddities = [each(Oddity.all)] + more
  (typed, shown) =
    (oddities.map(odd => odd.typed).join(""), oddities.map(odd => odd.shown).join(""))
  with_tool(() => {
    for options in ["--max-unknown 0", "--max-unknown 0 --report", "--reads"] {
      outcome = run_with_names(typed, options)
      expect outcome.exit_code == 0 and outcome.stdout.contains("z{shown}2")
      expect outcome == run_with_names(shown, options)
    }
  })
}

test "equally short links are all listed, and add nothing to the length" with scenarios {
  input = ">s2|South\nCC\n>c1|Captive\nAA\n>n1|North\nAC\n>s1|South\nCA\n"
  stdout = """
    3 of 4 variants are absent from captivity.
    4 animals, compared at the 2 of 2 positions known in every sample.
    Joining every variant takes 3 changes.

    Site     Animals  Variants  Not in captivity  Only here
    South          2         2                 2          2
    North          1         1                 1          1
    Captive        1         1           captive          -

    Variants
      V1: 1 animal
        Captive: c1
      V2: 1 animal, absent from captivity
        North: n1
      V3: 1 animal, absent from captivity
        South: s1
      V4: 1 animal, absent from captivity
        South: s2

    Links
      V1 to V2: 1 change (A2C)
      V1 to V3: 1 change (A1C)
      V2 to V4: 1 change (A1C)
      V3 to V4: 1 change (A2C)

    """
  with_tool(() => {
    expect run_command("--report", input: input) == CommandResult { stdout }
  })
}

test "an intermediate's changes have the input's positions, past one that's left out"
    with scenarios {
  input = ">c1|Captive\nGCAA\n>n1|North\n-ACA\n>s1|South\nTAAC\n"
  stdout = """
    2 of 3 variants are absent from captivity.
    3 animals, compared at the 3 of 4 positions known in every sample. Animals also differ at 1 of those left out.
    Joining every variant takes 3 changes with 1 inferred intermediate, and 4 without.

    Site     Animals  Variants  Not in captivity  Only here
    North          1         1                 1          1
    South          1         1                 1          1
    Captive        1         1           captive          -

    Variants
      V1: 1 animal, absent from captivity
        South: s1
      V2: 1 animal, absent from captivity
        North: n1
      V3: 1 animal
        Captive: c1

    Links
      V1 to i1: 1 change (C4A)
      V2 to i1: 1 change (C3A)
      V3 to i1: 1 change (C2A)

    """
  with_tool(() => {
    expect run_command("--report", input: input) == CommandResult { stdout }
  })
}

test "sites that tie are in alphabetical order, each as it was first spelled" with scenarios {
  input = ">gb|7|Zebra\nac\ngt\n>e1|Ezo\nAC GT\n>c1|CAPTIVE\nACGT\n>d1|de Hoop\nACGT\n>d2|DE  HOOP\nacgt\n>e2|Érable\nACGT\n"
  stdout = """
    Every sampled variant is held in captivity.
    6 animals, compared at the 4 of 4 positions known in every sample.
    Joining every variant takes 0 changes.

    Site     Animals  Variants  Not in captivity  Only here
    de Hoop        2         1                 0          0
    Érable         1         1                 0          0
    Ezo            1         1                 0          0
    Zebra          1         1                 0          0
    CAPTIVE        1         1           captive          -

    Variants
      V1: 6 animals
        Zebra: gb|7
        Ezo: e1
        CAPTIVE: c1
        de Hoop: d1, d2
        Érable: e2

    """
  with_tool(() => {
    expect run_command("--report", input: input) == CommandResult { stdout }
  })
}

test "an animal that's listed twice is refused, even in another case and site" with scenarios {
  with_tool(() => {
    expect run_command(
      "--report",
      input: ">RG1|North\nACGT\n>c1|Captive\nACGT\n>rg1|Captive\nACGT\n",
    ) == refusal(1, "line 5: this animal is also on line 1")
  })
}

test "sequences of different lengths are refused" with scenarios {
  with_tool(() => {
    expect run_command("--report", input: ">c1|Captive\nACGT\n>n1|North\nACG\n")
      == refusal(1, "line 3: the sequences aren't aligned: this has length 3, and the first has 4")
  })
}
