// Which names are the same, their order, and how they're shown.
import server/scenarios { CommandResult, run_command }
import ./fasta
import ./fixtures { survey_of }
import ./main { herd, with_tool }
import ./site_table { SiteTable }

test "a no-break space doesn't make a captive animal wild" {
  survey = survey_of(">a|City Zoo\nA\n>b|City\u{a0}Zoo\nC", captive: ["City Zoo"])
  expect survey.sites.list.size == 1
  expect not survey.variants.any(variant => survey.is_absent_from_captivity(variant))
}

// These all show as one space in a picture, and as nothing.
const spaces = [" ", "  ", "\t", "\u{a0}", "\u{202f}", " \u{200b} "]
const unseen = ["", "\u{ad}", "\u{200b}", "\u{200e}", "\u{2060}", "\u{feff}"]

type Choice = Int where 0 <= it <= 5
data Spelling { space: Choice, before: Choice, inside: Choice, after: Choice, is_upper: Bool }

fn Spelling.of(self, first: Str, last: Str) -> Text {
  name = "{unseen[@before]}{first}{spaces[@space]}{last}{unseen[@inside]}\u{301}{unseen[@after]}"
  if @is_upper { unicode.upper(name) } else { name }
}

test "names that read the same are one site, and others aren't" (a: Spelling, b: Spelling) {
  survey = survey_of(
    ">1|Zoo René\nA\n>2|{a.of("Zoo", "Rene")}\nC\n>3|ZooRené\nG\n>4|Zoo Rene\nT",
    captive: [b.of("Zoo", "Rene")],
  )
  expect survey.sites.of_animal == [0, 0, 1, 2]
  expect survey.sites.list.map(site => site.is_captive) == [true, false, false]
}

test "names that read the same are one animal" (a: Spelling, b: Spelling) {
  expect fasta.parse(
    ">{a.of("Old", "Zoe")}|x\nA\n>{b.of("Old", "Zoe")}|y\nA"
  ) fails :repeated_animal(3, 1)
}

test "a name that can't be seen is no name" (choice: Choice) {
  name = unseen[choice]
  expect fasta.parse(each(">a|{name}\nA", ">{name}|x\nA")) fails :bad_header(1)
}

test "sites that tie are in alphabetical order, whatever their case or accents" {
  sites = ["Zebra", "de Hoop", "Île", "Ezo", "Érable", "Addo", "Erable", "zoo"]
  survey = survey_of(sites.map(site => ">{site}|{site}\nA\n").join(""))
  expect SiteTable.of(survey).rows.map(row => row.cells[0])
    == ["Addo", "de Hoop", "Erable", "Érable", "Ezo", "Île", "Zebra", "zoo"]
}

test "sites that tie are in alphabetical order, each as it was first spelled" with scenarios {
  input = ">gb|7|Zebra\nac\ngt\n>e1|Ezo\nAC GT\n>c1|CAPTIVE\nACGT\n>d1|de Hoop\nACGT\n>d2|DE  HOOP\nacgt\n>e2|Érable\nACGT\n"
  stdout = """
    Every sampled variant is held in captivity.
    6 animals, compared at the 4 of 4 positions known in every sample.
    Joining every variant takes 0 changes.

    Site     Animals  Variants  Not in captivity  Only here
    de Hoop        2         1                 0          0
    Érable         1         1                 0          0
    Ezo            1         1                 0          0
    Zebra          1         1                 0          0
    CAPTIVE        1         1           captive          -

    Variants
      V1: 6 animals
        Zebra: gb|7
        Ezo: e1
        CAPTIVE: c1
        de Hoop: d1, d2
        Érable: e2

    """
  with_tool(() => {
    expect run_command("--report", input: input) == CommandResult { stdout }
  })
}

test "a tab in a name is shown as a space, and a direction mark isn't shown" with scenarios {
  input = ">c1|\u{200e}Captive\nACGT\n>RG\t01|Red\tGorge\nACGT\n>RG\u{200f}02|Red Gorge\nACGA\n"
  stdout = """
    1 of 2 variants is absent from captivity.
    3 animals, compared at the 4 of 4 positions known in every sample.
    Joining every variant takes 1 change.

    Site       Animals  Variants  Not in captivity  Only here
    Red Gorge        2         2                 1          1
    Captive          1         1           captive          -

    Variants
      V1: 2 animals
        Captive: c1
        Red Gorge: RG 01
      V2: 1 animal, absent from captivity
        Red Gorge: RG02

    Links
      V1 to V2: 1 change (T4A)

    """
  with_tool(() => {
    expect run_command("--report", input: input) == CommandResult { stdout }
  })
}

test "no name can send control characters to a terminal, or markup to a picture" with scenarios {
  (animal, site) = ("a\u{1b}[2J", "x\u{1b}[2J\u{8}y")
  renamed = "--merge 'North=<b>\u{1b}[2J\rx'"
  runs: List<(Text, Text)> = [
    ("-c zoo --report", ">{animal}|zoo\nA\n>b|{site}\nC"),
    ("-c zoo --report --max-unknown 0", ">z|zoo\nA\n>w|x\nC\n>{animal}|zoo\nN\n>b|{site}\nN"),
    ("-c zoo --reads", ">z|zoo\nA\n>{animal}|{site}\nN"),
    (renamed, herd),
    ("{renamed} --report", herd),
    ("{renamed} --reads", herd),
  ]

  with_tool(() => {
    for (options, input) in runs {
      printed = run_command(options, input: input).stdout
      expect printed.contains("[2J") and printed.bytes.all(byte => byte >= ' ' or byte == '\n')
      expect not (printed.starts_with("<svg") and printed.contains("<b>"))
    }
  })
}

// Characters that can't be printed as they are, and some that can.
table Oddity | typed: Str                         | shown: Str {
  tab        | "\t"                               | " "
  breaks     | "\u{b}\u{c}\u{85}\u{2028}\u{2029}" | "     "
  marks      | "\u{61c}\u{200e}\u{200f}"          | ""
  embeddings | "\u{202a}\u{202b}\u{202c}"         | ""
  overrides  | "\u{202d}\u{202e}"                 | ""
  isolates   | "\u{2066}\u{2067}\u{2068}\u{2069}" | ""
  controls   | "\u{1}\u{1b}\u{1f}\u{7f}\u{9b}"    | "\u{fffd}\u{fffd}\u{fffd}\u{fffd}\u{fffd}"
  printable  | " \u{a0}\u{ad}\u{200d}é\u{fffd}"   | " \u{a0}\u{ad}\u{200d}é\u{fffd}"
}

// Runs a herd whose every name has `inside` in it. A captive animal is set aside, and may hold the
// absent variant, so names appear in every place that they can.
fn run_with_names(inside: Str, options: Str) -> CommandResult {
  input =
    ">z{inside}1|Z{inside}oo\nAA\n>z{inside}2|Z{inside}oo\nAN\n>n{inside}1|N{inside}orth\nAC\n"
      + ">s{inside}1|South\nNC\n"
  run_command("-c 'Z{inside}oo' --merge 'South=H{inside}ills' {options}", input: input)
}

test "every output shows odd characters in a name as if the plain ones had been typed" (
  more: List<Oddity>,
) with scenarios {
  oddities = [each(Oddity.all)] + more
  (typed, shown) =
    (oddities.map(odd => odd.typed).join(""), oddities.map(odd => odd.shown).join(""))
  with_tool(() => {
    for options in ["--max-unknown 0", "--max-unknown 0 --report", "--reads"] {
      outcome = run_with_names(typed, options)
      expect outcome.exit_code == 0 and outcome.stdout.contains("z{shown}2")
      expect outcome == run_with_names(shown, options)
    }
  })
}
