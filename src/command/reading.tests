// Where the input comes from, which FASTA is accepted, and how the rest is refused.
import server/scenarios { CommandResult, run_command }
import ../main { herd, herd_report, refusal, with_tool }

test "the input is a file or standard input" with scenarios {
  with_tool(() => {
    expect run_command("herd.fasta --report") == CommandResult { stdout: herd_report }
    expect run_command("", input: herd) == run_command("herd.fasta")
    expect run_command("-", input: herd) == run_command("herd.fasta")
  })
}

test "bad input is refused with the reason" with scenarios {
  with_tool(() => {
    expect run_command("x") == refusal(2, "\"x\": no such file or folder")
    expect run_command("", input: ">a|x\nAZ") == refusal(1, "line 2: 'Z' isn't a DNA letter")
    scenarios.write_file("latin.fasta", concat([">a|Z", [0xfc], "rich\nA"]))
    expect run_command("latin.fasta") == refusal(1, "the input isn't UTF-8 text")
  })
}

test "a file whose lines end with CR keeps its animals when it's joined to another" with scenarios {
  input = ">n1|North\rACGA\r>c1|Captive\nACGT\n"
  stdout = """
    1 of 2 variants is absent from captivity.
    2 animals, compared at the 4 of 4 positions known in every sample.
    Joining every variant takes 1 change.

    Site     Animals  Variants  Not in captivity  Only here
    North          1         1                 1          1
    Captive        1         1           captive          -

    Variants
      V1: 1 animal, absent from captivity
        North: n1
      V2: 1 animal
        Captive: c1

    Links
      V1 to V2: 1 change (A4T)

    """
  with_tool(() => {
    expect run_command("--report", input: input) == CommandResult { stdout }
  })
}

test "LF, CRLF and CR each count as one line" with scenarios {
  with_tool(() => {
    expect run_command("--report", input: ">c1|Captive\rAC\rGT\r\n\r>n1|North\nACXA\r")
      == refusal(1, "line 6: 'X' isn't a DNA letter")
  })
}

test "a header that was cut short, and runs into the next, is refused" with scenarios {
  with_tool(() => {
    expect run_command("--report", input: ">c1|Captive\nACGT\n>n1|Nor>c2|Captive\nACGT\n")
      == refusal(1, "line 3: an animal's name can't have a '>': two headers may have run together")
  })
}

test "a site may have a > in its name" with scenarios {
  input = ">c1|Captive\rAC\rGT\r>r1|Ridge >500m\rAC\rGT\r>r2|Ridge >500m\rTC\rGT"
  stdout = """
    1 of 2 variants is absent from captivity.
    3 animals, compared at the 4 of 4 positions known in every sample.
    Joining every variant takes 1 change.

    Site         Animals  Variants  Not in captivity  Only here
    Ridge >500m        2         2                 1          1
    Captive            1         1           captive          -

    Variants
      V1: 2 animals
        Captive: c1
        Ridge >500m: r1
      V2: 1 animal, absent from captivity
        Ridge >500m: r2

    Links
      V1 to V2: 1 change (A1T)

    """
  with_tool(() => {
    scenarios.write_file("old.fasta", input)
    expect run_command("old.fasta --report") == CommandResult { stdout }
  })
}

test "an animal that's listed twice is refused, even in another case and site" with scenarios {
  with_tool(() => {
    expect run_command(
      "--report",
      input: ">RG1|North\nACGT\n>c1|Captive\nACGT\n>rg1|Captive\nACGT\n",
    ) == refusal(1, "line 5: this animal is also on line 1")
  })
}

test "sequences of different lengths are refused" with scenarios {
  with_tool(() => {
    expect run_command("--report", input: ">c1|Captive\nACGT\n>n1|North\nACG\n")
      == refusal(1, "line 3: the sequences aren't aligned: this has length 3, and the first has 4")
  })
}

test "damaged input is drawn or refused, and never crashes" (position: u8, new_byte: u8?)
    with scenarios {
  var input = copy herd.bytes
  index = Int(position) % input.size
  if new_byte is some(byte) { input[index] = byte } else { input.truncate(index) }
  with_tool(() => {
    outcome = run_command("", input: input)
    if outcome.exit_code == 0 {
      expect outcome.stdout.ends_with("</svg>\n") and outcome.stderr == ""
    } else {
      expect outcome.exit_code == 1 and outcome.stdout == "" and outcome.stderr.count("\n") == 1
    }
  })
}
