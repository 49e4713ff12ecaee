// Whole reports, with their headlines, links and intermediates.
import server/scenarios { CommandResult, run_command }
import ../main { wallabies, with_tool }

test "a read that stops halfway brings no all-clear" with scenarios {
  input = ">c1|Captive\nACGTACGT\n>c2|Captive\nACGTNNNN\n>n1|North\nACGTACGA\n>s1|South\nACGTACCT\n"
  stdout = """
    Captivity holds every variant found, but 4 of 8 positions were left out.
    4 animals, compared at the 4 of 8 positions known in every sample. Animals also differ at 2 of those left out.
    Joining every variant takes 0 changes.

    Site     Animals  Variants  Not in captivity  Only here
    North          1         1                 0          0
    South          1         1                 0          0
    Captive        2         1           captive          -

    Variants
      V1: 4 animals
        Captive: c1, c2
        North: n1
        South: s1

    """
  with_tool(() => {
    expect run_command("--report", input: input) == CommandResult { stdout }
  })
}

test "a deletion brings no all-clear" with scenarios {
  input = ">c1|Captive\nACGTACGT\n>n1|North\nAC-TACGT\n"
  stdout = """
    Captivity holds every variant found, but 1 of 8 positions was left out.
    2 animals, compared at the 7 of 8 positions known in every sample.
    Joining every variant takes 0 changes.

    Site     Animals  Variants  Not in captivity  Only here
    North          1         1                 0          0
    Captive        1         1           captive          -

    Variants
      V1: 2 animals
        Captive: c1
        North: n1

    """
  with_tool(() => {
    expect run_command("--report", input: input) == CommandResult { stdout }
  })
}

test "the headline for absent variants doesn't mention positions left out" with scenarios {
  input = ">c1|Captive\nAAAAAAAAAAAAAAAAAAAA\n>c2|Captive\nAAAAAAAAAANNNNNNNNNN\n>n1|North\nTAAAAAAAAACCCCCCCCCC\n"
  stdout = """
    1 of 2 variants is absent from captivity.
    3 animals, compared at the 10 of 20 positions known in every sample. Animals also differ at 10 of those left out.
    Joining every variant takes 1 change.

    Site     Animals  Variants  Not in captivity  Only here
    North          1         1                 1          1
    Captive        2         1           captive          -

    Variants
      V1: 2 animals
        Captive: c1, c2
      V2: 1 animal, absent from captivity
        North: n1

    Links
      V1 to V2: 1 change (A1T)

    """
  with_tool(() => {
    expect run_command("--report", input: input) == CommandResult { stdout }
  })
}

test "a link of 25 changes lists them all, and has 25 ticks" with scenarios {
  input = ">c1|Captive\nAAAAAAAAAAAAAAAAAAAAAAAAAAAAAA\n>n1|North\nGGGGGGGGGGGGGGGGGGGGGGGGGAAAAA\n"
  stdout = """
    1 of 2 variants is absent from captivity.
    2 animals, compared at the 30 of 30 positions known in every sample.
    Joining every variant takes 25 changes.

    Site     Animals  Variants  Not in captivity  Only here
    North          1         1                 1          1
    Captive        1         1           captive          -

    Variants
      V1: 1 animal
        Captive: c1
      V2: 1 animal, absent from captivity
        North: n1

    Links
      V1 to V2: 25 changes (A1G A2G A3G A4G A5G A6G A7G A8G A9G A10G A11G A12G A13G A14G A15G A16G A17G A18G A19G A20G A21G A22G A23G A24G A25G)

    """
  with_tool(() => {
    expect run_command("--report", input: input) == CommandResult { stdout }
    expect run_command("", input: input).stdout.count("\"tick\"") == 25 + 1  // One is in the key.
  })
}

test "equally short links are all listed, and add nothing to the length" with scenarios {
  input = ">s2|South\nCC\n>c1|Captive\nAA\n>n1|North\nAC\n>s1|South\nCA\n"
  stdout = """
    3 of 4 variants are absent from captivity.
    4 animals, compared at the 2 of 2 positions known in every sample.
    Joining every variant takes 3 changes.

    Site     Animals  Variants  Not in captivity  Only here
    South          2         2                 2          2
    North          1         1                 1          1
    Captive        1         1           captive          -

    Variants
      V1: 1 animal
        Captive: c1
      V2: 1 animal, absent from captivity
        North: n1
      V3: 1 animal, absent from captivity
        South: s1
      V4: 1 animal, absent from captivity
        South: s2

    Links
      V1 to V2: 1 change (A2C)
      V1 to V3: 1 change (A1C)
      V2 to V4: 1 change (A1C)
      V3 to V4: 1 change (A2C)

    """
  with_tool(() => {
    expect run_command("--report", input: input) == CommandResult { stdout }
  })
}

test "an intermediate's changes have the input's positions, past one that's left out"
    with scenarios {
  input = ">c1|Captive\nGCAA\n>n1|North\n-ACA\n>s1|South\nTAAC\n"
  stdout = """
    2 of 3 variants are absent from captivity.
    3 animals, compared at the 3 of 4 positions known in every sample. Animals also differ at 1 of those left out.
    Joining every variant takes 3 changes with 1 inferred intermediate, and 4 without.

    Site     Animals  Variants  Not in captivity  Only here
    North          1         1                 1          1
    South          1         1                 1          1
    Captive        1         1           captive          -

    Variants
      V1: 1 animal, absent from captivity
        South: s1
      V2: 1 animal, absent from captivity
        North: n1
      V3: 1 animal
        Captive: c1

    Links
      V1 to i1: 1 change (C4A)
      V2 to i1: 1 change (C3A)
      V3 to i1: 1 change (C2A)

    """
  with_tool(() => {
    expect run_command("--report", input: input) == CommandResult { stdout }
  })
}

const readme: Str = embed "../../README.md"

test "the example's report begins as README.md shows" with scenarios {
  with_tool(() => {
    top = run_command("--report", input: wallabies).stdout.cut_text("\nVariants\n").0
    expect top.lines().size == 10
    expect readme.replace("\n    ", "\n").contains(top)
  })
}
