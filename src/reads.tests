import ./fasta
import ./merges { Merge }

fn text_for(input: Str, merge: [Merge] = []) -> Text {
  alignment = fasta.parse(input)
  text(alignment, ["zoo"], Merges.of(merge, alignment.samples))
}

test "with no unknowns, there's one row and no list of reads" {
  expect text_for(">a|zoo\nAC\n>b|x\nAG") == """
    Limit  Animals  Positions  Variants  Not in captivity
        0        2          2         2                 1

    """
}

test "the list has commas and each site's first spelling, and the table has no commas" {
  expect text_for(">a|ZOO\n{"A".repeat(2500)}\n>b|zoo\n{"AANNR".repeat(500)}") == """
    Limit  Animals  Positions  Variants  Not in captivity
        0        1       2500         1                 0
     1500        2       1000         1                 0

    Reads
      b (ZOO): 1,500 unknown

    """
}

test "a limit at which a merge would ring a captive variant has no counts" {
  input = ">a|zoo\nAA\n>b|captive\nAC\n>c|captive\nAN"
  expect text_for(input, [Merge { from: "captive", to: "North" }]) == """
    Limit  Animals  Positions  Variants  Not in captivity
        0        -          -         -                 -
        1        3          1         1                 0

    Reads
      c (North): 1 unknown

    """
}
