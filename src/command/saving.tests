// What --out saves, and which files it leaves alone.
import sim
import server/scenarios { CommandResult, run_command }
import ../main { herd, herd_report, refusal, with_tool }

const over_sequences = "the output would overwrite a file of sequences"
const over_binary = "the output would overwrite a file that isn't UTF-8 text"

test "the picture is printed, or saved with --out" with scenarios {
  with_tool(() => {
    printed = run_command("herd.fasta").stdout
    expect printed.starts_with("<svg ") and printed.ends_with("</svg>\n")
    expect run_command("herd.fasta -o herd.svg") == CommandResult {}
    expect scenarios.read_file("herd.svg") == printed

    // A refused run leaves the old picture alone.
    expect run_command("herd.fasta -o herd.svg -c nowhere").exit_code == 1
    expect scenarios.read_file("herd.svg") == printed
    expect run_command("herd.fasta -o missing/herd.svg").exit_code == 3
  })
}

test "--out leaves the old file or the new one, whatever fails" with scenarios {
  with_tool(() => {
    scenarios.write_file("herd.txt", "the old report")
    scenarios.check_all_or_nothing("herd.fasta --report -o herd.txt")
  })
}

test "--out replaces an earlier result, or an empty file" with scenarios {
  with_tool(() => {
    picture = run_command("herd.fasta").stdout
    limits = run_command("herd.fasta --reads").stdout
    for earlier in [picture, herd_report, limits, "", "\n\n"] {
      scenarios.write_file("result", earlier)
      expect run_command("herd.fasta -o result") == CommandResult {}
      expect scenarios.read_file("result") == picture
    }
  })
}

test "--out works with --reads and --max-unknown, and still spares the input" with scenarios {
  command = "herd.fasta {each("--reads", "--max-unknown 0")}"
  with_tool(() => {
    expect run_command("{command} -o result") == CommandResult {}
    expect scenarios.read_file("result") == run_command(command).stdout
    expect run_command("{command} -o herd.fasta").exit_code == 3
    expect scenarios.read_file("herd.fasta") == herd
  })
}

test "data isn't overwritten, and the refusal says what kind it is" with scenarios {
  (kept, message) = each(
    (concat([[0x1f, 0x8b, 0x08, 0x00], herd]), over_binary),  // gzip
    (concat([[0xff, 0xfe], herd.bytes.flat_map(byte => [byte, 0])]), over_binary),  // UTF-16
    (concat(["ABIF\n\u{0}e"]), over_binary),  // a sequencer's trace
    (concat(["; autumn survey\n\n>c1|Captive\nACGT\n>n1|North\nACGA\n"]), over_sequences),

    // FASTA in Latin-1 is both. It counts as sequences unless a line above the header isn't text.
    (concat([">a|Z", [0xfc], "rich\nA"]), over_sequences),
    (concat([">a|Zoo\nA\n>b|Z", [0xfc], "rich\nA"]), over_sequences),
    (concat(["; Z", [0xfc], "rich\n>a|Zoo\nA"]), over_binary),
  )
  with_tool(() => {
    scenarios.write_file("kept", kept)
    expect run_command("-o kept", input: herd) == refusal(3, message)
    expect scenarios.read_file_bytes("kept") == kept
  })
}

// The input may be the file itself, more than it, a part of it or another, by a pipe or by name.
fn expect_spared(file: Str) {
  kept = scenarios.read_file(file) else panic("the test wrote it")
  for input in [kept, "{kept}\n>w1|West\nAACCGGTA", ">z1|Captive\nAACCGGTT"] {
    expect run_command("-o {file}", input: input) == refusal(3, over_sequences)
  }

  for command in ["{file} -o {file}", "{file} -o ./{file}", "herd.fasta -o {file}"] {
    expect run_command(command) == refusal(3, over_sequences)
  }

  expect scenarios.read_file(file) == kept
}

test "the input is never overwritten, even if it has two byte order marks" with scenarios {
  with_tool(() => {
    scenarios.write_file("kept.fasta", "{each("", "\u{feff}\u{feff}")}{herd}")
    expect_spared("kept.fasta")
  })
}

type Padding = byte_order_mark | line_feed | windows_line_end | space | tab | no_break_space

table spelling(padding: Padding) -> Str {
  :byte_order_mark  => "\u{feff}"
  :line_feed        => "\n"
  :windows_line_end => "\r\n"
  :space            => " "
  :tab              => "\t"
  :no_break_space   => "\u{a0}\n"
}

test "--out never replaces a file that the program could read" (start: List<Padding>)
    with scenarios {
  kept = start.map(padding => spelling(padding)).join("") + herd
  with_tool(() => {
    scenarios.write_file("kept.fasta", kept)
    if run_command("kept.fasta --report").exit_code == 0 { expect_spared("kept.fasta") }
  })
}

table OldLine | content: Str   | is_skipped: Bool {
  empty       | ""             | true
  spaces      | " \t\u{a0}"    | true
  comment     | "; >Zoë|Zoo"   | true
  indented    | " ;"           | true
  header      | ">Zoë|Zoo"     | false
  bases       | "ACGT"         | false
  prose       | "Zoë > Zoo; 1" | false
}

// Bytes that no text has: a zero, a letter in Latin-1, and a character that's cut short.
type Flaw = zero | latin | cut_short

table flaw_bytes(flaw: Flaw) -> List<u8> {
  :zero      => [0]
  :latin     => [0xfc]
  :cut_short => [0xe2, 0x82]
}

test "--out replaces a file just when it's text that doesn't open with a header" (
  lines: List<OldLine>,
  has_mark: Bool,
  flaw: Flaw?,
  lines_after_flaw: List<OldLine>,
) with scenarios {
  line_end = each("\n", "\r\n", "\r")
  var earlier = concat([if has_mark { "\u{feff}" } else { "" }])
  for line in lines { earlier.extend("{line.content}{line_end}") }
  if flaw is some(kind) {
    earlier.append(flaw_bytes(kind))
    for line in lines_after_flaw { earlier.extend("{line_end}{line.content}") }
  }

  is_protected = flaw is not none or lines.first_where(line => not line.is_skipped) == :header
  with_tool(() => {
    scenarios.write_file("result", earlier)
    outcome = run_command("herd.fasta --report -o result")
    if is_protected {
      expect [refusal(3, over_sequences), refusal(3, over_binary)].has(outcome)
      expect scenarios.read_file_bytes("result") == earlier
    } else {
      expect outcome == CommandResult {} and scenarios.read_file("result") == herd_report
    }
  })
}

test "--out reads all of a long file to see if it's text" with scenarios {
  long = "{"€".repeat(30_000)}\n".repeat(3)
  flawed = concat([long, flaw_bytes(each(Flaw.all))])
  with_tool(() => {
    scenarios.write_file("result", flawed)
    expect run_command("herd.fasta -o result") == refusal(3, over_binary)
    expect scenarios.read_file_bytes("result") == flawed

    scenarios.write_file("result", long)
    expect run_command("herd.fasta -o result") == CommandResult {}
  })
}

test "sequences that are copied to the output's name during the run aren't overwritten"
    with scenarios {
  with_tool(() => {
    // The program's first file operation finds that the name is free.
    (outcome, _) = sim.pause_at_file_operation(
      2,
      1m,
      () => run_command("-o result", input: herd),
      _ => scenarios.write_file("result", herd),
    )

    expect outcome == refusal(3, over_sequences)
    expect scenarios.read_file("result") == herd
  })
}

fn file_count() -> Int { scenarios.main_host().edit_disk(disk => disk.files.size) }

test "data that arrives at any time before the save begins is left alone" with scenarios {
  (operation, has_earlier_result) = (each(1..=40), each(false, true))
  arrival = each(concat([herd]), [0x1f, 0x8b])
  with_tool(() => {
    if has_earlier_result { scenarios.write_file("result", herd_report) }
    (files_before, earlier) = (file_count(), scenarios.read_file("result"))
    (outcome, was_in_time) = sim.pause_at_file_operation(
      operation,
      1m,
      () => run_command("herd.fasta -o result"),
      _ => {
        // A save begins by making a hidden file, and ends by giving that the result's name.
        is_in_time = file_count() == files_before and scenarios.read_file("result") == earlier
        if is_in_time { scenarios.write_file("result", arrival) }
        is_in_time
      },
    )

    if operation == 40 { expect was_in_time is none }  // So no operation was left out.
    if was_in_time == true {
      expect outcome.exit_code == 3 and scenarios.read_file_bytes("result") == arrival
      expect file_count() == files_before + Int(not has_earlier_result)
    } else {
      expect outcome == CommandResult {}
    }
  })
}
