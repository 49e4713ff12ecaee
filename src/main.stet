// The command: it reads the arguments and the input, and writes the result.
import cli
import io
import system
import ./captivity
import ./fasta
import ./merges { Merge, Merges, are_independent }
import ./network { Network }
import ./picture
import ./reads
import ./report
import ./saving
import ./survey { Survey }
import ./variants { Limit }

// Draws a network of DNA variants as SVG, with rings around those that captivity lacks. It reads
// aligned sequences from a FASTA FILE, or from standard input. Each header is >ANIMAL|SITE.
// A site named "captive" is always captive, and --captive names more. Without that option, the
// input has to have a site named "captive". With it, it needn't, but any name that's given to it
// and has no samples is refused, "captive" included.
// An animal's unknowns are its positions without A, C, G or T. --max-unknown N compares the
// positions that are known in every animal with at most N unknowns. It keeps each animal that's
// known at all of those, even one over the limit, and sets the others aside. To help choose N,
// --reads shows what each limit would yield, and lists the animals that have unknowns.
// --merge FROM=TO counts the animals at site FROM as being from site TO, as if their headers said
// so. TO may be a site in the input or a new name, and --captive takes the names after merging.
// FROM has to have samples, and can't be given twice or also be a TO.
data Options {
  file: cli.FileOrDash?,
  captive: List<Text>,  // a captive site, besides any named "captive"
  merge: List<Merge>,   // count the animals at site FROM as being from site TO
  out: cli.File?,       // save to this file, and print nothing
  report: Bool,         // write a text report in place of the picture
  max_unknown: Limit?,  // set aside reads with over N unknowns, if they cost positions
  reads: Bool,          // write what each limit would yield, in place of the picture
}
  where not (reads and (report or max_unknown is not none)),
    "--reads can't be used with --report or --max-unknown",
    are_independent(merge), "--merge can't take a site twice as a FROM, or as both a FROM and a TO"

Options is cli.Cli {
  file as "FILE",
  captive as "-c --captive SITE",
  merge as "--merge FROM=TO",
  out as "-o --out FILE",
  max_unknown as "--max-unknown N"
}

// The ways that a run can fail, apart from saving. Each holds the message for the user.
type Failure = bad_data(Text) | read_failed(Text)

fn read_alignment(bytes: [u8]) -> fasta.Alignment {
  text = bytes.utf8() else fail Failure.bad_data("the input isn't UTF-8 text")
  fasta.parse(text) catch e { fail Failure.bad_data(e.message()) }
}

fn describe(take alignment: fasta.Alignment, options: Options) -> Text {
  merges = Merges.of(options.merge, alignment.samples)
  if options.reads { return reads.text(alignment, options.captive, merges) }
  joined = Network.of(Survey.of(alignment, options.captive, options.max_unknown, merges))
  if options.report { report.text(joined) } else { picture.draw(joined) }
}

fn run(options: Options) {
  input = io.reader_or_stdin(options.file?.path()).read_all() catch e {
    fail Failure.read_failed("{e}")
  }

  alignment = read_alignment(input)
  out = options.out?.path()

  // Writing checks this too, but the search can take minutes, and a refusal shouldn't wait for it.
  saving.refuse_to_overwrite(out)

  output = describe(alignment, options) catch e {
    fail Failure.bad_data(match e {
      merges.NoSuchSite(missing) => missing.message()
      captivity.MissingSite(missing) => missing.message()
      survey.Error(reason) => reason.message()
    })
  }

  saving.write(out, output)
}

fn report_error(exit_code: u8, message: Str) -> u8 {
  io.report(exit_code, "variant-network: {system.unquoted_line(message)}")
}

fn main() -> u8 {
  options = cli.read<Options>("variant-network") catch e { return cli.report(e) }
  run(options) catch failure {
    return match failure {
      Failure(:bad_data(message)) => report_error(1, message)
      Failure(:read_failed(message)) => report_error(2, message)
      saving.Error(reason) => report_error(3, reason.message())
    }
  }

  0
}
