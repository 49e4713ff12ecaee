// The command: it reads the arguments and the input, and writes the result.
import cli
import io
import system
import ./fasta
import ./network { Network }
import ./report
import ./survey { Survey }

// Reads aligned DNA sequences from a FASTA FILE, or from standard input. Each header is
// >ANIMAL|SITE.
data Options {
  file: cli.FileOrDash?,
  captive: List<Text>,  // a captive site, which may be repeated (default: captive)
}

Options is cli.Cli { file as "FILE", captive as "-c --captive SITE" }

// The ways that a run can fail. Each holds the message for the user.
type Failure = bad_data(Text) | read_failed(Text) | write_failed(Text)

fn read_alignment(path: Path?) -> fasta.Alignment {
  bytes = io.reader_or_stdin(path).read_all() catch e { fail Failure.read_failed("{e}") }
  text = bytes.utf8() else fail Failure.bad_data("the input isn't UTF-8 text")
  fasta.parse(text) catch e { fail Failure.bad_data(e.message()) }
}

fn run(options: Options) {
  alignment = read_alignment(options.file?.path())
  captive: List<Text> = if options.captive.is_empty() { ["captive"] } else { options.captive }
  surveyed = Survey.of(alignment, captive) catch e { fail Failure.bad_data(e.message()) }
  output = report.text(Network.of(surveyed))
  io.with_stdout(add => add(output)) catch e {
    fail Failure.write_failed("couldn't write the output: {e}")
  }
}

fn report_error(exit_code: u8, message: Str) -> u8 {
  io.report(exit_code, "variant-network: {system.unquoted_line(message)}")
}

fn main() -> u8 {
  options = cli.read<Options>("variant-network") catch e { return cli.report(e) }
  run(options) catch failure {
    return match failure {
      :bad_data(message) => report_error(1, message)
      :read_failed(message) => report_error(2, message)
      :write_failed(message) => report_error(3, message)
    }
  }

  0
}
