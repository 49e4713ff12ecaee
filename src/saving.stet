// Prints or saves the result, and keeps --out from replacing the user's data.
import io
import ./fasta { Opening }

pub table Protected | description: Str {
  sequences         | "a file of sequences"
  binary            | "a file that isn't UTF-8 text"
}

pub type Error = would_overwrite(Protected) | io_failed(io.Error)

pub fn Error.message(self) -> Text {
  match self {
    :would_overwrite(kind) => "the output would overwrite {kind.description}"
    :io_failed(reason) => "couldn't write the output: {reason}"
  }
}

// Prints the output if `out` is none.
pub fn write(out: Path?, output: Str) {
  io.save_or_print(out, add => {
    // This is as late as the file can be looked at, in case data has arrived during the run.
    refuse_to_overwrite(out)
    add(output)
  }) catch io.Error(reason) {
    fail Error.io_failed(reason)
  }
}

// This goes by what the file holds, since nothing says which files a pipe was fed from.
pub fn refuse_to_overwrite(out: Path?) {
  path = out else return
  protected = protected_data(path) catch reason { fail Error.io_failed(reason) }
  if protected is some(kind) { fail Error.would_overwrite(kind) }
}

// Returns what kind of data the file holds, or none if it may be replaced.
fn protected_data(path: Path) -> Protected? {
  existing = io.stat(path) else return none
  if existing.kind is not :file { return none }

  var lines = io.reader(path)
  (line, opening) = skip_comments(edit lines) else return none
  if opening is :header { return :sequences }
  if is_text(line) and is_rest_text(edit lines) { none } else { :binary }
}

// Reads past the lines that are blank or comments, and returns the next, or none at the file's end.
// A line that isn't text is never skipped, whatever it begins with.
fn skip_comments(edit lines: io.Reader) -> (List<u8>, Opening)? {
  while lines.read_line() is some(line) {
    opening = fasta.opening_of(line.utf8_lossy())
    if opening is not :only_comments or not is_text(line) { return (line, opening) }
  }

  none
}

fn is_rest_text(edit lines: io.Reader) -> Bool {
  while lines.read_line() is some(line) {
    if not is_text(line) { return false }
  }

  true
}

fn is_text(line: [u8]) -> Bool { not line.has(0) and line.utf8() is not none }
