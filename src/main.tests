// Runs the real main on a simulated machine. The tests that do so are in command/, with a file for
// each subject, and in names.tests.
import server/scenarios { CommandResult }

pub const herd = """
  >n1|North
  AACCGGTN
  >n2|North
  AACCGGTT
  >s1|South
  CCCCGGTT
  >s2|South
  CAACGGTA
  >z1|Captive
  AACCGGTT
  """

pub const herd_report: Str = embed "../test/herd.txt"
pub const wallabies: Str = embed "../examples/wallabies.fasta"

pub fn with_tool(scene: fn()) {
  scenarios.run(main, autostart: false, files: [("herd.fasta", herd)], scene)
}

pub fn refusal(exit_code: u8, message: Str) -> CommandResult {
  CommandResult { exit_code, stderr: "variant-network: {message}\n" }
}
