// The command that drives the library.
import charges { Dispute }
import cli
import io
import json
import printf
import ./report

// Recalculates the lateness charges in a dispute, which is read as JSON from FILE or standard
// input.
data Options {
  file: cli.File?,
  reassign: List<Text>,  // accept this delay as the client's too
  as_json: Bool,         // print JSON in place of the report
}

Options is cli.Cli {
  file as "FILE", reassign as "--reassign DELAY", as_json as "--json"
}

const invalid_dispute: u8 = 1
const unreadable_input: u8 = 2
const lost_output: u8 = 3

fn recalculate(input: [u8], options: Options) -> Text {
  var facts = json.decode_strict<Dispute>(input)
  facts.reassigned.extend(options.reassign)
  assessed = charges.assess(facts)
  if options.as_json { json.pretty(json.encode(assessed)) + "\n" } else { report.render(assessed) }
}

fn report_error(exit_code: u8, message: Str) -> u8 {
  io.print_error("reopen: {printf.replace_control_chars(message)}")
  exit_code
}

fn main() -> u8 {
  options = cli.read<Options>("reopen") catch e { return cli.report(e) }
  input = io.reader_or_stdin(options.file?.path()).read_all() catch e {
    return report_error(unreadable_input, "{e}")
  }

  output = recalculate(input, options) catch e { return report_error(invalid_dispute, "{e}") }
  io.with_stdout(print => print(output)) catch e {
    return report_error(lost_output, "the output is incomplete: {e}")
  }

  0
}
