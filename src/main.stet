// The command: reads a register as JSON, and prints its settlement.
import cli
import io
import json
import system
import ./floor_area
import ./register { Register }
import ./report

// Settles competing applications for unused floor area.
data Options {
  register: cli.FileOrDash,  // the office's register as JSON, or - for standard input
  as_json: Bool,             // print JSON, which also says what became of each source of area
}

Options is cli.Cli { register as "REGISTER", as_json as "--json" }

fn report_error(exit_code: u8, message: Str) -> u8 {
  io.report(exit_code, "floor-area: {system.unquoted_line(message)}")
}

fn main() -> u8 {
  options = cli.read<Options>("floor-area") catch e { return cli.report(e) }
  input = io.reader_or_stdin(options.register.path()).read_all() catch e {
    return report_error(2, "{e}")
  }

  // Strict, since a misspelled field that was skipped could free area that's in use.
  register = json.decode_strict<Register>(input) catch e { return report_error(1, "{e}") }
  settled = floor_area.settle(register) catch problem { return report_error(1, "{problem}") }

  output = if options.as_json {
    json.pretty(json.encode(settled)) + "\n"
  } else {
    report.text(settled)
  }

  io.with_stdout(add => add(output)) catch e {
    return report_error(3, "the output is incomplete: {e}")
  }

  0
}
