// The teabids command: reads a sale, runs it, and prints the results.
import cli
import io
import json
import system
import teabids { Results, Sale }

// Runs buyers' standing instructions through a tea auction's catalog.
data Options {
  file: cli.FileOrDash,  // the sale in JSON, or - for standard input
  as_json: Bool,         // print JSON instead of tables
}

Options is cli.Cli { file as "SALE", as_json as "--json" }

const invalid_sale = 1
const unreadable_input = 2
const lost_output = 3

fn report_error(exit_code: u8, message: Str) -> u8 {
  io.report(exit_code, "teabids: {system.unquoted_line(message)}")
}

fn warn(message: Str) {
  Log.line("teabids: warning: {system.unquoted_line(message)}")
}

// Returns the exit code.
fn print_output(output: Str) -> u8 {
  claim if result == 0 { io.printed() == output.bytes }

  io.with_stdout(print => print(output)) catch e {
    return report_error(lost_output, "the output is incomplete: {e}")
  }

  0
}

fn main() -> u8 {
  // Once the options are read, an exit code of 0 means that the input was a sale, and that its
  // results were printed untouched, in the form that was asked for. Which input is opened, and the
  // layout, are only tested.
  claim if result == 0 {
    after cli.read<Options>(_) returned chosen {
      any Sale.from_json(_) returned sale {
        results = Results.of(sale)
        wanted = if chosen.as_json { "{json.encode(results)}\n" } else { teabids.tables(results) }
        io.printed() == wanted.bytes
      }
    }
  }

  claim before Sale.from_json(parsed) {
    any io.Reader.read_all() returned input { input == parsed }
  }

  // Only a write that reports a loss reaches standard output, and a loss has its own exit code.
  claim never uses Stdout except [io.with_stdout, cli.read]
  claim before cli.read<Options>(prints_help: prints) { not prints }
  claim after io.with_stdout(_) failed _ { result == lost_output }

  options = cli.read<Options>("teabids", prints_help: false) catch e {
    if e.reason is :help { return print_output(e.help.map(line => "{line}\n").join("")) }
    return io.report(e.exit_code(), "teabids: {e} (see --help)")
  }

  source = io.reader_or_stdin(options.file.path()).read_all() catch e {
    return report_error(unreadable_input, "{e}")
  }

  sale = Sale.from_json(source) catch e { return report_error(invalid_sale, "{e}") }
  for warning in teabids.warnings_of(sale) { warn("{warning}") }

  results = Results.of(sale)
  output = if options.as_json { "{json.encode(results)}\n" } else { teabids.tables(results) }
  prove io.printed() == "".bytes  // Nothing comes before the results.
  print_output(output)
}
