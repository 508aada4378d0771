// The command: it reads the files, and prints the report.
import cli
import io
import system
import ./ledger
import ./money
import ./sheet

// Tests invoice sampling plans against planted errors, and then draws the real sample.
data Options {
  ledger: cli.File,  // a CSV file with the columns invoice and amount
}

Options is cli.Cli { ledger as "LEDGER" }

type Failure = bad_input(Text) | write_failed(Text)

fn load<T: Owned>(file: cli.File, parse: fn(Str) -> T fails sheet.Invalid) -> T {
  text = io.read_text(file.path()) catch e { fail Failure.bad_input(e.unquoted()) }
  parse(text) catch e {
    fail Failure.bad_input("{file.text()}: line {e.line}: {e.message}")
  }
}

fn print(text: Str) {
  io.write_stdout(text) catch e { fail Failure.write_failed("the report is incomplete: {e}") }
}

fn run(options: Options) -> u8 {
  book = load(options.ledger, ledger.parse)
  print(
    "Ledger: {book.amounts.size.with_noun("invoice", "invoices")}, {money.with_commas(book.total)} in all\n"
  )
  0
}

fn report_error(exit_code: u8, message: Str) -> u8 {
  io.report(exit_code, "rehearse: {system.unquoted_line(message)}")
}

fn main() -> u8 {
  options = cli.read<Options>("rehearse") catch e { return cli.report(e) }
  run(options) catch failure {
    match failure {
      :bad_input(message) => report_error(2, message)
      :write_failed(message) => report_error(3, message)
    }
  }
}
