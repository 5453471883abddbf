// The command line. Only this module reads files or prints.
import cli
import io
import printf
import ./csv_rows { Unreadable }
import ./printing
import ./quotes
import ./shipments { Row }
import ./tariff { Rejected, Tariff }

// Checks air freight tariffs, and prices shipments by them.
data Options { command: Command }

type Command =
  | check(tariff: cli.File)                       // report the problems in a tariff
  | price(tariff: cli.File, shipments: cli.File)  // check it, then quote each shipment in a CSV

Options is cli.Cli { command as "COMMAND" }

table Outcome     | exit_code: u8 {
  done            | 0
  tariff_rejected | 1
  file_unusable   | 2
  some_unpriced   | 3
}

// A message may quote a file, so this keeps it to one line that's safe to show.
fn complain(message: Str) { io.print_error(printf.replace_control_chars(message)) }

// Returns none if the tariff has problems, which it reports.
fn load_tariff(file: cli.File) -> Tariff? {
  text = io.read_text(file.path())
  tariff.read(text) catch Rejected { problems } {
    for problem in problems {
      complain("{file.text()}:{problem.line}:{problem.column}: {problem.message}")
    }

    count = problems.size.with_noun("problem", "problems")
    complain("{file.text()} has {count}, and can't price anything")
    none
  }
}

fn check(file: cli.File) -> Outcome {
  checked = load_tariff(file) else return :tariff_rejected
  routes = checked.routes.size.with_noun("route", "routes")
  Console.print(printf.replace_control_chars("{file.text()} has {routes} and no problems"))
  :done
}

fn price(tariff_file: cli.File, shipments_file: cli.File) -> Outcome {
  checked = load_tariff(tariff_file) else return :tariff_rejected
  name = shipments_file.text()
  text = io.read_text(shipments_file.path())
  rows = shipments.read(text, needs_dates: checked.has_dates) catch Unreadable { line, reason } {
    complain("{name}:{line}: {reason}, so nothing was priced")
    return :file_unusable
  }

  unpriced = answer_all(checked, name, rows)
  priced = (rows.size - unpriced).with_commas()
  Console.print("Priced {priced} of {rows.size.with_noun("shipment", "shipments")}")
  if unpriced == 0 { :done } else { :some_unpriced }
}

spec fn can_be_priced(checked: Tariff, row: Row) -> Bool {
  row.content is :shipment(shipment) and quotes.reason_to_refuse(checked, shipment) is none
}

// Prints a quote or a reason for each row, and returns how many got a reason.
fn answer_all(checked: Tariff, file_name: Str, rows: [Row]) -> Int {
  claim result == rows.count(row => not can_be_priced(checked, row))
  claim complain.calls.size == result and Console.print.calls.size == rows.size - result

  var unpriced = 0
  for index, row in rows {
    invariant complain.calls.size == unpriced and Console.print.calls.size == index - unpriced

    match answer(checked, row) {
      :quote(text) => Console.print(text)
      :refusal(reason) => {
        complain("{file_name}:{row.line}: {reason}")
        unpriced += 1
      }
    }
  }

  unpriced
}

type Answer = quote(Text) | refusal(Text)

fn answer(checked: Tariff, row: Row) -> Answer {
  claim (result is :quote(_)) == can_be_priced(checked, row)

  match row.content {
    :invalid(reason) => :refusal("not priced: {reason}")
    :shipment(shipment) => {
      quote = quotes.quote(checked, shipment) catch refusal {
        return :refusal("{shipment.id} not priced: {printing.refusal_text(shipment, refusal)}")
      }

      :quote(printing.quote_text(shipment, quote, checked.currency))
    }
  }
}

fn run(command: Command) -> Outcome {
  // Nothing is printed, and so nothing is quoted, unless the tariff was accepted.
  claim before Console.print(_) { tariff.read returned _ }

  match command {
    :check(file) => check(file)
    :price(tariff_file, shipments_file) => price(tariff_file, shipments_file)
  }
}

fn main() -> u8 {
  options = cli.read<Options>("tariff") catch e { return cli.report(e) }
  outcome = run(options.command) catch e {
    complain("tariff: {e.unquoted()}")
    Outcome.file_unusable
  }

  outcome.exit_code
}
