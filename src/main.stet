// The command line. Only this module reads files or prints.
import cli
import io
import printf
import ./tariff { Rejected, Tariff }

// Checks air freight tariffs.
data Options { command: Command }

type Command =
  | check(tariff: cli.File)  // report the problems in a tariff

Options is cli.Cli { command as "COMMAND" }

table Outcome     | exit_code: u8 {
  done            | 0
  tariff_rejected | 1
  file_unusable   | 2
}

// A message may quote a file, so this keeps it to one line that's safe to show.
fn complain(message: Str) { io.print_error(printf.replace_control_chars(message)) }

// Returns none if the tariff has problems, which it reports.
fn load_tariff(file: cli.File) -> Tariff? {
  text = io.read_text(file.path())
  tariff.read(text) catch Rejected { problems } {
    for problem in problems {
      complain("{file.text()}:{problem.line}:{problem.column}: {problem.message}")
    }

    complain(
      "{file.text()} has {problems.size.with_noun("problem", "problems")}, and can't price anything"
    )
    none
  }
}

fn check(file: cli.File) -> Outcome {
  checked = load_tariff(file) else return :tariff_rejected
  routes = checked.routes.size.with_noun("route", "routes")
  Console.print(printf.replace_control_chars("{file.text()} has {routes} and no problems"))
  :done
}

fn run(command: Command) -> Outcome {
  match command {
    :check(file) => check(file)
  }
}

fn main() -> u8 {
  options = cli.read<Options>("tariff") catch e { return cli.report(e) }
  outcome = run(options.command) catch e {
    complain("tariff: {e.unquoted()}")
    Outcome.file_unusable
  }

  outcome.exit_code
}
