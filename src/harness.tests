// Runs the real main on a simulated machine, for the tests of every subject. The tariff is in the
// file t there, and the shipments are in s.csv.
import server/scenarios { CommandResult, run_command }
import ./main

// The breaks are on lines 6 to 8, and whatever is added to this starts on line 10.
pub const usual_tariff = """
  currency EUR
  divisor 6000 cm3 per kg
  cargo general, perishable, dangerous
  route FRA -> JFK \{
    minimum 75.00
    break 0 to 45 kg at 5.20
    break 45 to 100 kg at 4.10
    break 100 kg and over at 3.40
  }

  """

pub const fuel = "surcharge \"Fuel\": 0.85 * weight\n"
pub const header = "id,origin,destination,cargo,weight_kg,volume_m3\n"
pub const usual_row = "A1,FRA,JFK,general,200,0"

pub fn run_main(command: Str, tariff: Str = "", shipments: Str = "") -> CommandResult {
  var outcome: CommandResult? = none
  files = [("t", tariff.bytes), ("s.csv", shipments.bytes)]
  scenarios.run(main.main, autostart: false, files: files, () => { outcome = run_command(command) })
  outcome else panic("the command has been run")
}

pub fn run_check(tariff: Str) -> CommandResult { run_main("check t", tariff) }

pub fn run_price(tariff: Str, shipments: Str) -> CommandResult {
  run_main("price t s.csv", tariff, shipments)
}

// The result for a tariff with these problems, each of which starts with its line and column.
pub fn rejected(problems: [Str]) -> CommandResult {
  lines = problems.map(problem => "t:{problem}\n").join("")
  count = problems.size.with_noun("problem", "problems")
  CommandResult { exit_code: 1, stderr: "{lines}t has {count}, and can't price anything\n" }
}

// The result for a file of shipments that's refused whole.
pub fn unreadable(line: Int, reason: Str) -> CommandResult {
  CommandResult { exit_code: 2, stderr: "s.csv:{line}: {reason}, so nothing was priced\n" }
}
