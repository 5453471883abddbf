// Runs the real main on tariffs whose rates depend on the date and the type of cargo.
import server/scenarios { CommandResult, run_command, write_file }
import ./main

const settings = "currency EUR\ndivisor 6000 cm3 per kg\ncargo general, perishable, flowers\n"
const flat = "\{ minimum 75.00 break 0 kg and over at 5.00 }"
const header = "id,origin,destination,cargo,weight_kg,volume_m3,date"

// The first of these lines is line 4 of the tariff.
fn expect_check(lines: [Str], expected: CommandResult) {
  scenarios.run(main.main, autostart: false, () => {
    write_file("t", settings + lines.join("\n"))
    expect run_command("check t") == expected
  })
}

fn expect_price(lines: [Str], rows: [Str], expected: CommandResult) {
  scenarios.run(main.main, autostart: false, () => {
    write_file("t", settings + lines.join("\n"))
    write_file("s.csv", rows.join("\n"))
    expect run_command("price t s.csv") == expected
  })
}

fn rejected(problems: [Str]) -> CommandResult {
  count = problems.size.with_noun("problem", "problems")
  CommandResult {
    exit_code: 1,
    stderr: "{problems.join("\n")}\nt has {count}, and can't price anything\n",
  }
}

test "cargo gets the version that names it, or else the one with no for, and dates are ignored"
    with scenarios {
  lines = [
    "route FRA -> JFK {flat}",
    "route FRA -> JFK for flowers \{ minimum 60.00 break 0 kg and over at 3.00 }",
    "route FRA -> NBO for flowers {flat}",
  ]

  rows = [
    header,
    "A1,FRA,JFK,general,50,0,next week",
    "A2,FRA,JFK,flowers,50,0,",
    "A3,FRA,NBO,general,50,0,2027-04-01",
  ]

  stdout = """
    A1: FRA -> JFK, general
      Chargeable weight 50 kg (actual 50 kg, volumetric 0 kg)
      Freight, 50 kg at 5.00                        250.00
      Total EUR                                     250.00

    A2: FRA -> JFK, flowers
      Rates for flowers
      Chargeable weight 50 kg (actual 50 kg, volumetric 0 kg)
      Freight, 50 kg at 3.00                        150.00
      Total EUR                                     150.00

    Priced 2 of 3 shipments

    """

  stderr = "s.csv:4: A3 not priced: route FRA -> NBO has no rates for general\n"
  expect_price(lines, rows, CommandResult { exit_code: 3, stdout, stderr })
}

test "a version is repeated at the first that it clashes with, and its cargo has to be known"
    with scenarios {
  lines = [
    "route FRA -> JFK for flowers, Flowers {flat}",
    "route FRA -> JFK {flat}",
    "route FRA -> JFK for perishable, FLOWERS {flat}",
    "route FRA -> JFK for perishable {flat}",
    "route FRA -> JFK for general, flowrs {flat}",
    "route FRA -> JFK {flat}",
  ]

  expect_check(lines[..2], CommandResult { stdout: "t has 1 route and no problems\n" })
  expect_check(lines, rejected([
    "t:6:1: route FRA -> JFK is already defined on line 4",
    "t:7:1: route FRA -> JFK is already defined on line 6",
    "t:8:31: the tariff has no type of cargo named 'flowrs'",
    "t:9:1: route FRA -> JFK is already defined on line 5",
  ]))
}

test "versions clash if they share one day and one type of cargo" with scenarios {
  lines = [
    "route FRA -> JFK {flat}",
    "route FRA -> JFK for flowers from 2027-04-01 {flat}",
    "route FRA -> JFK for perishable, flowers until 2027-04-01 {flat}",
  ]

  expect_check(lines, rejected(["t:6:1: route FRA -> JFK is already defined on line 5"]))
}

test "a version prices its own days, and a day with no version gets a reason" with scenarios {
  lines = [
    "route FRA -> JFK from 2027-04-02 {flat}",
    "route FRA -> JFK until 2027-03-31 {flat.replace("5.00 }", "4.00 }")}",
  ]

  rows = [
    header,
    "A1,FRA,JFK,general,50,0,2027-03-31",
    "A2,FRA,JFK,general,50,0,2027-04-01",
    "A3,FRA,JFK,flowrs,50,0,2027-04-01",
  ]

  stdout = """
    A1: FRA -> JFK, general, 2027-03-31
      Rates until 2027-03-31
      Chargeable weight 50 kg (actual 50 kg, volumetric 0 kg)
      Freight, 50 kg at 4.00                        200.00
      Total EUR                                     200.00

    Priced 1 of 3 shipments

    """

  stderr = """
    s.csv:3: A2 not priced: route FRA -> JFK has no rates for general on 2027-04-01
    s.csv:4: A3 not priced: the tariff has no type of cargo named 'flowrs'

    """

  expect_price(lines, rows, CommandResult { exit_code: 3, stdout, stderr })
}

test "a date on any surcharge makes the date column required" with scenarios {
  peak = `surcharge "Peak" from 2027-10-01: 25`
  route = each("{flat}\n{peak}", flat.replace("}", "{peak} }"))
  rows = [header.trim_suffix(",date"), "A1,FRA,JFK,general,50,0"]
  stderr = "s.csv:1: there's no column named date, so nothing was priced\n"
  expect_price(["route FRA -> JFK {route}"], rows, CommandResult { exit_code: 2, stderr })
}

test "outside its period a surcharge isn't charged, or even worked out" with scenarios {
  lines = [
    "route FRA -> JFK {flat}",
    `surcharge "Peak" from 2027-10-01: 25`,
    `surcharge "Bulk" until 2027-09-30: 1 when 1 / volume > 1`,
  ]

  rows = [header, "A1,FRA,JFK,general,50,0,2027-10-01", "A2,FRA,JFK,general,50,0,2027-09-30"]
  stdout = """
    A1: FRA -> JFK, general, 2027-10-01
      Chargeable weight 50 kg (actual 50 kg, volumetric 0 kg)
      Freight, 50 kg at 5.00                        250.00
      Peak                                           25.00
      Total EUR                                     275.00

    Priced 1 of 2 shipments

    """

  stderr = "s.csv:3: A2 not priced: surcharge \"Bulk\" divides by zero\n"
  expect_price(lines, rows, CommandResult { exit_code: 3, stdout, stderr })
}
