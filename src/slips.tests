// Slips of a clerk's that would give a wrong bill if they were let through. These tests run the
// real main on a simulated machine.
import server/scenarios { CommandResult, run_command, write_file }
import ./main

// A surcharge that's added to this is on line 10.
const rates = """
  currency EUR
  divisor 6000 cm3 per kg
  cargo general
  route FRA -> JFK \{
    minimum 75.00
    break 0 to 45 kg at 5.20
    break 45 to 100 kg at 4.10
    break 100 kg and over at 3.40
  }

  """

const fuel = "surcharge \"Fuel\": 0.85 * weight\n"
const header = "id,origin,destination,cargo,weight_kg,volume_m3"
const row = "A1,FRA,JFK,general,200,0"

fn expect_price(surcharges: Str, rows: Str, expected: CommandResult) {
  scenarios.run(main.main, autostart: false, () => {
    write_file("t", rates + surcharges)
    write_file("s.csv", rows)
    expect run_command("price t s.csv") == expected
  })
}

fn unreadable(line: Int, reason: Str) -> CommandResult {
  CommandResult { exit_code: 2, stderr: "s.csv:{line}: {reason}, so nothing was priced\n" }
}

test "discounts under a misspelled heading aren't dropped" with scenarios {
  heading = each("Discount Percent", "discount_percent\u{200b}")
  expect_price(
    fuel,
    "{header},{heading}\n{row},10\n",
    unreadable(line: 1, "discounts are read only from discount_percent, and not from '{heading}'"),
  )
}

test "a second file that's joined on isn't read by the first one's header" with scenarios {
  second = "id,origin,destination,cargo,Volume_m3,Weight_kg\nB1,FRA,JFK,general,0.5,20\n"
  expect_price(
    fuel,
    "{header}\n{row}\n{second}",
    unreadable(
      line: 3,
      "this is a second header, and it differs from the first (look for joined files)",
    ),
  )
}

test "a file whose lines end in U+2028 isn't taken for one long header" with scenarios {
  lines = ["{header},note", "{row},x", "A2,FRA,JFK,general,20,0,y"]
  reason = "the header has the character U+2028, at which only some editors end a line "
    + "(use an ordinary line break)"
  expect_price(fuel, "{lines.join("\u{2028}")}\u{2028}", unreadable(line: 1, reason))
}

fn rejected(problem: Str) -> CommandResult {
  CommandResult { exit_code: 1, stderr: "t:{problem}\nt has 1 problem, and can't price anything\n" }
}

test "fuel that's pasted in again with an unseen character isn't charged twice" with scenarios {
  unseen = each("\u{1f}", "\u{0}", "\u{1}", "\u{7f}", "\u{9d}", "\u{2800}")
  shown = if unseen == "\u{2800}" { unseen } else { "\u{fffd}" }
  expect_price(
    fuel + fuel.replace("Fuel", "Fuel{unseen}"),
    "{header}\n{row}\n",
    rejected("11:1: surcharge \"Fuel{shown}\" is already defined on line 10"),
  )
}

test "a blank Braille cell isn't a name" with scenarios {
  expect_price(
    fuel.replace("Fuel", "\u{2800}"),
    "{header}\n{row}\n",
    rejected("10:11: a name can't be blank"),
  )
}

const stray_kg = "this 'kg' has no weight or actual_weight with it: "
  + "to charge by the kilogram, multiply by the weight, as in 0.85 * weight"

test "fuel of 0.85 kg isn't charged as a flat 0.85" with scenarios {
  expect_price("surcharge \"Fuel\": 0.85 kg\n", "{header}\n{row}\n", rejected("10:24: {stray_kg}"))
}

test "a volume isn't compared with kilograms, even beside a weight that is" with scenarios {
  bulky = "surcharge \"Bulky\": if weight < 100 kg then 20 else 35 "
    + "when actual_weight > 5 kg and volume > 100 kg\n"
  scenarios.run(main.main, autostart: false, () => {
    write_file("t", rates + bulky)
    expect run_command("check t") == rejected("10:98: {stray_kg}")
  })
}

test "input that only comes near these slips is priced" with scenarios {
  surcharges = """
    surcharge "Screening": 0.1 * max(weight, 45 kg)
    surcharge "Handling": if weight < 100 kg then 20 else 35 when 10 kg < actual_weight
    """

  headings = "\u{feff}{header},discount_percent,discount_reason"
  rows = "{headings}\n{row},10,contract\n{headings}\nA2,FRA,JFK,general,20,0,,see weight_kg\n"
  stdout = """
    A1: FRA -> JFK, general
      Chargeable weight 200 kg (actual 200 kg, volumetric 0 kg)
      Freight, 200 kg at 3.40                       680.00
      Discount, 10%                                 -68.00
      Fuel                                          170.00
      Screening                                      20.00
      Handling                                       35.00
      Total EUR                                     837.00

    A2: FRA -> JFK, general
      Chargeable weight 20 kg (actual 20 kg, volumetric 0 kg)
      Freight, 20 kg at 5.20                        104.00
      Fuel                                           17.00
      Screening                                       4.50
      Handling                                       20.00
      Total EUR                                     145.50

    Priced 2 of 3 shipments

    """

  stderr = "s.csv:3: not priced: weight_kg 'weight_kg' isn't a number\n"
  expect_price(fuel + surcharges, rows, CommandResult { exit_code: 3, stdout, stderr })
}
