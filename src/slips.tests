// Slips of a clerk's that would give a wrong bill if they were let through. These tests run the
// real main on a simulated machine.
import server/scenarios { CommandResult }
import ./harness { fuel, header, rejected, run_check, run_price, usual_row, usual_tariff }

test "fuel that's pasted in again with an unseen character isn't charged twice" with scenarios {
  unseen = each("\u{1f}", "\u{0}", "\u{1}", "\u{7f}", "\u{9d}", "\u{2800}")
  shown = if unseen == "\u{2800}" { unseen } else { "\u{fffd}" }
  expect run_price(
    usual_tariff + fuel + fuel.replace("Fuel", "Fuel{unseen}"),
    "{header}{usual_row}\n",
  ) == rejected(["11:1: surcharge \"Fuel{shown}\" is already defined on line 10"])
}

test "a blank Braille cell isn't a name" with scenarios {
  expect run_price(usual_tariff + fuel.replace("Fuel", "\u{2800}"), "{header}{usual_row}\n")
    == rejected(["10:11: a name can't be blank"])
}

const stray_kg = "this 'kg' has no weight or actual_weight with it: "
  + "to charge by the kilogram, multiply by the weight, as in 0.85 * weight"

test "fuel of 0.85 kg isn't charged as a flat 0.85" with scenarios {
  expect run_price(usual_tariff + "surcharge \"Fuel\": 0.85 kg\n", "{header}{usual_row}\n")
    == rejected(["10:24: {stray_kg}"])
}

test "a volume isn't compared with kilograms, even beside a weight that is" with scenarios {
  bulky = "surcharge \"Bulky\": if weight < 100 kg then 20 else 35 "
    + "when actual_weight > 5 kg and volume > 100 kg\n"
  expect run_check(usual_tariff + bulky) == rejected(["10:98: {stray_kg}"])
}

test "input that only comes near these slips is priced" with scenarios {
  surcharges = """
    surcharge "Screening": 0.1 * max(weight, 45 kg)
    surcharge "Handling": if weight < 100 kg then 20 else 35 when 10 kg < actual_weight
    """

  headings = "\u{feff}{header.trim()},discount_percent,discount_reason"
  rows = "{headings}\n{usual_row},10,contract\n{headings}\nA2,FRA,JFK,general,20,0,,see weight_kg\n"
  stdout = """
    A1: FRA -> JFK, general
      Chargeable weight 200 kg (actual 200 kg, volumetric 0 kg)
      Freight, 200 kg at 3.40                       680.00
      Discount, 10%                                 -68.00
      Fuel                                          170.00
      Screening                                      20.00
      Handling                                       35.00
      Total EUR                                     837.00

    A2: FRA -> JFK, general
      Chargeable weight 20 kg (actual 20 kg, volumetric 0 kg)
      Freight, 20 kg at 5.20                        104.00
      Fuel                                           17.00
      Screening                                       4.50
      Handling                                       20.00
      Total EUR                                     145.50

    Priced 2 of 3 shipments

    """

  stderr = "s.csv:3: not priced: weight_kg 'weight_kg' isn't a number\n"
  expect run_price(usual_tariff + fuel + surcharges, rows)
    == CommandResult { exit_code: 3, stdout, stderr }
}
