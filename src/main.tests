// These tests run the real main on a simulated machine.
import server/scenarios { CommandResult }
import ./harness { fuel, header, rejected, run_check, run_main, run_price, usual_row, usual_tariff }

const with_gap = usual_tariff.replace("break 45", "break 50")
const gap = "7:3: gap before this break: no rate covers 45 kg to 50 kg"

const with_overlap = usual_tariff.replace("break 100", "break 90")
const overlap = "8:3: overlap with the break on line 7: both cover 90 kg to 100 kg"

test "check accepts a good tariff, and points at a gap or an overlap" with scenarios {
  expect run_check(usual_tariff) == CommandResult { stdout: "t has 1 route and no problems\n" }
  expect run_check(with_gap) == rejected([gap])
  expect run_check(with_overlap) == rejected([overlap])
}

test "check points at a misspelled type of cargo in a condition" with scenarios {
  expect run_check(usual_tariff + `surcharge "Cool chain": 8 when cargo is perishible`)
    == rejected(["10:41: the tariff has no type of cargo named 'perishible'"])
}

test "a missing file or a wrong command line exits with 2" with scenarios {
  expect run_main("check x")
    == CommandResult { exit_code: 2, stderr: "tariff: x: no such file or folder\n" }
  expect run_main("check").exit_code == 2
  expect run_main("--help").stdout.contains("usage")
}

test "price itemizes each shipment, and says when a heavier break or the minimum applied"
    with scenarios {
  rows = "A,FRA,JFK,general,120,1.2\nB,FRA,JFK,general,37.6,0.1\nC,FRA,JFK,general,2,0\n"
  stdout = """
    A: FRA -> JFK, general
      Chargeable weight 200 kg (actual 120 kg, volumetric 200 kg)
      Freight, 200 kg at 3.40                       680.00
      Total EUR                                     680.00

    B: FRA -> JFK, general
      Chargeable weight 38 kg (actual 37.6 kg, volumetric 16.667 kg)
      Heavier break is cheaper: 45 kg at 4.10 = 184.50, not 38 kg at 5.20 = 197.60
      Freight, 45 kg at 4.10                        184.50
      Total EUR                                     184.50

    C: FRA -> JFK, general
      Chargeable weight 2 kg (actual 2 kg, volumetric 0 kg)
      Minimum applies: 2 kg at 5.20 = 10.40 is below it
      Freight, minimum charge                        75.00
      Total EUR                                      75.00

    Priced 3 of 3 shipments

    """

  expect run_price(usual_tariff, header + rows) == CommandResult { stdout }
}

test "a tie names no heavier break and no minimum, and a far heavier break can win" with scenarios {
  rates = """
    currency USD
    divisor 5000 cm3 per kg
    round weight up to 1 kg
    cargo general
    route FRA -> JFK \{
      minimum 50.00
      break 300 kg and over at 1.25
      break 0 to 50 kg at 5.00
      break 50 to 100 kg at 4.00
      break 100 to 300 kg at 3.90
    }
    """

  rows = """
    id,origin,destination,cargo,weight_kg,volume_m3
    A1,FRA,JFK,general,40,0
    A2,FRA,JFK,general,40.001,0
    A3,FRA,JFK,general,10,0.475
    A4,FRA,JFK,general,10,0
    """

  stdout = """
    A1: FRA -> JFK, general
      Chargeable weight 40 kg (actual 40 kg, volumetric 0 kg)
      Freight, 40 kg at 5.00                        200.00
      Total USD                                     200.00

    A2: FRA -> JFK, general
      Chargeable weight 41 kg (actual 40.001 kg, volumetric 0 kg)
      Heavier break is cheaper: 50 kg at 4.00 = 200.00, not 41 kg at 5.00 = 205.00
      Freight, 50 kg at 4.00                        200.00
      Total USD                                     200.00

    A3: FRA -> JFK, general
      Chargeable weight 95 kg (actual 10 kg, volumetric 95 kg)
      Heavier break is cheaper: 300 kg at 1.25 = 375.00, not 95 kg at 4.00 = 380.00
      Freight, 300 kg at 1.25                       375.00
      Total USD                                     375.00

    A4: FRA -> JFK, general
      Chargeable weight 10 kg (actual 10 kg, volumetric 0 kg)
      Freight, 10 kg at 5.00                         50.00
      Total USD                                      50.00

    Priced 4 of 4 shipments

    """

  expect run_price(rates, rows) == CommandResult { stdout }
}

test "a tariff with a gap or an overlap prices nothing, even at a weight that's clear of it"
    with scenarios {
  shipments = header + "A,FRA,JFK,general,{each(10, 200)},0\n"
  expect run_price(with_gap, shipments) == rejected([gap])
  expect run_price(with_overlap, shipments) == rejected([overlap])
}

test "a shipment that can't be priced gets a reason, and doesn't stop the others" with scenarios {
  rows = [
    "A,JFK,FRA,general,10,0",
    "B,FRA,JFK,dangerus,10,0",
    "C,FRA,JFK,general,4999.9,0",
    "D,FRA,JFK,general,ten,0",
    "E,FRA,JFK,general,9223372036854775.807,0",
    "F,FRA,JFK,general,20,0",
  ]

  stdout = """
    F: FRA -> JFK, general
      Chargeable weight 20 kg (actual 20 kg, volumetric 0 kg)
      Freight, 20 kg at 5.20                        104.00
      Total EUR                                     104.00

    Priced 1 of 6 shipments

    """

  stderr = """
    s.csv:2: A not priced: the tariff has no route JFK -> FRA
    s.csv:3: B not priced: the tariff has no type of cargo named 'dangerus'
    s.csv:4: C not priced: its chargeable weight is 5000 kg, and the route takes only weights under 5000 kg
    s.csv:5: not priced: weight_kg 'ten' isn't a number
    s.csv:6: E not priced: its weight or its price is too large to work out

    """

  with_limit = usual_tariff.replace("100 kg and over", "100 to 5000 kg")
  expect run_price(with_limit, header + rows.join("\n"))
    == CommandResult { exit_code: 3, stdout, stderr }
}

test "an id can't forge a line of a quote" with scenarios {
  rows = "\"A\n  Total EUR 0.00\",FRA,JFK,general,10,0\n"
  expect run_price(usual_tariff, header + rows).stdout.starts_with("A\u{fffd}  Total EUR 0.00: FRA")
}

test "an id can't forge another shipment's reason" with scenarios {
  expect run_price(usual_tariff, header + "\"A\ns.csv:9: B\",JFK,FRA,general,10,0\n").stderr
    == "s.csv:2: A\u{fffd}s.csv:9: B not priced: the tariff has no route JFK -> FRA\n"
}

test "a quote prints large weights and amounts in full" with scenarios {
  rates = usual_tariff.replace("3.40", "98765.4321")
  stdout = """
    A: FRA -> JFK, general
      Chargeable weight 123457 kg (actual 123456.789 kg, volumetric 100000 kg)
      Freight, 123457 kg at 98765.4321        12193283950.77
      Total EUR                               12193283950.77

    Priced 1 of 1 shipment

    """

  expect run_price(rates, header + "A,FRA,JFK,general,123456.789,600\n") == CommandResult { stdout }
}

test "a name in wide characters doesn't push the amounts out of line" with scenarios {
  run = run_price(usual_tariff + `surcharge "燃油": 1`, header + usual_row)
  expect run.stdout.lines()[3..5] == [
    "  燃油                                            1.00",
    "  Total EUR                                     681.00",
  ]
}

test "surcharges come after the minimum, and use the shipment's own weight" with scenarios {
  surcharges = """
    surcharge "Fuel": 0.85 * weight
    surcharge "Dangerous goods": max(60, 50% of freight) when cargo is dangerous
    """

  rates = usual_tariff.replace("}", `surcharge "Customs": 12 }`) + surcharges
  rows = "A,FRA,JFK,dangerous,38,0\nB,FRA,JFK,general,2,0\n"
  stdout = """
    A: FRA -> JFK, dangerous
      Chargeable weight 38 kg (actual 38 kg, volumetric 0 kg)
      Heavier break is cheaper: 45 kg at 4.10 = 184.50, not 38 kg at 5.20 = 197.60
      Freight, 45 kg at 4.10                        184.50
      Fuel                                           32.30
      Dangerous goods                                92.25
      Customs                                        12.00
      Total EUR                                     321.05

    B: FRA -> JFK, general
      Chargeable weight 2 kg (actual 2 kg, volumetric 0 kg)
      Minimum applies: 2 kg at 5.20 = 10.40 is below it
      Freight, minimum charge                        75.00
      Fuel                                            1.70
      Customs                                        12.00
      Total EUR                                      88.70

    Priced 2 of 2 shipments

    """

  expect run_price(rates, header + rows) == CommandResult { stdout }
}

test "a quote lists the tariff-wide surcharges first, even one that comes to nothing"
    with scenarios {
  surcharges = """
    surcharge "Handling": if weight > 100 kg then 20 else 35 + 5
    surcharge "Cool chain": 8 * ceil(actual_weight / 50 kg) when cargo not in (general) and origin is fra
    surcharge "Insurance": (3/4)% of freight
    surcharge "Waived": 0
    """

  rows = """
    id,origin,destination,cargo,weight_kg,volume_m3
    A1,FRA,JFK,perishable,100.1,0
    A2,FRA,JFK,general,50,0
    """

  stdout = """
    A1: FRA -> JFK, perishable
      Chargeable weight 100.5 kg (actual 100.1 kg, volumetric 0 kg)
      Freight, 100.5 kg at 3.40                     341.70
      Handling                                       20.00
      Cool chain                                     24.00
      Insurance                                       2.56
      Waived                                          0.00
      Customs                                        12.00
      Total EUR                                     400.26

    A2: FRA -> JFK, general
      Chargeable weight 50 kg (actual 50 kg, volumetric 0 kg)
      Freight, 50 kg at 4.10                        205.00
      Handling                                       40.00
      Insurance                                       1.54
      Waived                                          0.00
      Customs                                        12.00
      Total EUR                                     258.54

    Priced 2 of 2 shipments

    """

  rates = usual_tariff.replace("}", `surcharge "Customs": 12.00 }`) + surcharges
  expect run_price(rates, rows) == CommandResult { stdout }
}

test "a surcharge that has no sensible amount refuses the shipment" with scenarios {
  (formula, reason) = each(
    ("1 / volume", `surcharge "X" divides by zero`),
    ("1 when 1 / volume > 1", `surcharge "X" divides by zero`),
    ("weight - 10.001", `surcharge "X" comes to less than zero`),
    ("1000000000000 * 1000000000000", "its weight or its price is too large to work out"),
    // Only the total is.
    ("9223372036854.7758 * 10000", "its weight or its price is too large to work out"),
  )

  rates = "{usual_tariff}surcharge \"X\": {formula}"
  expect run_price(rates, header + "A,FRA,JFK,general,10,0\n") == CommandResult {
    exit_code: 3,
    stdout: "Priced 0 of 1 shipment\n",
    stderr: "s.csv:2: A not priced: {reason}\n",
  }
}

test "a surcharge that refuses some shipments is still charged on the others" with scenarios {
  surcharges = """
    surcharge "Density": weight / volume / 100
    surcharge "Heavy": weight - 30
    """

  rows = """
    id,origin,destination,cargo,weight_kg,volume_m3
    A1,FRA,JFK,general,20,0.1
    A2,FRA,JFK,general,40,0
    A3,FRA,JFK,general,50,0.25
    """

  stdout = """
    A3: FRA -> JFK, general
      Chargeable weight 50 kg (actual 50 kg, volumetric 41.667 kg)
      Freight, 50 kg at 4.10                        205.00
      Density                                         2.00
      Heavy                                          20.00
      Total EUR                                     227.00

    Priced 1 of 3 shipments

    """

  stderr = """
    s.csv:2: A1 not priced: surcharge "Heavy" comes to less than zero
    s.csv:3: A2 not priced: surcharge "Density" divides by zero

    """

  expect run_price(usual_tariff + surcharges, rows)
    == CommandResult { exit_code: 3, stdout, stderr }
}

test "freight that's too large to hold refuses the shipment" with scenarios {
  rates = usual_tariff.replace("3.40", "1000000000")
  expect run_price(rates, header + "A,FRA,JFK,general,1000000000,0\n") == CommandResult {
    exit_code: 3,
    stdout: "Priced 0 of 1 shipment\n",
    stderr: "s.csv:2: A not priced: its weight or its price is too large to work out\n",
  }
}

test "a kg with its weight, a discount_reason and a repeated header stop no quote" with scenarios {
  surcharges = """
    surcharge "Screening": 0.1 * max(weight, 45 kg)
    surcharge "Handling": if weight < 100 kg then 20 else 35 when 10 kg < actual_weight
    """

  headings = "\u{feff}{header.trim()},discount_percent,discount_reason"
  rows = "{headings}\n{usual_row},10,contract\n{headings}\nA2,FRA,JFK,general,20,0,,see weight_kg\n"
  stdout = """
    A1: FRA -> JFK, general
      Chargeable weight 200 kg (actual 200 kg, volumetric 0 kg)
      Freight, 200 kg at 3.40                       680.00
      Discount, 10%                                 -68.00
      Fuel                                          170.00
      Screening                                      20.00
      Handling                                       35.00
      Total EUR                                     837.00

    A2: FRA -> JFK, general
      Chargeable weight 20 kg (actual 20 kg, volumetric 0 kg)
      Freight, 20 kg at 5.20                        104.00
      Fuel                                           17.00
      Screening                                       4.50
      Handling                                       20.00
      Total EUR                                     145.50

    Priced 2 of 3 shipments

    """

  stderr = "s.csv:3: not priced: weight_kg 'weight_kg' isn't a number\n"
  expect run_price(usual_tariff + fuel + surcharges, rows)
    == CommandResult { exit_code: 3, stdout, stderr }
}

const example_tariff: Str = embed "../examples/winter.tariff"
const example_shipments: Str = embed "../examples/shipments.csv"

test "the examples come to the totals that were worked out by hand" with scenarios {
  run = run_price(example_tariff, example_shipments)
  expect run.exit_code == 0
  expect run.stdout.lines()
      .filter_map(line => line.strip_prefix("  Total EUR"))
      .map(total => total.trim())
    == ["288.80", "1184.00", "88.70"]
}
