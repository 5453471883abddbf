// Runs the real main on tariffs whose rates depend on the date and the type of cargo.
import server/scenarios { CommandResult }
import ./harness { rejected, run_check, run_price, unreadable }

const settings = "currency EUR\ndivisor 6000 cm3 per kg\ncargo general, perishable, flowers\n"
const flat = "\{ minimum 75.00 break 0 kg and over at 5.00 }"
const header = "id,origin,destination,cargo,weight_kg,volume_m3,date"

// The first of these lines is line 4 of the tariff.
fn tariff_of(lines: [Str]) -> Text { settings + lines.join("\n") }

test "cargo gets the version that names it, or else the one with no for, and dates are ignored"
    with scenarios {
  lines = [
    "route FRA -> JFK {flat}",
    "route FRA -> JFK for flowers \{ minimum 60.00 break 0 kg and over at 3.00 }",
    "route FRA -> NBO for flowers {flat}",
  ]

  rows = [
    header,
    "A1,FRA,JFK,general,50,0,next week",
    "A2,FRA,JFK,flowers,50,0,",
    "A3,FRA,NBO,general,50,0,2027-04-01",
  ]

  stdout = """
    A1: FRA -> JFK, general
      Chargeable weight 50 kg (actual 50 kg, volumetric 0 kg)
      Freight, 50 kg at 5.00                        250.00
      Total EUR                                     250.00

    A2: FRA -> JFK, flowers
      Rates for flowers
      Chargeable weight 50 kg (actual 50 kg, volumetric 0 kg)
      Freight, 50 kg at 3.00                        150.00
      Total EUR                                     150.00

    Priced 2 of 3 shipments

    """

  stderr = "s.csv:4: A3 not priced: route FRA -> NBO has no rates for general\n"
  expect run_price(tariff_of(lines), rows.join("\n"))
    == CommandResult { exit_code: 3, stdout, stderr }
}

test "a version is repeated at the first that it clashes with, and its cargo has to be known"
    with scenarios {
  lines = [
    "route FRA -> JFK for flowers, Flowers {flat}",
    "route FRA -> JFK {flat}",
    "route FRA -> JFK for perishable, FLOWERS {flat}",
    "route FRA -> JFK for perishable {flat}",
    "route FRA -> JFK for general, flowrs {flat}",
    "route FRA -> JFK {flat}",
  ]

  expect run_check(tariff_of(lines[..2]))
    == CommandResult { stdout: "t has 1 route and no problems\n" }
  expect run_check(tariff_of(lines)) == rejected([
    "6:1: route FRA -> JFK is already defined on line 4",
    "7:1: route FRA -> JFK is already defined on line 6",
    "8:31: the tariff has no type of cargo named 'flowrs'",
    "9:1: route FRA -> JFK is already defined on line 5",
  ])
}

test "versions clash if they share one day and one type of cargo" with scenarios {
  lines = [
    "route FRA -> JFK {flat}",
    "route FRA -> JFK for flowers from 2027-04-01 {flat}",
    "route FRA -> JFK for perishable, flowers until 2027-04-01 {flat}",
  ]

  expect run_check(tariff_of(lines))
    == rejected(["6:1: route FRA -> JFK is already defined on line 5"])
}

test "a version prices its own days, and a day with no version gets a reason" with scenarios {
  lines = [
    "route FRA -> JFK from 2027-04-02 {flat}",
    "route FRA -> JFK until 2027-03-31 {flat.replace("5.00 }", "4.00 }")}",
  ]

  rows = [
    header,
    "A1,FRA,JFK,general,50,0,2027-03-31",
    "A2,FRA,JFK,general,50,0,2027-04-01",
    "A3,FRA,JFK,flowrs,50,0,2027-04-01",
  ]

  stdout = """
    A1: FRA -> JFK, general, 2027-03-31
      Rates until 2027-03-31
      Chargeable weight 50 kg (actual 50 kg, volumetric 0 kg)
      Freight, 50 kg at 4.00                        200.00
      Total EUR                                     200.00

    Priced 1 of 3 shipments

    """

  stderr = """
    s.csv:3: A2 not priced: route FRA -> JFK has no rates for general on 2027-04-01
    s.csv:4: A3 not priced: the tariff has no type of cargo named 'flowrs'

    """

  expect run_price(tariff_of(lines), rows.join("\n"))
    == CommandResult { exit_code: 3, stdout, stderr }
}

test "a date on any surcharge makes the date column required" with scenarios {
  peak = `surcharge "Peak" from 2027-10-01: 25`
  route = each("{flat}\n{peak}", flat.replace("}", "{peak} }"))
  rows = [header.trim_suffix(",date"), "A1,FRA,JFK,general,50,0"]
  expect run_price(tariff_of(["route FRA -> JFK {route}"]), rows.join("\n"))
    == unreadable(line: 1, "there's no column named date")
}

test "outside its period a surcharge isn't charged, or even worked out" with scenarios {
  lines = [
    "route FRA -> JFK {flat}",
    `surcharge "Peak" from 2027-10-01: 25`,
    `surcharge "Bulk" until 2027-09-30: 1 when 1 / volume > 1`,
  ]

  rows = [header, "A1,FRA,JFK,general,50,0,2027-10-01", "A2,FRA,JFK,general,50,0,2027-09-30"]
  stdout = """
    A1: FRA -> JFK, general, 2027-10-01
      Chargeable weight 50 kg (actual 50 kg, volumetric 0 kg)
      Freight, 50 kg at 5.00                        250.00
      Peak                                           25.00
      Total EUR                                     275.00

    Priced 1 of 2 shipments

    """

  stderr = "s.csv:3: A2 not priced: surcharge \"Bulk\" divides by zero\n"
  expect run_price(tariff_of(lines), rows.join("\n"))
    == CommandResult { exit_code: 3, stdout, stderr }
}

test "a day that's missed between a surcharge's periods is a problem, and nothing is priced"
    with scenarios {
  lines = [
    "route FRA -> JFK \{\n  minimum 75.00\n  break 0 kg and over at 5.00\n}",
    `surcharge "Fuel" until 2027-03-30: 0.85 * weight`,
    `surcharge "Fuel" from 2027-04-01: 0.95 * weight`,
  ]

  problem = "9:1: gap before this surcharge: nothing covers 2027-03-31 to 2027-03-31"
  expect run_price(tariff_of(lines), [header, "A1,FRA,JFK,general,50,0,2027-05-01"].join("\n"))
    == rejected([problem])
}

test "days missed between one version's surcharge and another's aren't a problem" with scenarios {
  lines = [
    "route FRA -> JFK until 2027-03-31 {flat.trim_suffix("}")}",
    `surcharge "Customs" until 2027-03-15: 12 }`,
    "route FRA -> JFK from 2027-04-01 {flat.trim_suffix("}")}",
    `surcharge "Customs" from 2027-04-01: 14 }`,
  ]

  expect run_check(tariff_of(lines)) == CommandResult { stdout: "t has 1 route and no problems\n" }
}

test "of two periods of a surcharge that share a day, the later in the file is a repeat"
    with scenarios {
  lines = [
    "route FRA -> JFK {flat}",
    `surcharge "Fuel" from 2027-04-01: 0.95 * weight`,
    `surcharge "Fuel" until 2027-04-01: 0.85 * weight`,
  ]

  expect run_check(tariff_of(lines))
    == rejected([`6:1: surcharge "Fuel" is already defined on line 5`])
}

test "a version's surcharge can't have a tariff-wide one's name, even for other days"
    with scenarios {
  lines = [
    "route FRA -> JFK {flat.trim_suffix("}")}",
    `surcharge "fuel" from 2027-04-01: 1 }`,
    `surcharge "Fuel" until 2027-02-28: 1`,
    `surcharge "Fuel" from 2027-03-01 until 2027-03-31: 1`,
  ]

  expect run_check(tariff_of(lines))
    == rejected([`5:1: surcharge "fuel" is already defined on line 6`])
}

test "periods at the ends of the calendar leave a gap like any others" with scenarios {
  lines = [
    "route FRA -> JFK {flat}",
    `surcharge "Fuel" from 9999-12-31: 1`,
    `surcharge "Fuel" until 0000-01-01: 1`,
  ]

  problem = "5:1: gap before this surcharge: nothing covers 0000-01-02 to 9999-12-30"
  expect run_check(tariff_of(lines)) == rejected([problem])
}

// A year's rates, with winter, summer and a season for flowers. Its versions and its fuel are out
// of order.
const year_round = """
  route FRA -> JFK from 2027-04-01 \{
    minimum 80.00
    break 0 to 45 kg at 5.60
    break 45 kg and over at 4.40
    surcharge "Customs filing": 14.00
  }
  route FRA -> JFK until 2027-03-31 \{
    minimum 75.00
    break 0 to 45 kg at 5.20
    break 45 kg and over at 4.10
    surcharge "Customs filing": 12.00
  }
  route FRA -> JFK for Perishable, flowers from 2027-02-01 until 2027-04-30 \{
    minimum 120.00
    break 0 to 100 kg at 6.00
    break 100 to 500 kg at 5.00
  }
  route FRA -> NBO from 2027-04-01 until 2027-10-31 \{
    minimum 90.00
    break 0 kg and over at 6.80
    surcharge "Peak" from 2027-10-31 until 2027-10-31: 10% of freight
  }
  surcharge "Fuel" from 2027-04-01: 0.95 * weight
  surcharge "Fuel" until 2027-03-31: 0.85 * weight
  """

test "check counts a route once, however many versions it has" with scenarios {
  expect run_check(tariff_of([year_round]))
    == CommandResult { stdout: "t has 2 routes and no problems\n" }
}

test "one tariff prices each side of every change of rates" with scenarios {
  rows = [
    header,
    "A1,FRA,JFK,general,38,0,2027-03-31",
    "A2,FRA,JFK,general,38,0,2027-04-01",
    "A3,FRA,JFK,flowers,10,0,2027-01-31",
    "A4,FRA,JFK,flowers,10,0,2027-02-01",
    "A5,FRA,JFK,perishable,60,0.54,2027-04-30",
    "A6,FRA,JFK,perishable,60,0.54,2027-05-01",
    "A7,FRA,NBO,flowers,20,0,2027-10-30",
    "A8,FRA,NBO,flowers,20,0,2027-10-31",
  ]

  stdout = """
    A1: FRA -> JFK, general, 2027-03-31
      Rates until 2027-03-31
      Chargeable weight 38 kg (actual 38 kg, volumetric 0 kg)
      Heavier break is cheaper: 45 kg at 4.10 = 184.50, not 38 kg at 5.20 = 197.60
      Freight, 45 kg at 4.10                        184.50
      Fuel                                           32.30
      Customs filing                                 12.00
      Total EUR                                     228.80

    A2: FRA -> JFK, general, 2027-04-01
      Rates from 2027-04-01
      Chargeable weight 38 kg (actual 38 kg, volumetric 0 kg)
      Heavier break is cheaper: 45 kg at 4.40 = 198.00, not 38 kg at 5.60 = 212.80
      Freight, 45 kg at 4.40                        198.00
      Fuel                                           36.10
      Customs filing                                 14.00
      Total EUR                                     248.10

    A3: FRA -> JFK, flowers, 2027-01-31
      Rates until 2027-03-31
      Chargeable weight 10 kg (actual 10 kg, volumetric 0 kg)
      Minimum applies: 10 kg at 5.20 = 52.00 is below it
      Freight, minimum charge                        75.00
      Fuel                                            8.50
      Customs filing                                 12.00
      Total EUR                                      95.50

    A4: FRA -> JFK, flowers, 2027-02-01
      Rates for perishable, flowers from 2027-02-01 until 2027-04-30
      Chargeable weight 10 kg (actual 10 kg, volumetric 0 kg)
      Minimum applies: 10 kg at 6.00 = 60.00 is below it
      Freight, minimum charge                       120.00
      Fuel                                            8.50
      Total EUR                                     128.50

    A5: FRA -> JFK, perishable, 2027-04-30
      Rates for perishable, flowers from 2027-02-01 until 2027-04-30
      Chargeable weight 90 kg (actual 60 kg, volumetric 90 kg)
      Heavier break is cheaper: 100 kg at 5.00 = 500.00, not 90 kg at 6.00 = 540.00
      Freight, 100 kg at 5.00                       500.00
      Fuel                                           85.50
      Total EUR                                     585.50

    A6: FRA -> JFK, perishable, 2027-05-01
      Rates from 2027-04-01
      Chargeable weight 90 kg (actual 60 kg, volumetric 90 kg)
      Freight, 90 kg at 4.40                        396.00
      Fuel                                           85.50
      Customs filing                                 14.00
      Total EUR                                     495.50

    A7: FRA -> NBO, flowers, 2027-10-30
      Rates from 2027-04-01 until 2027-10-31
      Chargeable weight 20 kg (actual 20 kg, volumetric 0 kg)
      Freight, 20 kg at 6.80                        136.00
      Fuel                                           19.00
      Total EUR                                     155.00

    A8: FRA -> NBO, flowers, 2027-10-31
      Rates from 2027-04-01 until 2027-10-31
      Chargeable weight 20 kg (actual 20 kg, volumetric 0 kg)
      Freight, 20 kg at 6.80                        136.00
      Fuel                                           19.00
      Peak                                           13.60
      Total EUR                                     168.60

    Priced 8 of 8 shipments

    """

  expect run_price(tariff_of([year_round]), rows.join("\n")) == CommandResult { stdout }
}

test "a bad date gets a reason, and so does a weight that only another version takes"
    with scenarios {
  rows = [
    header,
    "A1,FRA,JFK,general,50,0,2028-02-29",
    "A2,FRA,JFK,general,50,0,2027-02-29",
    "A3,FRA,NBO,general,50,0,2027-11-01",
    "A4,FRA,JFK,perishable,500,0,2027-03-01",
    "A5,FRA,JFK,general,50,0,01/04/2027",
    "A6,FRA,JFK,general,50,0,",
  ]

  stdout = """
    A1: FRA -> JFK, general, 2028-02-29
      Rates from 2027-04-01
      Chargeable weight 50 kg (actual 50 kg, volumetric 0 kg)
      Freight, 50 kg at 4.40                        220.00
      Fuel                                           47.50
      Customs filing                                 14.00
      Total EUR                                     281.50

    Priced 1 of 6 shipments

    """

  stderr = """
    s.csv:3: not priced: date '2027-02-29' isn't a real day written YYYY-MM-DD
    s.csv:4: A3 not priced: route FRA -> NBO has no rates for general on 2027-11-01
    s.csv:5: A4 not priced: its chargeable weight is 500 kg, and the route takes only weights under 500 kg
    s.csv:6: not priced: date '01/04/2027' isn't a real day written YYYY-MM-DD
    s.csv:7: not priced: date is blank

    """

  expect run_price(tariff_of([year_round]), rows.join("\n"))
    == CommandResult { exit_code: 3, stdout, stderr }
}
