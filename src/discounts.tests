import server/scenarios { CommandResult }
import ./harness { fuel, run_price, unreadable, usual_tariff }

test "it's the discount that's rounded, with half a cent going up" {
  expect deduct(5, 184.50, 20) == Discount { amount: 9.23, net_freight: 175.27, is_limited: false }
  expect deduct(0.01, 49.99, 20).amount == 0
  expect deduct(0.01, 50, 20).amount == 0.01
}

test "a discount may reach the minimum, but can't pass it" {
  expect deduct(25, 100, 75) == Discount { amount: 25, net_freight: 75, is_limited: false }
  expect deduct(25.01, 100, 75) == Discount { amount: 25, net_freight: 75, is_limited: true }
  expect deduct(100, 75, 75) == Discount { amount: 0, net_freight: 75, is_limited: true }
  expect deduct(100, 75, 0) == Discount { amount: 75, net_freight: 0, is_limited: false }
}

test "the largest freight can be discounted" {
  largest = Money.units(Int.max_value())
  expect deduct(100, largest, 0).amount == largest
  expect deduct(50, largest, 0).amount == 46_116_860_184_273_879.04
}

// With a minimum this low, few discounts are limited.
const low_minimum = usual_tariff.replace("minimum 75.00", "minimum 20.00") + fuel

test "a discount has its own line under the freight's, and comes off the total" with scenarios {
  rows = """
    id,origin,destination,cargo,weight_kg,volume_m3,discount_percent
    A1,FRA,JFK,general,38,0,7.5
    A2,FRA,JFK,general,38,0,7.50%
    A3,FRA,JFK,general,60,1.2, 10.000 
    """

  stdout = """
    A1: FRA -> JFK, general
      Chargeable weight 38 kg (actual 38 kg, volumetric 0 kg)
      Heavier break is cheaper: 45 kg at 4.10 = 184.50, not 38 kg at 5.20 = 197.60
      Freight, 45 kg at 4.10                        184.50
      Discount, 7.5%                                -13.84
      Fuel                                           32.30
      Total EUR                                     202.96

    A2: FRA -> JFK, general
      Chargeable weight 38 kg (actual 38 kg, volumetric 0 kg)
      Heavier break is cheaper: 45 kg at 4.10 = 184.50, not 38 kg at 5.20 = 197.60
      Freight, 45 kg at 4.10                        184.50
      Discount, 7.5%                                -13.84
      Fuel                                           32.30
      Total EUR                                     202.96

    A3: FRA -> JFK, general
      Chargeable weight 200 kg (actual 60 kg, volumetric 200 kg)
      Freight, 200 kg at 3.40                       680.00
      Discount, 10%                                 -68.00
      Fuel                                          170.00
      Total EUR                                     782.00

    Priced 3 of 3 shipments

    """

  expect run_price(low_minimum, rows) == CommandResult { stdout }
}

test "a blank or zero discount has no line" with scenarios {
  rows = """
    id,origin,destination,cargo,weight_kg,volume_m3,discount_percent
    A1,FRA,JFK,general,20,0,
    A2,FRA,JFK,general,20,0,0
    A3,FRA,JFK,general,20,0,0.00%
    """

  stdout = """
    A1: FRA -> JFK, general
      Chargeable weight 20 kg (actual 20 kg, volumetric 0 kg)
      Freight, 20 kg at 5.20                        104.00
      Fuel                                           17.00
      Total EUR                                     121.00

    A2: FRA -> JFK, general
      Chargeable weight 20 kg (actual 20 kg, volumetric 0 kg)
      Freight, 20 kg at 5.20                        104.00
      Fuel                                           17.00
      Total EUR                                     121.00

    A3: FRA -> JFK, general
      Chargeable weight 20 kg (actual 20 kg, volumetric 0 kg)
      Freight, 20 kg at 5.20                        104.00
      Fuel                                           17.00
      Total EUR                                     121.00

    Priced 3 of 3 shipments

    """

  expect run_price(low_minimum, rows) == CommandResult { stdout }
}

test "a discount is rounded once, and is listed with no sign if it comes to nothing"
    with scenarios {
  rows = """
    id,origin,destination,cargo,weight_kg,volume_m3,discount_percent
    A1,FRA,JFK,general,45,0,5
    A2,FRA,JFK,general,45,0,12.5
    A3,FRA,JFK,general,9,0,0.01
    A4,FRA,JFK,general,10,0,0.01
    """

  stdout = """
    A1: FRA -> JFK, general
      Chargeable weight 45 kg (actual 45 kg, volumetric 0 kg)
      Freight, 45 kg at 4.10                        184.50
      Discount, 5%                                   -9.23
      Fuel                                           38.25
      Total EUR                                     213.52

    A2: FRA -> JFK, general
      Chargeable weight 45 kg (actual 45 kg, volumetric 0 kg)
      Freight, 45 kg at 4.10                        184.50
      Discount, 12.5%                               -23.06
      Fuel                                           38.25
      Total EUR                                     199.69

    A3: FRA -> JFK, general
      Chargeable weight 9 kg (actual 9 kg, volumetric 0 kg)
      Freight, 9 kg at 5.20                          46.80
      Discount, 0.01%                                 0.00
      Fuel                                            7.65
      Total EUR                                      54.45

    A4: FRA -> JFK, general
      Chargeable weight 10 kg (actual 10 kg, volumetric 0 kg)
      Freight, 10 kg at 5.20                         52.00
      Discount, 0.01%                                -0.01
      Fuel                                            8.50
      Total EUR                                      60.49

    Priced 4 of 4 shipments

    """

  expect run_price(low_minimum, rows) == CommandResult { stdout }
}

test "a surcharge's amount and its condition see the freight after the discount" with scenarios {
  rates = low_minimum
    + "surcharge \"Dangerous goods\": 15% of freight when cargo is dangerous\n"
    + "surcharge \"Handling\": 9.00 when freight < 650\n"

  rows = """
    id,origin,destination,cargo,weight_kg,volume_m3,discount_percent
    A1,FRA,JFK,dangerous,200,0,
    A2,FRA,JFK,dangerous,200,0,10
    """

  stdout = """
    A1: FRA -> JFK, dangerous
      Chargeable weight 200 kg (actual 200 kg, volumetric 0 kg)
      Freight, 200 kg at 3.40                       680.00
      Fuel                                          170.00
      Dangerous goods                               102.00
      Total EUR                                     952.00

    A2: FRA -> JFK, dangerous
      Chargeable weight 200 kg (actual 200 kg, volumetric 0 kg)
      Freight, 200 kg at 3.40                       680.00
      Discount, 10%                                 -68.00
      Fuel                                          170.00
      Dangerous goods                                91.80
      Handling                                        9.00
      Total EUR                                     882.80

    Priced 2 of 2 shipments

    """

  expect run_price(rates, rows) == CommandResult { stdout }
}

test "a bad discount gets a reason, and the other rows are priced" with scenarios {
  rows = """
    id,origin,destination,cargo,weight_kg,volume_m3,discount_percent
    A1,FRA,JFK,general,20,0,100.01
    A2,FRA,JFK,general,20,0,-5
    A3,FRA,JFK,general,20,0,7.125
    A4,FRA,JFK,general,20,0,ten
    A5,FRA,JFK,general,20,0,%
    A6,FRA,JFK,general,20,0,20
    """

  stdout = """
    A6: FRA -> JFK, general
      Chargeable weight 20 kg (actual 20 kg, volumetric 0 kg)
      Freight, 20 kg at 5.20                        104.00
      Discount, 20%                                 -20.80
      Fuel                                           17.00
      Total EUR                                     100.20

    Priced 1 of 6 shipments

    """

  stderr = """
    s.csv:2: not priced: discount_percent '100.01' is more than 100
    s.csv:3: not priced: discount_percent '-5' is negative
    s.csv:4: not priced: discount_percent '7.125' has more than 2 decimal places
    s.csv:5: not priced: discount_percent 'ten' isn't a number
    s.csv:6: not priced: discount_percent '%' isn't a number

    """

  expect run_price(low_minimum, rows) == CommandResult { exit_code: 3, stdout, stderr }
}

test "a file with two columns of discounts prices nothing" with scenarios {
  rows = """
    id,origin,destination,cargo,weight_kg,volume_m3,discount_percent,Discount_Percent
    A1,FRA,JFK,general,20,0,5,10
    """

  expect run_price(low_minimum, rows)
    == unreadable(line: 1, "there's more than one column named discount_percent")
}

test "a discount comes off the freight of the shipment's own version" with scenarios {
  rates = """
    currency EUR
    divisor 6000 cm3 per kg
    cargo general, flowers
    route FRA -> JFK until 2027-03-31 \{ minimum 75.00 break 0 kg and over at 5.20 }
    route FRA -> JFK from 2027-04-01 \{ minimum 80.00 break 0 kg and over at 5.60 }
    route FRA -> JFK for flowers \{
      minimum 120.00
      break 0 kg and over at 6.00
      surcharge "Peak" from 2027-02-01 until 2027-02-14: 10% of freight
    }
    """

  rows = """
    Discount_Percent,id,origin,destination,cargo,weight_kg,volume_m3,date
    10,A1,FRA,JFK,general,50,0,2027-03-31
    10,A2,FRA,JFK,general,50,0,2027-04-01
    2.25%,A3,FRA,JFK,flowers,50,0,2027-02-10
    """

  stdout = """
    A1: FRA -> JFK, general, 2027-03-31
      Rates until 2027-03-31
      Chargeable weight 50 kg (actual 50 kg, volumetric 0 kg)
      Freight, 50 kg at 5.20                        260.00
      Discount, 10%                                 -26.00
      Total EUR                                     234.00

    A2: FRA -> JFK, general, 2027-04-01
      Rates from 2027-04-01
      Chargeable weight 50 kg (actual 50 kg, volumetric 0 kg)
      Freight, 50 kg at 5.60                        280.00
      Discount, 10%                                 -28.00
      Total EUR                                     252.00

    A3: FRA -> JFK, flowers, 2027-02-10
      Rates for flowers
      Chargeable weight 50 kg (actual 50 kg, volumetric 0 kg)
      Freight, 50 kg at 6.00                        300.00
      Discount, 2.25%                                -6.75
      Peak                                           29.33
      Total EUR                                     322.58

    Priced 3 of 3 shipments

    """

  expect run_price(rates, rows) == CommandResult { stdout }
}

test "a quote says when the minimum limited its discount, and surcharges see the minimum"
    with scenarios {
  rows = """
    id,origin,destination,cargo,weight_kg,volume_m3,discount_percent
    A1,FRA,JFK,general,5,0,50
    A2,FRA,JFK,general,2,0,10
    """

  stdout = """
    A1: FRA -> JFK, general
      Chargeable weight 5 kg (actual 5 kg, volumetric 0 kg)
      Discount is limited: the freight can't go below the minimum of 20.00
      Freight, 5 kg at 5.20                          26.00
      Discount, 50%                                  -6.00
      Fuel                                            4.25
      Security                                        2.00
      Total EUR                                      26.25

    A2: FRA -> JFK, general
      Chargeable weight 2 kg (actual 2 kg, volumetric 0 kg)
      Minimum applies: 2 kg at 5.20 = 10.40 is below it
      Discount is limited: the freight can't go below the minimum of 20.00
      Freight, minimum charge                        20.00
      Discount, 10%                                   0.00
      Fuel                                            1.70
      Security                                        2.00
      Total EUR                                      23.70

    Priced 2 of 2 shipments

    """

  expect run_price(low_minimum + `surcharge "Security": 10% of freight`, rows)
    == CommandResult { stdout }
}

test "half off a freight of 104.00 stops at a minimum of 75.00" with scenarios {
  rows = """
    id,origin,destination,cargo,weight_kg,volume_m3,discount_percent
    A1,FRA,JFK,general,20,0,50
    A2,FRA,JFK,general,2,0,10
    """

  stdout = """
    A1: FRA -> JFK, general
      Chargeable weight 20 kg (actual 20 kg, volumetric 0 kg)
      Discount is limited: the freight can't go below the minimum of 75.00
      Freight, 20 kg at 5.20                        104.00
      Discount, 50%                                 -29.00
      Fuel                                           17.00
      Security                                        7.50
      Total EUR                                      99.50

    A2: FRA -> JFK, general
      Chargeable weight 2 kg (actual 2 kg, volumetric 0 kg)
      Minimum applies: 2 kg at 5.20 = 10.40 is below it
      Discount is limited: the freight can't go below the minimum of 75.00
      Freight, minimum charge                        75.00
      Discount, 10%                                   0.00
      Fuel                                            1.70
      Security                                        7.50
      Total EUR                                      84.20

    Priced 2 of 2 shipments

    """

  rates = usual_tariff + fuel + `surcharge "Security": 10% of freight`
  expect run_price(rates, rows) == CommandResult { stdout }
}
