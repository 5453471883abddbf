# Air freight tariffs

`tariff` checks a file of air freight price rules, then prices a file of shipments at the cheapest applicable weight break and itemizes each charge.

    stet build -o tmp/tariff
    tmp/tariff check examples/winter.tariff
    tmp/tariff price examples/winter.tariff examples/shipments.csv

Each shipment gets a quote:

    AWB-1001: FRA -> JFK, dangerous
      Chargeable weight 38 kg (actual 37.6 kg, volumetric 16.667 kg)
      Heavier break is cheaper: 45 kg at 4.10 = 184.50, not 38 kg at 5.20 = 197.60
      Freight, 45 kg at 4.10                        184.50
      Fuel                                           32.30
      Dangerous goods                                60.00
      Customs filing                                 12.00
      Total EUR                                     288.80

A tariff with a problem prices nothing. If the example's second break started at 50 kg, you'd see:

    examples/winter.tariff:11:3: gap before this break: no rate covers 45 kg to 50 kg

| Exit code | Meaning |
|-|-|
| 0 | All is well. |
| 1 | The tariff has problems, and nothing was priced. |
| 2 | The command line is wrong or a file can't be read, and nothing was priced. |
| 3 | Some shipments weren't priced. Standard error has the line and the reason for each. |

## Writing a tariff

    currency EUR
    divisor 6000 cm3 per kg       # volume divided by this is the volumetric weight
    round weight up to 0.5 kg     # optional, and 0.5 kg if it's left out
    cargo general, perishable, dangerous

    route FRA -> JFK {            # one direction only
      minimum 75.00
      break 0 to 45 kg at 5.20    # from 0 kg up to, but not including, 45 kg
      break 45 to 100 kg at 4.10
      break 100 kg and over at 3.40
      surcharge "Customs filing": 12.00    # for this route
    }

    surcharge "Fuel": 0.85 * weight        # for every route
    surcharge "Dangerous goods": max(60, 15% of freight) when cargo is dangerous

Definitions can come in any order, and can run over several lines. A route's breaks have to start at 0 kg and meet exactly. If the heaviest has an end, the route takes only weights under it.

A surcharge is an amount, and then perhaps `when` and a condition.

| In an amount | Meaning |
|-|-|
| `weight` | the chargeable weight in kg, even if a heavier break priced the freight |
| `actual_weight`, `volume` | as in the file of shipments, in kg and m³ |
| `freight` | the freight charge, after the minimum |
| `+ - * /`, `( )`, `15% of freight` | arithmetic |
| `min(a, b)`, `max(a, b)` | the lesser and the greater |
| `ceil(a)` | the next whole number up, so `8 * ceil(weight / 50 kg)` is 8 for each 50 kg or part of it |
| `if weight < 100 kg then 20 else 35` | a choice, which needs parentheses inside other arithmetic |

| In a condition | Meaning |
|-|-|
| `< <= > >= = !=` | compares two amounts |
| `cargo is dangerous`, `origin is not FRA` | tests `cargo`, `origin` or `destination` |
| `destination in (JFK, ORD)`, `cargo not in (general, perishable)` | the same, for a list |
| `not`, `and`, `or`, `( )` | combines conditions, with `not` binding tightest and `or` loosest |

A condition can name only types of cargo and airports that the tariff has, so a misspelling is reported.

## Shipments

The file is CSV with these columns, in any order. Other columns are ignored.

    id,origin,destination,cargo,weight_kg,volume_m3
    AWB-1001,FRA,JFK,dangerous,37.6,0.1

## How a price is worked out

1. The greater of the actual and volumetric weights is rounded up to the tariff's step. That's the chargeable weight.
2. It's priced at its own break's rate, and so is the starting weight of each heavier break at that break's rate. Each price is rounded to the cent, with half a cent going up. The cheapest wins, and a tie goes to the lighter break.
3. If that's below the minimum, the minimum is charged.
4. Each surcharge that applies is worked out exactly, rounded once in the same way, and added.

## What's proved, and what's tested

Proved, for any tariff and shipment once they've been read:
- The chargeable weight is the fewest whole steps that cover both the actual and the volumetric weight.
- A quote's freight is the cheapest of its own break and every heavier break's starting weight, or the minimum if that's more. A heavier break is chosen just when it's cheaper. More weight on a route never has a lower freight charge.
- Breaks that are in order of weight are accepted just when they start at 0 kg and have no gap or overlap, and freight can't be priced from any others. Every weight under a route's limit has exactly one rate.
- A quote's total is its freight plus its surcharges, and is never below the route's minimum.

Only tested: reading both files, which includes sorting the breaks; the checks on names and repeats; the line, column and wording of each problem; which surcharges apply and what they come to; that each row gets a quote or a reason; and the printed quote, with its note about a heavier break. Whole runs are compared with a separate, plain model on generated tariffs.

Checked at run time: a shipment is refused if one of its surcharges divides by zero or is negative, or if a weight or a charge needs more than about 18 digits.
