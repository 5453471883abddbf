# Air freight tariffs

`tariff` is a command for the pricing clerks at a freight forwarder. You write your price rules in a text file, which is called a tariff. The command checks that tariff, and then prices a file of shipments at the cheapest applicable weight break and itemizes each charge. A weight break is a range of weights with its own rate per kilogram.

The checks on a tariff and the arithmetic of a price are proved, while reading the files and printing the answers are only tested. [The last section](#whats-proved-and-whats-tested) says just where that line falls.

## A first example

This tariff is in examples/winter.tariff:

    # Winter rates out of Frankfurt

    currency EUR
    divisor 6000 cm3 per kg
    round weight up to 0.5 kg
    cargo general, perishable, dangerous

    route FRA -> JFK {
      minimum 75.00
      break 0 to 45 kg at 5.20
      break 45 to 100 kg at 4.10
      break 100 to 300 kg at 3.40
      break 300 kg and over at 2.85
      surcharge "Customs filing": 12.00
    }

    route FRA -> NBO {
      minimum 90.00
      break 0 to 100 kg at 6.80
      break 100 to 2000 kg at 4.95
    }

    surcharge "Fuel": 0.85 * weight
    surcharge "Dangerous goods": max(60, 15% of freight) when cargo is dangerous
    surcharge "Cool chain": 8 * ceil(actual_weight / 50 kg)
      when cargo is perishable and destination is NBO

These shipments are in examples/shipments.csv:

    id,origin,destination,cargo,weight_kg,volume_m3
    AWB-1001,FRA,JFK,dangerous,37.6,0.1
    AWB-1002,FRA,NBO,perishable,120,1.2
    AWB-1003,FRA,JFK,general,2,0.004

Build the program once, from the project's top folder, with `stet build -o tmp/tariff`. Then check the tariff:

    tmp/tariff check examples/winter.tariff

It prints:

    examples/winter.tariff has 2 routes and no problems

Now price the shipments:

    tmp/tariff price examples/winter.tariff examples/shipments.csv

It checks the tariff again, and prints a quote for each shipment and then a count:

    AWB-1001: FRA -> JFK, dangerous
      Chargeable weight 38 kg (actual 37.6 kg, volumetric 16.667 kg)
      Heavier break is cheaper: 45 kg at 4.10 = 184.50, not 38 kg at 5.20 = 197.60
      Freight, 45 kg at 4.10                        184.50
      Fuel                                           32.30
      Dangerous goods                                60.00
      Customs filing                                 12.00
      Total EUR                                     288.80

    AWB-1002: FRA -> NBO, perishable
      Chargeable weight 200 kg (actual 120 kg, volumetric 200 kg)
      Freight, 200 kg at 4.95                       990.00
      Fuel                                          170.00
      Cool chain                                     24.00
      Total EUR                                    1184.00

    AWB-1003: FRA -> JFK, general
      Chargeable weight 2 kg (actual 2 kg, volumetric 0.667 kg)
      Minimum applies: 2 kg at 5.20 = 10.40 is below it
      Freight, minimum charge                        75.00
      Fuel                                            1.70
      Customs filing                                 12.00
      Total EUR                                      88.70

    Priced 3 of 3 shipments

A tariff with a problem prices nothing. If the example's second break started at 50 kg, either command would give you the line and the column to mend:

    examples/winter.tariff:11:3: gap before this break: no rate covers 45 kg to 50 kg
    examples/winter.tariff has 1 problem, and can't price anything

A shipment that can't be priced gets a reason in place of a quote, and the others are still priced. The exit code says how the run went.

| Exit code | Meaning |
|-|-|
| 0 | All is well. |
| 1 | The tariff has problems, and nothing was priced. |
| 2 | The command line is wrong or a file can't be read, and nothing was priced. |
| 3 | Some shipments weren't priced. Standard error has the line and the reason for each. |
| 101 | The output couldn't be written, as on a full disk, or the program crashed. Don't use what was printed. |
| 141 | Whatever was reading the output stopped early, as `head` does. |

## Shipments

The file is CSV with these columns, in any order. Other columns are ignored.

    id,origin,destination,cargo,weight_kg,volume_m3
    AWB-1001,FRA,JFK,dangerous,37.6,0.1

If the tariff has any date, the file also needs a `date` column, and a row whose date isn't a real day written YYYY-MM-DD gets a reason, even on a route that has no dates. Otherwise that column is ignored.

The file may have one `discount_percent` column, for a customer's percentage off the freight. A cell is a number from 0 to 100 with at most two decimal places, and may have `%` straight after it, so `7.5` and `7.50%` are the same. Blank or zero means no discount, and any other cell gets its row a reason.

## How a price is worked out

The breaks and the minimum come from the shipment's route, and so do some of the surcharges. If the route has [several versions](#rates-by-date-and-by-type-of-cargo), they all come from the one for the shipment's date and cargo.

1. The volume divided by the tariff's divisor is the volumetric weight. The greater of the actual and volumetric weights is rounded up to the tariff's step. That's the chargeable weight.
2. It's priced at its own break's rate, and so is the starting weight of each heavier break at that break's rate. Each price is rounded to the cent, with half a cent going up. The cheapest wins, and a tie goes to the lighter break.
3. If that's below the minimum, the minimum is charged.
4. Any discount is that percentage of the freight, rounded once in the same way, and is taken off. It never takes the freight below the minimum.
5. Each surcharge that applies is worked out exactly, rounded once in the same way, and added.

A discount has its own line, even if it comes to 0.00, and the quote says when the minimum limited it:

      Discount is limited: the freight can't go below the minimum of 75.00
      Freight, 20 kg at 5.20                        104.00
      Discount, 50%                                 -29.00
      Fuel                                           17.00
      Total EUR                                      92.00

## Writing a tariff

A tariff has its settings, its routes and any surcharges. A comment runs from `#` to the end of its line.

    currency EUR
    divisor 6000 cm3 per kg       # volume divided by this is the volumetric weight
    round weight up to 0.5 kg     # optional, and 0.5 kg if it's left out
    cargo general, perishable, dangerous

    route FRA -> JFK {            # one direction only
      minimum 75.00
      break 0 to 45 kg at 5.20    # from 0 kg up to, but not including, 45 kg
      break 45 to 100 kg at 4.10
      break 100 kg and over at 3.40
      surcharge "Customs filing": 12.00    # for this route
    }

    surcharge "Fuel": 0.85 * weight        # for every route
    surcharge "Dangerous goods": max(60, 15% of freight) when cargo is dangerous

Definitions can come in any order, and can run over several lines. Nothing may be defined twice. The breaks in each `route` block have to start at 0 kg and meet exactly, or a gap or an overlap is reported. If the heaviest has an end, that block takes only weights under it.

A surcharge is an amount, and then perhaps `when` and a condition.

| In an amount | Meaning |
|-|-|
| `weight` | the chargeable weight in kg, even if a heavier break priced the freight |
| `actual_weight`, `volume` | as in the file of shipments, in kg and m³ |
| `freight` | the freight charge, after the minimum and any discount |
| `+ - * /`, `( )` | arithmetic |
| `15% of freight` | a percentage, which is worked out first. After `/` it needs parentheses, so three quarters of a percent is `0.75% of freight` or `(3/4)% of freight` |
| `min(a, b)`, `max(a, b)` | the lesser and the greater |
| `ceil(a)` | the next whole number up, so `8 * ceil(weight / 50 kg)` is 8 for each 50 kg or part of it |
| `if weight < 100 kg then 20 else 35` | a choice, which needs parentheses inside other arithmetic. `else` takes all that follows it, so `… else 35 + 5` adds 5 only to the 35. To add it to both, write `(if … else 35) + 5` |

| In a condition | Meaning |
|-|-|
| `< <= > >= = !=` | compares two amounts |
| `cargo is dangerous`, `origin is not FRA` | tests `cargo`, `origin` or `destination` |
| `destination in (JFK, ORD)`, `cargo not in (general, perishable)` | the same, for a list |
| `not`, `and`, `or`, `( )` | combines conditions, with `not` binding tightest and `or` loosest |

A condition can name only types of cargo and airports that the tariff has, so a misspelling is reported.

To charge by the kilogram, write `0.85 * weight`, and not `0.85 kg`.

## Rates by date and by type of cargo

A route may have several versions, each with its own minimum, breaks and surcharges, and any surcharge may have a period:

    route FRA -> JFK until 2027-03-31 { … }
    route FRA -> JFK from 2027-04-01 { … }
    route FRA -> JFK for perishable, flowers from 2027-02-01 until 2027-04-30 { … }
    surcharge "Fuel" until 2027-03-31: 0.85 * weight
    surcharge "Fuel" from 2027-04-01: 0.95 * weight

`for`, `from` and `until` are each optional, in that order. A date is a real day, written YYYY-MM-DD. A period includes both ends, and is open where one is left out.

Of the versions that cover a shipment's date, it gets the one that names its cargo, or else the one with no `for`, even if another is cheaper or takes more weight. So two versions can't share a day if they name a type of cargo in common, or if neither has `for`. Days with no version are allowed, and a shipment on one gets a reason. A quote shows the shipment's date if the tariff has any, and the version's terms if it has some:

    A1: FRA -> JFK, flowers, 2027-02-10
      Rates for perishable, flowers from 2027-02-01 until 2027-04-30

A surcharge doesn't apply outside its period. Its name may repeat among the tariff-wide surcharges, or within one version, if the periods meet exactly, whatever the conditions. A shared day is reported as a repeat, and missed days as a gap:

    t:9:1: gap before this surcharge: nothing covers 2027-03-31 to 2027-03-31

A version's surcharge can never share a name with a tariff-wide one. Gaps aren't looked for between one version's surcharges and another's. So if the winter version's "Customs" ends on 15 March and the summer version's starts on 1 April, the days between have no such charge, and that isn't reported.

## Numbers

In a tariff and in a file of shipments, a point is always the decimal mark, so `1.200` is never 1200. As a weight, a volume, a discount, a rate or a number in a formula it's 1.2, with no warning, and `break 0 to 1.000 kg` ends at 1 kg. Write thousands with no point or comma, as in `1200`.

## Rare slips, and the limits of what's caught

You won't need this section every day. It says which slips the program refuses, and which it can't see.

### A `kg` with no weight

`kg` after a number is only for the reader, and never means "per kilogram". So a comparison, or a surcharge's amount, may have `kg` only if it also has `weight` or `actual_weight`. Each is judged by itself, leaving out the condition of any `if` inside it. `0.1 * max(weight, 45 kg)` and `if weight < 100 kg then 20 else 35` are valid. `max(25, 0.85 kg)`, `volume > 100 kg` and `if weight < 100 kg then 0.85 kg else 35` aren't, and each is reported at its first `kg` that has no weight:

    t:10:24: this 'kg' has no weight or actual_weight with it: to charge by the kilogram, multiply by the weight, as in 0.85 * weight

Units aren't checked beyond that, so `0.1 * weight + 0.85 kg` is accepted, and adds a flat 0.85.

### Surcharges

A surcharge's name can't be blank, and one that's repeated is "already defined". Case, the kind and number of spaces, and invisible characters don't tell names apart. Control characters and the blank Braille cell U+2800 count as invisible, except that a tab is a space. Names that only look alike are different, and are both charged, such as "X-ray" with an ordinary hyphen and with a non-breaking one.

A surcharge may be named like another line of a quote, such as "Total EUR" or "Discount, 10%". It's added like any other surcharge, and the real total is always last.

Once a surcharge's last period has ended, it's left off with no warning.

### A misspelled discount heading

If a file of shipments has no `discount_percent` column, a heading that contains "discount", in any case, makes it unreadable:

    s.csv:1: discounts are read only from discount_percent, and not from 'Discount Percent', so nothing was priced

If the heading that's shown looks right, it has an invisible character, so type it again. Beside a real `discount_percent`, a column such as `discount_reason` is ignored. A heading without that word, such as `rebate`, is always ignored, and its discounts aren't given.

### Joined files

Files of shipments can be joined only if they have the same headings in the same order. A later row of any width with a cell `weight_kg` or `volume_m3`, whatever its case and the spaces around it, is a second header. If it repeats the first, apart from a byte-order mark, it gets a reason and the other rows are priced. Otherwise the file is unreadable:

    s.csv:3: this is a second header, and it differs from the first (look for joined files), so nothing was priced

### Odd line breaks

In a file of shipments, lines end with LF or CR LF. A header with a character that only some editors show as a line break (vertical tab, form feed, U+0085, U+2028 or U+2029) makes the file unreadable. In any other row that's an ordinary character, so shipments with only that between them are one row, and get one reason.

### Stray quotes

A cell in quotes may run over several lines, as an address does. But two stray quotes, such as ditto marks, would make one cell of the shipments between them. So a row that runs over several lines makes the file unreadable if it has commas enough for two rows. That's at least twice as many as separate the header's cells, counting every comma in the row, in quotes or not. With seven columns, eleven commas pass and twelve don't. The header is held to this too, and a row on one line never is. Nothing is then priced, the exit code is 2, and you're told where the first such row starts:

    s.csv:3: this row runs over several lines and may hide shipments (look for a stray quote), so nothing was priced

If that row is a real address, put it on one line or take out some commas.

The limit catches any stray quotes that join two complete rows. It misses two cases, which are read as plain CSV, so compare the count on the last line with the number of shipments that you expect:
- A quote is on a line that's short of cells. With `"` alone on the lines above and below a shipment, the three lines get one reason, at the first, and the exit code is 3. With only two lines, the row can come out at the header's width, and is then priced as one shipment with exit code 0.
- A quote opens in the header and closes in an earlier column of a row. That widens the header, and the limit with it, so the row can be lost in the header. The rows below are then too short and get reasons, but if there are none, it's "Priced 0 of 0 shipments" with exit code 0.

The first case can also give one shipment another's discount. Here B vanishes and A gets its 50%, with "Priced 1 of 1 shipment" and exit code 0:

    id,origin,destination,cargo,weight_kg,volume_m3,note,discount_percent
    A,FRA,JFK,general,200,0,"
    B,FRA,JFK,general,30,0,",50

### Damaged numbers

Two slips in a file of shipments can't be detected, and are priced as they stand:
- A file is cut inside its last number. A final discount of `10` that's cut to `1` is 1% off.
- A row that's one cell short has a decimal comma. Under `weight_kg,volume_m3,discount_percent`, the cells `37,6,1` are 37 kg and 6 m³ with 1% off, even if they meant 37.6 kg and 1 m³.

## What's proved, and what's tested

The proofs cover the work between reading the files and printing the answers. Reading and printing are only tested, apart from the few points below. Nothing proves that a run can't crash, as it would if memory ran out.

These things are proved of checking a tariff that has no mistake of syntax:
- It's accepted if all of these hold, and never otherwise:
  - Nothing is missing or defined twice, and no two versions of a route clash.
  - Its conditions and each `for` name only its own cargo and airports.
  - No `kg` was found that has no weight with it. Finding those is only tested.
  - Each version's breaks start at 0 kg and meet exactly.
  - Where a surcharge's name repeats, among the tariff-wide ones or within one version, its periods meet exactly, with no day shared or left out.
- An accepted tariff has just the settings, routes, versions, minimums, breaks, rates and surcharges that were written, whatever order the breaks were in. Every weight under a version's limit has exactly one rate.
- A tariff counts as having dates just when a version or a surcharge has one.
- The search for gaps and overlaps between breaks finds each one, with the weights concerned, and finds nothing that isn't there. The search for gaps between a surcharge's periods finds just the days that are left out.
- Each break at fault gets a problem, at that break.
- No quote is printed unless the tariff was accepted.

These things are proved of pricing a shipment:
- It's priced only by a version that covers its date and its cargo. A version that names its cargo wins over one with no `for`, whatever order they're written in. Below, the breaks, the minimum and the weight limit are that version's.
- The chargeable weight is the greater of the actual and volumetric weights, rounded up to the tariff's step.
- Before any discount, the freight is the cheapest of its own break and every heavier break's starting weight, or the minimum if that's more. A tie goes to the lighter break.
- The discount is the shipment's percentage of that freight, rounded once to the cent, but it stops at the minimum. With no discount, nothing comes off.
- In one version, neither more weight nor a smaller discount ever leaves less freight to pay. That isn't so of the total: a discount can raise it, by bringing on a surcharge such as `9.00 when freight < 650`.
- A quote has each surcharge that applies on its date, once and in order, and no other. No name is there twice. Each amount is its formula's exact value, rounded once to the cent, with `freight` as the freight after the discount. src/meaning.stet says how a formula is worked out.
- The total is the freight, less the discount, plus the surcharges. Neither the total nor the freight after the discount is ever below the minimum.
- A shipment whose row could be read is refused if one of these holds, and never otherwise. It gets the reason that applies.
  - Its route or its cargo isn't in the tariff, or no version covers it.
  - Its chargeable weight is at or over the limit.
  - A surcharge that applies is negative, or working out a surcharge or its condition divides by zero.
  - A weight or a charge needs more than about 18 digits.
- Of the rows that were read, as many get a quote as can be priced, and as many get a reason as can't.

These things are proved of reading a row of shipments:
- It's taken as a shipment only if it has as many cells as the header.
- When dates are asked for, every shipment has one, and otherwise none has.

The rest is only tested:
- Tests cover reading a tariff. That includes its numbers and dates, the precedence in formulas, what `% of` means, which names a condition or a `for` has, which `kg` has no weight with it, and that no definition is skipped.
- They cover reading shipments. That includes finding the columns, splitting rows into cells, their numbers, discounts and dates, and asking for dates just when the tariff has some. It also includes that no row is skipped, that every sensible row is taken, the limit on a row that runs over several lines, and refusing a misspelled discount heading, a second header or a header with a rare line break.
- They cover printing quotes and reasons. That includes that each is shown for its own row, with every line there and the right figures on it, the notes about a heavier break and a limited discount, and the count on the last line.
- They cover reporting a tariff's problems. That includes their wording, lines and columns, and that no extra one is reported. For any problem but a break's, it also includes that each is reported, and at which definition.
- They check which days a period covers, and which spellings of a surcharge's name count as the same. The proofs take both from the code.
- They check that a tariff with no `for`, `from` or `until` is answered as if the language didn't have them.
- They check that a row with a blank or zero discount is answered as if the file had no such column.
- They check the exit codes.

For those, whole runs are compared with a separate, plain model, character for character, on generated tariffs with several routes, versions, periods and drawn formulas, and on a mix of good and bad rows, with and without discounts. Drawn breaks, versions, periods and uses of `kg` have models of their own for the problems reported.

As it runs, the program checks that a weight, a volume, a rate or a charge isn't negative, that a discount is from 0 to 100, that a break ends above its start, and that a period doesn't end before it starts. The parsers refuse such input first, with a message.
