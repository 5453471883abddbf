# Reviews

## 2027-01-06, at 901d716

**No bug found.**

### What was tried, on the built program
- 90,000 drawn shipments on 1,500 drawn tariffs, with versions, periods, formulas, discounts and weights at the edges of breaks. Every amount, and which rows were refused, matched a separate model in exact fractions.
- Odd numbers, discounts, dates, headings, names, formulas and line endings, and the lines and columns reported for them. 6,000 damaged tariffs and files of shipments, and the example tariff cut at every character, gave no crash.
- The same content twice, the two files swapped, a link, a pipe, the program's own output as input, and a full disk.
- 1,000,000 shipments (3.5 s), 20,000 breaks in a route, a cell of 5 MB, the deepest formula, and the largest weights and charges.

### For the owner to decide
Each of these could give a wrong bill, but an owner could have wanted it. Prices are by examples/winter.tariff, for general cargo from FRA to JFK. The likeliest come first.

1. **A misspelled discount heading drops every discount, with no warning.** Under `Discount Percent`, 10% off 200 kg totals 862.00 and not 794.00, with exit code 0. Other columns are ignored, and this is the only one whose absence isn't reported. Should a heading that nearly matches be refused?
2. **A discount stops at the minimum** (the open question in NOTES.md). 50% off a freight of 104.00 takes off 29.00, and a shipment at the minimum gets nothing off. The quote says so.
3. **A spreadsheet's `0.1` for 10% is a tenth of a percent** (in NOTES.md). 200 kg gets 0.68 off and not 68.00. The quote shows "Discount, 0.1%".
4. **A discount can raise the total, or get a shipment refused** (in NOTES.md). Take a rate of 4.10 or, under 45 kg, 5.20, a minimum of 20 and one surcharge. With `9 when freight < 650`, 159 kg totals 651.90, but 657.64 with 0.5% off. With `10% of (freight - 100)`, 20 kg is priced, but is refused with 10% off. Should a customer with a discount ever pay more?
5. **Two files joined into one are both read by the first header.** If the second has `volume_m3` before `weight_kg`, its 20 kg and 0.5 m³ are priced as 0.5 kg and 20 m³, at 12,345.96 and not 422.98. The exit code is 3, but only the second header gets a reason. Should a second header make the file unreadable?
6. **Stray quotes can now give one shipment another's discount.** This is the short line that the limit on commas misses. The owner accepted that before there were discounts. Here B vanishes and A gets its 50%, for a total of 522.00, with "Priced 1 of 1 shipment" and exit code 0:

       id,origin,destination,cargo,weight_kg,volume_m3,note,discount_percent
       A,FRA,JFK,general,200,0,"
       B,FRA,JFK,general,30,0,",50

7. **A file that's cut inside its last number is priced as it stands.** A final discount of `10` cut to `1` totals 855.20 and not 794.00, with exit code 0. The only sign is that the last line has no ending, which CSV allows.
8. **A file of shipments whose lines all end in U+0085 or U+2028 is read as one long header.** If its last column is `discount_percent` or an ignored one, that's "Priced 0 of 0 shipments" with exit code 0. A tariff is refused for those characters.

These gaps in README.md and NOTES.md behave as described there, and could still cost money. The owner has settled them in earlier tickets.
- `break 0 to 1.000 kg` ends at 1 kg, and a weight of `1.200` is 1.2 kg.
- A quote that opens in the header can hide a row.
- Days between one version's "Customs" and the next one's have no such charge.
- A surcharge may be named like another line, such as "Total EUR". That now includes "Discount, 10%", which is added to the total.
- A surcharge whose condition its route can never meet, or whose last period has ended, is left off with no warning.

## 2027-01-06, at 53e6211

**One bug found, which needs a rare character in a tariff.** This review looked where the one above didn't. Prices are again by examples/winter.tariff, for general cargo from FRA to JFK.

### Bug: some invisible characters tell surcharges' names apart, so one is charged twice
**Input.** The example tariff with its fuel line pasted in again, and the control character U+001F after the name:

    { cat examples/winter.tariff; printf 'surcharge "Fuel\037": 0.85 * weight\n'; } > t
    printf 'id,origin,destination,cargo,weight_kg,volume_m3\nA,FRA,JFK,general,200,0\n' > s.csv
    tmp/main price t s.csv

**Right answer.** Exit code 1, with the surcharge at 27:1 "already defined on line 23", as happens with U+200B in that place. NOTES.md says that "invisible characters don't tell names apart, and a name needs something to see", and its rule 8 that no quote has a name twice.

**What it did.** It accepted the tariff, and charged 1,032.00 and not 862.00, with exit code 0:

      Fuel                                          170.00
      Fuel�                                         170.00

- U+0000, U+0001, U+007F and U+009D are accepted too. Names that end in U+0001 and in U+0002 both print as `Fuel�`.
- So is U+2800, the blank Braille cell, which leaves no mark on the quote: both lines read `Fuel`.
- A name that's only U+2800 is accepted, and puts a charge with no label on the quote. It should get "a name can't be blank", and so should one that's only U+0001.

### What else was tried, on the built program
- The 23 given cases, which all pass.
- 4,000 altered tariffs with no dates, against the programs from before the last two tickets, and again with blank or zero discounts. Output, messages and exit codes were the same (rules 9 and 11).
- 5,000 drawn tariffs with 23,020 gaps and overlaps, laid out with tabs, comments, wide characters and mixed line endings. Each line and column matched a separate model.
- About 17,000 placings of two to four stray quotes in a file of complete rows. A row was lost only when a quote opened in the header, which README.md lists.
- 60 formulas as a clerk might write or mistype them, airports and cargo named like keywords, huge exponents, and numbers of a million digits.
- Files in UTF-16 and Latin-1, with semicolons, or padded with NULs. Both outputs sent to one file, either one closed, and the input emptied or appended to during a run.
- A 5 MB tariff on one line with 17,576 gaps (3 s), 50,000 versions of one route (12 s), 2,000 surcharges on 100,000 shipments (2 s), and a sum of 2,000 choices on 10,000 shipments (15 s).

### For the owner to decide
The eight cases above are still open. These are new, with the likeliest first.

9. **A decimal comma is priced as two cells if the row leaves off its last one.** Under a header that ends `weight_kg,volume_m3,discount_percent`, the row `A,FRA,JFK,general,37,6,1` means 37.6 kg and 1 m³. It's priced as 37 kg and 6 m³ with 1% off, at 3,683.50 and not 721.75, with exit code 0. Either slip alone gets a reason. A column that's often blank makes the pair likelier, and the file can't say what was meant.
10. **`kg` is ignored after any number in a formula.** Fuel written as `0.85 kg`, for 0.85 a kilogram, is a flat 0.85, so 200 kg totals 692.85 and not 862.00. `20 when volume > 100 kg` compares with 100 m³, so it isn't charged on a volumetric weight of 167 kg. Should `kg` be refused where it can't be a weight?
11. **A discount heading can look right and still be ignored.** With a zero-width space after `discount_percent`, or a second byte-order mark before it, every discount is dropped as in case 1. The same character in a required heading makes the file unreadable.
12. **`else` takes all that follows it.** `if weight > 100 then 20 else 35 + 5` is 20 for 200 kg, and not 25. README.md says that a choice needs parentheses inside other arithmetic, but this one isn't refused.
13. **Names that only look alike are both charged**, such as "X-ray" with an ordinary hyphen and with a non-breaking one (U+2011).
