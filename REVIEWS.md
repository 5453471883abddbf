# Reviews

## 2027-01-06, at 901d716

**No bug found.**

### What was tried, on the built program
- 90,000 drawn shipments on 1,500 drawn tariffs, with versions, periods, formulas, discounts and weights at the edges of breaks. Every amount, and which rows were refused, matched a separate model in exact fractions.
- Odd numbers, discounts, dates, headings, names, formulas and line endings, and the lines and columns reported for them. 6,000 damaged tariffs and files of shipments, and the example tariff cut at every character, gave no crash.
- The same content twice, the two files swapped, a link, a pipe, the program's own output as input, and a full disk.
- 1,000,000 shipments (3.5 s), 20,000 breaks in a route, a cell of 5 MB, the deepest formula, and the largest weights and charges.

### For the owner to decide
Each of these could give a wrong bill, but an owner could have wanted it. Prices are by examples/winter.tariff, for general cargo from FRA to JFK. The likeliest come first.

1. **A misspelled discount heading drops every discount, with no warning.** Under `Discount Percent`, 10% off 200 kg totals 862.00 and not 794.00, with exit code 0. Other columns are ignored, and this is the only one whose absence isn't reported. Should a heading that nearly matches be refused?
2. **A discount stops at the minimum** (the open question in NOTES.md). 50% off a freight of 104.00 takes off 29.00, and a shipment at the minimum gets nothing off. The quote says so.
3. **A spreadsheet's `0.1` for 10% is a tenth of a percent** (in NOTES.md). 200 kg gets 0.68 off and not 68.00. The quote shows "Discount, 0.1%".
4. **A discount can raise the total, or get a shipment refused** (in NOTES.md). Take a rate of 4.10 or, under 45 kg, 5.20, a minimum of 20 and one surcharge. With `9 when freight < 650`, 159 kg totals 651.90, but 657.64 with 0.5% off. With `10% of (freight - 100)`, 20 kg is priced, but is refused with 10% off. Should a customer with a discount ever pay more?
5. **Two files joined into one are both read by the first header.** If the second has `volume_m3` before `weight_kg`, its 20 kg and 0.5 m³ are priced as 0.5 kg and 20 m³, at 12,345.96 and not 422.98. The exit code is 3, but only the second header gets a reason. Should a second header make the file unreadable?
6. **Stray quotes can now give one shipment another's discount.** This is the short line that the limit on commas misses. The owner accepted that before there were discounts. Here B vanishes and A gets its 50%, for a total of 522.00, with "Priced 1 of 1 shipment" and exit code 0:

       id,origin,destination,cargo,weight_kg,volume_m3,note,discount_percent
       A,FRA,JFK,general,200,0,"
       B,FRA,JFK,general,30,0,",50

7. **A file that's cut inside its last number is priced as it stands.** A final discount of `10` cut to `1` totals 855.20 and not 794.00, with exit code 0. The only sign is that the last line has no ending, which CSV allows.
8. **A file of shipments whose lines all end in U+0085 or U+2028 is read as one long header.** If its last column is `discount_percent` or an ignored one, that's "Priced 0 of 0 shipments" with exit code 0. A tariff is refused for those characters.

These gaps in README.md and NOTES.md behave as described there, and could still cost money. The owner has settled them in earlier tickets.
- `break 0 to 1.000 kg` ends at 1 kg, and a weight of `1.200` is 1.2 kg.
- A quote that opens in the header can hide a row.
- Days between one version's "Customs" and the next one's have no such charge.
- A surcharge may be named like another line, such as "Total EUR". That now includes "Discount, 10%", which is added to the total.
- A surcharge whose condition its route can never meet, or whose last period has ended, is left off with no warning.
