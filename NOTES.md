# Notes

## Open questions about the spec
None.

## Rules that must always hold
1. A shipment is billed on the greater of its actual and volumetric weights, rounded up by less than one step.
2. The customer gets the cheapest of the shipment's own break and the starting weight of every heavier one in the same version of the route, and the quote says when a heavier one won.
3. The freight charge is never below that version's minimum, and no surcharge takes the total below it. A discount stops at the minimum, and the quote then says "Discount is limited".
4. A tariff with a gap or an overlap between breaks prices nothing, and each one is reported at the line and column of the break at fault.
5. The charges on a quote, less its discount, add up to its total, to the cent. Each surcharge that applies is there once, under a name that no other surcharge on the quote has, and no day between two of its periods is left out.
6. Every shipment in a file gets a quote or a reason, or else the whole file is refused. Stray quotes never hide a complete row (apart from the cases that the limit on commas misses, which the owner has accepted and README.md lists). An airport or a type of cargo that the tariff doesn't have never quietly drops a charge.
7. A shipment is only ever priced by a version that covers its date and its cargo: the one that names its cargo, or else the one with no `for`. The order in which versions are written never changes which.
8. In one version of a route, nobody could pay less freight by declaring more weight or taking a smaller discount.

## Other rules that a user would notice
- A discount can get a shipment refused, if a surcharge then divides by zero or is negative.
- A discount is always in percent, so `0.1` is a tenth of a percent, even if a spreadsheet meant 10%.
- A shipment's number may have an exponent, as in `5E-05`. It's priced as it stands, even if a spreadsheet rounded it to `1.23E+05`.
- A condition that its route can never meet isn't a mistake. In `route FRA -> NBO`, a surcharge `when destination is JFK` is accepted if any route goes to JFK, and is never charged. Nor is it a mistake for a surcharge's period to lie outside its version's.
- Money has two decimal places in every currency. A weight may have 3, a rate 4, and a volume or a number in a formula 6. The divisor is a whole number. A number with more places is refused, and never rounded. In a tariff, zeros at the end count as places, so a divisor of `6.000` or a minimum of `1.200` is refused. In a file of shipments they don't.
- A number can't have a comma, so in a formula `max(1,2)` has to be written `max(1, 2)`. A percentage has to say what it's of.
- Keywords are in lower case. Case doesn't matter in airports, currencies, types of cargo or column headings. Airports and currencies have three letters.
- A tariff needs a currency, a divisor, a type of cargo and a route, and each version of a route needs a minimum and a break. A missing setting is reported at line 1, column 1.
- Checking stops at the first mistake of syntax. Once there's none, all other problems are reported together. A `kg` with no weight is one of those others.
- A bad date is a mistake of syntax, at the date, and so is a period that ends before it starts, at its `from`. A date's year may be any from 0000 to 9999.
- Unknown cargo after `for` is reported at its name. A type that's listed twice there isn't a mistake, and a quote shows the list as it was written.
- Of two versions of a route that clash, the later in the file is reported, with the line of the first that it clashes with, even if that one is reported too.
- A gap or an overlap is blamed on the break with the heavier start, or on the later one in the file if they start together. A break that overlaps several lighter ones is reported once, against the one that reaches furthest. Columns count characters, and a tab is one.
- An invisible character in a surcharge's name doesn't stand for a space, so "War risk" with U+2800 for its space is the same name as "Warrisk". The capital of i is always I, so Turkish "Işık" and "IŞIK" are different names.
- A surcharge that shares a day with earlier ones of its name is reported once, with the line of the first. A gap is days that none of that name covers, even outside their version's period. It's reported once, at the surcharge that starts next, or the first in the file if several do.
- Outside its period a surcharge isn't worked out, so it can't be a reason to refuse a shipment.
- A quote lists the tariff-wide surcharges and then the route's, each in the order written. One that applies and comes to 0.00 is listed.
- A formula can be nested 500 levels deep.
- A shipment needs an id, a weight above 0 and a volume, which may be 0. Ids are only labels, so rows that share one are each priced.
- An unknown route or type of cargo is given as the reason before a lack of rates.
- Both files are UTF-8. A tariff's lines may end with LF, CR LF or CR. A character that only some editors show as a line break (vertical tab, form feed, U+0085, U+2028 or U+2029) is a mistake anywhere in a tariff, and is looked for before any other.
- Blank rows of shipments are skipped. A missing column or a broken quote makes the whole file unreadable.
- A second header repeats the first even if their case or the spaces around their headings differ, but not if it has an extra blank cell. A byte-order mark is passed over only at the start of its row, and one that stands before a quote there is a broken quote.
- For the limit on a row that runs over several lines, a lone CR in quotes ends a line too, though line numbers count only LFs. A blank row is held to the limit like any other. Reading stops at the first fault that makes a file unreadable, so only that one is reported.
