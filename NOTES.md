# Notes

## Open questions about the spec
- **Is it a gap if the lightest break doesn't start at 0 kg?** It's taken as one, since the weights below it would have no rate of their own. The heaviest break may have an end, which is then the route's weight limit.
- **Which weight do surcharges use when a heavier break is cheaper?** The shipment's own chargeable weight, and not the break's starting weight. Otherwise a per-kilogram surcharge could make the "cheaper" break cost more in all.
- **Does one bad shipment stop the others?** No. It's reported and gets no quote, the others are priced, and the exit code says that some are missing.

## Rules that must always hold
1. A shipment is billed on the greater of its actual and volumetric weights, rounded up by less than one step.
2. The customer gets the cheapest of the shipment's own break and the starting weight of every heavier one, and the quote says when a heavier one won. Nobody could pay less freight by declaring more weight.
3. The freight charge is never below the route's minimum, and no surcharge takes the total below it.
4. A tariff with a gap or an overlap prices nothing, and each one is reported at the line and column of the break at fault.
5. The charges on a quote add up to its total, to the cent, and each surcharge that applies is there once.
6. Every shipment gets either a quote or a reason. A misspelled airport or type of cargo never quietly drops a charge.
