// Compares the whole program with a slow, plain model, which works in whole grams and cents and
// calls none of the program's code.
import server/scenarios { run_command, write_file }
import ./main

type Width = Int where 1 <= it <= 12  // in kilograms
type Rate = Int where 0 <= it <= 30   // in tenths, so that ties are common
type Cents = Int where 0 <= it <= 3000
type Grams = Int where 1 <= it <= 30_000
type Liters = Int where 0 <= it <= 200

table Rounding | grams: Int {
  half         | 500
  whole        | 1000
  odd          | 330
}

table Divisor | number: Int {
  usual       | 6000
  odd         | 4999
}

data Rates {
  bounded: List<(Width, Rate)>,
  last_rate: Rate,
  minimum: Cents,
  rounding: Rounding,
  divisor: Divisor,
  is_written_backward: Bool,
}

data Parcel { grams: Grams, liters: Liters, is_dangerous: Bool }

data Band { start: Int, end: Int?, rate: Rate }

fn Rates.bands(self) -> List<Band> {
  var bands = List<Band>(), start = 0
  for (width, rate) in @bounded {
    bands.push(Band { start, end: start + width, rate })
    start += width
  }

  bands.push(Band { start, end: none, rate: @last_rate })
  bands
}

fn thousandths(number: Int) -> Text { "{number / 1000}.{(number % 1000).zero_pad(3)}" }

fn money(cents: Int) -> Text { "{cents / 100}.{(cents % 100).zero_pad(2)}" }

// The first break is on line 7.
fn tariff_text(rates: Rates, bands: [Band]) -> Text {
  var lines = bands.map(band => {
    range = if band.end is some(end) { "to {end} kg" } else { "kg and over" }
    "  break {band.start} {range} at {money(band.rate * 10)}"
  })

  if rates.is_written_backward { lines.reverse() }
  """
    currency USD
    divisor {rates.divisor.number} cm3 per kg
    round weight up to {thousandths(rates.rounding.grams)} kg
    cargo general, dangerous
    route FRA -> JFK \{
      minimum {money(rates.minimum)}
    {lines.join("\n")}
      surcharge "Hazard": max(1, 12.5% of freight) when cargo is dangerous and weight >= 5
    }
    surcharge "Fuel": weight / 3
    """
}

fn shipments_text(parcel: Parcel) -> Text {
  cargo = if parcel.is_dangerous { "dangerous" } else { "general" }
  "id,origin,destination,cargo,weight_kg,volume_m3\n"
    + "A,FRA,JFK,{cargo},{thousandths(parcel.grams)},{thousandths(parcel.liters)}\n"
}

fn nearest(numerator: Int, denominator: Int) -> Int {
  numerator / denominator + Int(numerator % denominator * 2 >= denominator)
}

// `charges` ends with the total.
data Expected { charges: List<Int>, is_heavier: Bool, is_minimum: Bool }

fn expected(rates: Rates, parcel: Parcel) -> Expected {
  var grams = 0
  while grams < parcel.grams or grams * rates.divisor.number < parcel.liters * 1_000_000 {
    grams += rates.rounding.grams
  }

  var own = 0, others = List<Int>()
  for band in rates.bands() {
    if band.start * 1000 <= grams {
      own = nearest(grams * band.rate, 100)
    } else {
      others.push(band.start * band.rate * 10)
    }
  }

  cheapest = min(own, others.min() else own)
  freight = max(cheapest, rates.minimum)
  var charges: List<Int> = [freight, nearest(grams, 30)]
  if parcel.is_dangerous and grams >= 5000 { charges.push(max(100, nearest(freight, 8))) }
  charges.push(charges.sum())
  Expected { charges, is_heavier: cheapest < own, is_minimum: cheapest < rates.minimum }
}

test "a printed quote matches the model" (rates: Rates, parcel: Parcel) with scenarios {
  scenarios.run(main.main, autostart: false, () => {
    write_file("rates", tariff_text(rates, rates.bands()))
    write_file("in", shipments_text(parcel))
    run = run_command("price rates in")
    expect run.exit_code == 0 and run.stderr == ""

    model = expected(rates, parcel)
    labels = ["  Freight", "  Fuel", "  Hazard", "  Total"]
    charges = run.stdout.lines().filter(line => labels.any(label => line.starts_with(label)))
    expect charges.map(line => Text(line.words().last() else ""))
      == model.charges.map(cents => money(cents))
    expect run.stdout.contains("Heavier break is cheaper") == model.is_heavier
    expect run.stdout.contains("Minimum applies") == model.is_minimum
  })
}

test "moving any break's end is reported at the next break, and nothing is priced" (
  rates: Rates,
  parcel: Parcel,
  pick: u8,
  is_gap: Bool,
) with scenarios {
  // Doubling the weights leaves room to move an end by 1 kg without passing another.
  var bands = rates.bands()
    .map(band => Band { ..band, start: band.start * 2, end: band.end.map(end => end * 2) })
  if bands.size == 1 { return }
  next = 1 + Int(pick) % (bands.size - 1)
  bands[next - 1].end = bands[next].start + if is_gap { -1 } else { 1 }
  line = 7 + if rates.is_written_backward { bands.size - 1 - next } else { next }

  scenarios.run(main.main, autostart: false, () => {
    write_file("rates", tariff_text(rates, bands))
    write_file("in", shipments_text(parcel))
    run = run_command("price rates in")
    expect run.exit_code == 1 and run.stdout == ""
    expect run.stderr.starts_with("rates:{line}:3: {if is_gap { "gap" } else { "overlap" }}")
    expect run.stderr.ends_with("rates has 1 problem, and can't price anything\n")
  })
}
