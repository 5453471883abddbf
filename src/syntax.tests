const sample = """
  # Winter rates
  currency eur
  divisor 6000 cm3 per kg
  round weight up to 1 kg
  cargo general, Live_Animals
  route FRA -> jfk \{
    minimum 75  # for each shipment
    break 0 to 45kg at 5.2
    break 45 kg and over at 4.1025
  }
  """

test "each kind of definition is read" {
  definitions = parse(sample)
  expect definitions.currencies == [Placed { at: 15, value: "EUR" }]
  expect definitions.divisors.map(each => each.value) == [6000]
  expect definitions.steps.map(each => each.value) == [1]
  expect definitions.cargo_types.map(each => each.value) == ["general", "live_animals"]

  [version] = definitions.versions else panic("there's one version")
  expect version.lane.text() == "FRA -> JFK"
  expect version.minimums.map(each => each.value) == [75]
  expect version.breaks.map(each => each.value)
    == [Break { start: 0, end: 45, rate: 5.2 }, Break { start: 45, end: none, rate: 4.1025 }]
}

// Returns the offset and the message of the mistake in a text.
fn mistake_in(text: Str) -> Text {
  _ = parse(text) catch mistake { return "{mistake.at}: {mistake.message}" }
  "no mistake"
}

test "a mistake of syntax says what was expected and what was found" {
  expect mistake_in("currency euro")
    == "9: expected a currency's three-letter code, but found 'euro'"
  expect mistake_in("divisor 167 kg per m3") == "12: expected 'cm3 per kg', but found 'kg'"
  expect mistake_in("route FRA → JFK") == "10: expected '->', but found the character U+2192"
  expect mistake_in("cargo general,")
    == "14: expected a type of cargo, but found the end of the file"
  expect mistake_in("route FRA -> JFK \{ break 45 at 4 }")
    == "28: expected 'to' or 'kg and over', but found 'at'"
}

// Skipping such a word would drop a charge.
test "a misspelled keyword is a mistake, inside a route or outside" {
  expect mistake_in(`surchage "Fuel": 5`)
    == "0: expected 'currency', 'divisor', 'round', 'cargo', 'route' or 'surcharge', but found 'surchage'"
  expect mistake_in(`route FRA -> JFK { surchage "Fuel": 5 }`)
    == "19: expected 'minimum', 'break', 'surcharge' or '}', but found 'surchage'"
  expect mistake_in(`route FRA -> JFK { surcharge "Fuel": 5 whem cargo is general }`)
    == "39: expected 'minimum', 'break', 'surcharge' or '}', but found 'whem'"
  expect mistake_in("route FRA -> JFK \{ break 45 kg or over at 4 }")
    == "31: expected 'to' or 'and over', but found 'or'"
  expect mistake_in("route FRA -> JFK \{ minimum 5")
    == "28: expected 'minimum', 'break', 'surcharge' or '}', but found the end of the file"
}

test "a number is refused if it can't be used as it's written" {
  expect mistake_in("divisor 0 cm3 per kg") == "8: the divisor can't be 0"
  expect mistake_in("divisor 6.5 cm3 per kg") == "8: 6.5 isn't a whole number"
  expect mistake_in("divisor 6,000 cm3 per kg")
    == "8: a number can't have a comma: write 1200.50, not 1,200.50"
  expect mistake_in("round weight up to 0 kg") == "19: weights can't be rounded to steps of 0 kg"
  expect mistake_in("route FRA -> JFK \{ minimum 1.005 }")
    == "27: 1.005 has more than 2 decimal places"
  expect mistake_in("route FRA -> JFK \{ minimum -1 }")
    == "27: expected an amount, such as 75.00, but found '-'"
  expect mistake_in("route FRA -> JFK \{ break 45 to 45 kg at 1 }")
    == "19: a break has to end above its starting weight"
  expect mistake_in("route FRA -> JFK \{ break 100 to 45 kg at 1 }")
    == "19: a break has to end above its starting weight"
  expect mistake_in("route FRA -> JFK \{ break 45 and over at 1 }")
    == "28: expected 'to' or 'kg and over', but found 'and'"
}

test "a code is three letters, and a type of cargo starts with a letter" {
  code = each("FR", "FR4", "FRAN")
  expect mistake_in("route {code} -> JFK")
    == "6: expected an airport's three-letter code, but found '{code}'"
  expect mistake_in("cargo 9lives") == "6: expected a type of cargo, but found '9lives'"
}

test "a surcharge needs a name in quotes" {
  expect mistake_in("surcharge Fuel: 5")
    == "10: expected the surcharge's name in double quotes, but found 'Fuel'"
  expect mistake_in("surcharge \"Fuel: 5\nsurcharge \"Tax\": 1")
    == "10: this quote isn't closed on its line"
  expect mistake_in("surcharge \" \": 5") == "10: a name can't be blank"
  expect parse(`surcharge " Fuel ": 5`).surcharges[0].surcharge.name == "Fuel"
}

test "a point between thousands isn't taken for a decimal point" {
  expect mistake_in("divisor 6.000 cm3 per kg")
    == "8: 6.000 has too many decimal places: a point can't separate thousands"
  expect mistake_in("route FRA -> JFK \{ minimum 1.200 }")
    == "27: 1.200 has too many decimal places: a point can't separate thousands"
}

// Each place for a number in a tariff, with the decimal places that NOTES.md allows there.
table Slot | before: Str                              | after: Str          | places: Int {
  divisor  | "divisor"                                | "cm3 per kg"        | 0
  minimum  | "route FRA -> JFK \{ minimum"            | "}"                 | 2
  step     | "round weight up to"                     | "kg"                | 3
  start    | "route FRA -> JFK \{ break"              | "kg and over at 1}" | 3
  end      | "route FRA -> JFK \{ break 0 to"         | "kg at 1 }"         | 3
  rate     | "route FRA -> JFK \{ break 0 to 1 kg at" | "}"                 | 4
  formula  | `surcharge "Fuel":`                      | "* weight"          | 6
}

fn Slot.accepts(self, number: Str) -> Bool {
  mistake_in("{@before} {number} {@after}") == "no mistake"
}

type Leading = Int where 1 <= it <= 999
type Digit = Int where 0 <= it <= 9
type Digits = List<Digit> where 1 <= it.size <= 8

test "a number is accepted just when it's written with no more places than it may have" (
  whole: Leading,
  digits: Digits,
) {
  slot = each(Slot.all)
  decimals = each(digits.map(digit => "{digit}").join(""), "0".repeat(digits.size))
  expect slot.accepts("{whole}")
  expect slot.accepts("{whole}.{decimals}") == (digits.size <= slot.places)
}

// Elsewhere three places are allowed, so 1.200 can't be told from 1.2.
test "a divisor or a minimum is never read as a thousandth of what was meant" (
  thousands: Leading,
  rest: [Digit; 3],
) {
  separator = each(".", ",", " ", "'", "_", "\u{a0}")
  group = each("{rest[0]}{rest[1]}{rest[2]}", "{rest[0]}00", "000")
  expect not each(Slot.divisor, Slot.minimum).accepts("{thousands}{separator}{group}")
}

test "a date has to be a real day, and a period can't end before it starts" {
  route = "route FRA -> JFK"
  date = each("2027-02-29", "2027-4-1", "01/04/2027", "1.4.2027", "2027-04-011", "2027-04-01x")
  expect mistake_in("{route} from {date} \{}") == "22: {date} isn't a real day written YYYY-MM-DD"
  expect mistake_in("{route} until \{}")
    == "23: expected a date, such as 2027-03-31, but found '\{'"
  expect mistake_in("{route} from 2027-04-01 until 2027-04-01\{}") == "no mistake"
  expect mistake_in("{route} from 2027-04-01 until 2027-03-31 \{}")
    == "17: this period ends before it starts"
}

test "for, from and until come in that order, and are still names for types of cargo" {
  route = "route FRA -> JFK"
  expect mistake_in("{route} until 2027-04-01 from 2027-03-01 \{}")
    == "34: expected '\{', but found 'from'"
  expect mistake_in("{route} from 2027-04-01 for flowers \{}")
    == "33: expected '\{', but found 'for'"
  expect parse("{route} for for, from, until until 2027-04-01 \{}").versions[0].scope.cargo_types
    == ["for", "from", "until"]
}
