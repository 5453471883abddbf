import big { Integer }
import ./formula_model { Airport, Cargo, Formula, Operator, Question, Situation }
import ./samples { flower_facts }

// Returns a formula's value for 40 kg of flowers, or the offset and message of its mistake.
fn outcome(text: Str) -> Text {
  var input = Tokens.new(text)
  (amount, condition, _) = parse_formulas(edit input) catch e { return "{e.at}: {e.message}" }
  expect condition is none and input.is_at_end()

  value = amount.value(flower_facts()) catch _ { return "divides by 0" }

  (value.to_money() else panic("these are all small")).text()
}

fn holds(condition: Str) -> Bool {
  answer = outcome("if {condition} then 1 else 0")
  expect answer == "1.00" or answer == "0.00"
  answer == "1.00"
}

test "arithmetic has its usual precedence, and goes from left to right" {
  expect outcome("2 + 3 * 4") == "14.00"
  expect outcome("(2 + 3) * 4") == "20.00"
  expect outcome("10 - 3 - 2") == "5.00"
  expect outcome("100 / 5 / 2 * 3") == "30.00"
  expect outcome("5 + 12.5% of freight") == "28.06"
  expect outcome("1 / (weight - 40)") == "divides by 0"
}

test "functions and choices" {
  expect outcome("max(25, min(weight, 35)) + min(1, 2) + max(4, 3)") == "40.00"
  expect outcome("8 * ceil(actual_weight / 25 kg)") == "16.00"
  expect outcome("if weight < 10 then 1 else if weight < 50 then 2 else 3") == "2.00"
  expect outcome("if weight > 10 then 20 else 35 + 5") == "20.00"
  expect outcome("(if weight > 10 then 20 else 35) + 5") == "25.00"
}

test "each comparison, below, at and above its bound" {
  answers = Relation.all.map(relation => {
    [39, 40, 41]
      .map(left => if holds("{left} {relation.symbol} weight") { "y" } else { "n" })
      .join("")
  })

  expect Relation.all.map(relation => relation.symbol) == ["<=", ">=", "<", ">", "=", "!="]
  expect answers == ["yyn", "nyy", "ynn", "nny", "nyn", "yny"]
}

test "conditions on the route and the cargo" {
  expect holds("cargo is Perishable") and not holds("cargo is not perishable")
  expect holds("origin is fra and destination in (ORD, JFK)") and not holds("origin is JFK")
  expect holds("cargo not in (general, dangerous)") and not holds("destination not in (JFK)")
}

test "not binds tighter than and, which binds tighter than or" {
  expect holds("1 = 1 or 1 = 2 and 1 = 2") and not holds("(1 = 1 or 1 = 2) and 1 = 2")
  expect not holds("not 1 = 1 and 1 = 2") and holds("not (1 = 1 and 1 = 2)")
}

test "a mistake in a formula is found before anything is priced" {
  expect outcome("2 * (weight > 5)") == "4: expected an amount, but found a condition"
  expect outcome("if weight then 1 else 2") == "3: expected a condition, but found an amount"
  expect outcome("if cargo = general")
    == "9: expected 'is', 'is not', 'in' or 'not in', but found '='"
  expect outcome("12%") == "3: expected 'of', as in '12% of freight', but found the end of the file"
  expect outcome("max(0,85 * weight)")
    == "4: a number can't have a comma: write 1200.50, not 1,200.50"
  expect outcome("2 * wieght")
    == "4: expected a number, weight, actual_weight, volume, freight, min, max, ceil or '(', but found 'wieght'"
}

test "a formula may be long, but not nested without end" {
  expect outcome("1" + " + 1".repeat(999)) == "1000.00"
  expect outcome("ceil(".repeat(499) + "1" + ")".repeat(499)) == "1.00"
  expect outcome("ceil(".repeat(500) + "1" + ")".repeat(500))
    == "0: this formula is nested too deeply"
  expect outcome("(".repeat(100_000)) == "0: this formula is nested too deeply"
}

// Checks a drawn formula against the model, for the same 40 kg of flowers.
fn check_against_model(formula: Formula) {
  text = formula.phrase().text
  situation = Situation {
    origin: :fra,
    destination: :jfk,
    cargo: :perishable,
    actual_grams: 30_000,
    chargeable_grams: 40_000,
    cubic_centimeters: 240_000,
    freight_cents: 18_450,
  }

  var input = Tokens.new(text)
  (amount, condition, mentions) = parse_formulas(edit input)
  expect condition is none and input.is_at_end()

  // A name that the parser didn't pass on could be misspelled unnoticed.
  expect mentions.map(each => "{each.subject.name} {each.name.value}") == names_in(text)
  expect mentions.all(each => text[each.name.at..].starts_with(each.name.value))

  facts = flower_facts()
  model = formula.value(situation) catch _ {
    expect amount.value(facts) fails _
    return
  }

  expect amount.value(facts).compare(
    fraction_of(model.top)
      .times(fraction_of(model.bottom).reciprocal() else panic("the bottom isn't 0"))
  ) == 0
}

fn fraction_of(number: Integer) -> Fraction {
  var sum = Fraction.ratio(0, 1)
  for digit in number.abs().decimal().bytes {
    sum = sum.times(Fraction.ratio(10, 1)).plus(Fraction.ratio(Int(digit - '0'), 1))
  }

  sum.times(Fraction.ratio(number.sign(), 1))
}

// Lists each airport and type of cargo in a formula, after the subject that came last before it.
fn names_in(text: Str) -> List<Text> {
  var names = List<Text>(), subject = ""
  for word in text.split_in(ascii_set(" (),%")) {
    if Subject.from_name(word) is not none { subject = word }
    if Cargo.from_name(word) is not none or Airport.all.any(each => each.code() == word) {
      names.push("{subject} {word}")
    }
  }

  names
}

test "a drawn amount has exactly the model's value" (formula: Formula) {
  check_against_model(formula)
}

test "a drawn condition has the model's answer" (question: Question) {
  check_against_model(:choice(question, :whole(1), :whole(0)))
}

test "3/4% of freight isn't read as 3 divided by 4% of freight" {
  expect outcome("3/4% of freight")
    == "2: dividing by a percentage needs parentheses: write (3/4)% of freight or 3 / (4% of freight)"
  expect outcome("(3/4)% of freight") == "1.38"
  expect outcome("3 / (4% of freight)") == "0.41"
}

type Positive = Int where 1 <= it <= 99

// An operator, and then a number or a percentage of it.
data Link { operator: Operator, percent: Positive?, number: Positive }
type Chain = List<Link> where it.size <= 4

// Writes a chain, with `percentage` wording each percentage from its two numbers.
fn chain_text(first: Int, chain: [Link], percentage: fn(Int, Int) -> Text) -> Text {
  var text = "{first}"
  for link in chain {
    right = if link.percent is some(percent) {
      percentage(percent, link.number)
    } else {
      "{link.number}"
    }

    text += " {link.operator.symbol} {right}"
  }

  text
}

// One clerk takes a percentage as a single amount, and another reads "of" as "times", from the
// left.
test "a formula with percentages is refused, or comes to the same for either reader" (
  first: Positive,
  chain: Chain,
) {
  written = outcome(chain_text(first, chain, (percent, whole) => "{percent}% of {whole}"))
  if written.contains("needs parentheses") {
    expect chain.any(link => link.operator is :over and link.percent is not none)
    return
  }

  expect written == outcome(chain_text(first, chain, (percent, whole) => "({percent}% of {whole})"))
  expect written
    == outcome(chain_text(first, chain, (percent, whole) => "{percent} / 100 * {whole}"))
}
