// Formulas that tests can draw, with their text and a slow, plain model of their values. The model
// follows README.md, and calls none of the program's code.
import big { Integer }

pub type Airport = fra | jfk | nbo
pub type Cargo = general | perishable | dangerous

pub type Small = Int where 0 <= it <= 12  // so that ties and zeros are common
pub type Millionths = Int where 0 <= it <= 50_000_000

pub type Fact = weight | actual_weight | volume | freight

// A higher rank binds tighter.
pub table Operator | symbol: Str | rank: Int {
  plus             | "+"         | 4
  times            | "*"         | 5
  minus            | "-"         | 4
  over             | "/"         | 5
}

// `orders` has what comparing the two sides may give.
pub table Comparison | symbol: Str | orders: Str {
  less               | "<"         | "<"
  at_most            | "<="        | "<="
  more               | ">"         | ">"
  at_least           | ">="        | ">="
  same               | "="         | "="
  different          | "!="        | "<>"
}

pub type Formula =
  | whole(Small)
  | kilograms(Small)
  | precise(Millionths)
  | fact(Fact)
  | operation(Formula, Operator, Formula)
  | percentage(Formula, Formula)
  | lesser(Formula, Formula)
  | greater(Formula, Formula)
  | rounded_up(Formula)
  | choice(Question, Formula, Formula)

pub type Question =
  | cargo(Names<Cargo>)
  | origin(Names<Airport>)
  | destination(Names<Airport>)
  | comparing(Formula, Comparison, Formula)
  | denial(Question)
  | both(Question, Question)
  | either(Question, Question)

// One name is written with `is`, and more with `in`.
pub data Names<T: Copy> { first: T, others: List<T>, is_denied: Bool }

// Writes a number of hundredths, thousandths or the like, with all of its places.
pub fn decimal(units: Int, places: Int) -> Text {
  "{units / 10.pow(places)}.{(units % 10.pow(places)).zero_pad(places)}"
}

// A formula's text, and how tightly its outermost operator binds.
pub data Phrase { text: Text, rank: Int = 7 }

// Adds parentheses only where they're needed, so that the parser's precedence is put to work.
fn Phrase.at(self, rank: Int) -> Text {
  if @rank < rank { "({@text})" } else { @text }
}

fn joined(left: Phrase, symbol: Str, right: Phrase, rank: Int) -> Phrase {
  Phrase { text: "{left.at(rank)} {symbol} {right.at(rank + 1)}", rank }
}

pub fn Formula.phrase(self) -> Phrase {
  match self {
    :whole(number) => Phrase { text: "{number}" }
    :kilograms(number) => Phrase { text: "{number} kg" }
    :precise(number) => Phrase { text: decimal(number, 6) }
    :fact(fact) => Phrase { text: fact.name }
    :operation(a, :over, b) => Phrase { text: "{a.phrase().at(5)} / {b.phrase().at(7)}", rank: 5 }
    :operation(a, operator, b) => joined(a.phrase(), operator.symbol, b.phrase(), operator.rank)
    :percentage(a, b) => Phrase { text: "{a.phrase().at(7)}% of {b.phrase().at(7)}", rank: 6 }
    :lesser(a, b) => Phrase { text: "min({a.phrase().text}, {b.phrase().text})" }
    :greater(a, b) => Phrase { text: "max({a.phrase().text}, {b.phrase().text})" }
    :rounded_up(a) => Phrase { text: "ceil({a.phrase().text})" }
    :choice(question, a, b) => {
      Phrase {
        text: "if {question.phrase().text} then {a.phrase().text} else {b.phrase().text}",
        rank: -1,
      }
    }
  }
}

pub fn Question.phrase(self) -> Phrase {
  match self {
    :cargo(names) => naming("cargo", names.all().map(each => Text(each.name)), names.is_denied)
    :origin(names) => naming("origin", names.all().map(each => each.code()), names.is_denied)
    :destination(names) =>
      naming("destination", names.all().map(each => each.code()), names.is_denied)
    :comparing(a, comparison, b) => joined(a.phrase(), comparison.symbol, b.phrase(), 3)
    :denial(inner) => Phrase { text: "not {inner.phrase().at(3)}", rank: 2 }
    :both(a, b) => joined(a.phrase(), "and", b.phrase(), 1)
    :either(a, b) => joined(a.phrase(), "or", b.phrase(), 0)
  }
}

pub fn Airport.code(self) -> Text { @name.upper_ascii() }

fn Names.all(self) -> List<T> { [@first] + @others }

fn naming(subject: Str, names: [Text], is_denied: Bool) -> Phrase {
  denial = if is_denied { "not " } else { "" }
  rest = if names is [name] { "is {denial}{name}" } else { "{denial}in ({names.join(", ")})" }
  Phrase { text: "{subject} {rest}", rank: 3 }
}

// What's known of a shipment once its freight has been priced.
pub data Situation {
  origin: Airport,
  destination: Airport,
  cargo: Cargo,
  actual_grams: Int,
  chargeable_grams: Int,
  cubic_centimeters: Int,
  freight_cents: Int,
}

// The bottom may be negative, but not 0.
pub data Exact { top: Integer, bottom: Integer }

pub data NoValue {}

fn exact(top: Int, bottom: Int = 1) -> Exact {
  Exact { top: Integer.from_int(top), bottom: Integer.from_int(bottom) }
}

pub fn Exact.sign(self) -> Int { @top.sign() * @bottom.sign() }

fn Exact.floor(self) -> Integer {
  (@top.div_rem_floor(@bottom) else panic("the bottom isn't 0")).quotient
}

// Returns none if that's more cents than an Int holds.
pub fn Exact.cents(self) -> Int? {
  Exact { top: @top.mul_int(200).add(@bottom), bottom: @bottom.mul_int(2) }.floor().to_int()
}

fn Operator.apply(self, a: Exact, b: Exact) -> Exact fails NoValue {
  bottom = a.bottom.mul(b.bottom)
  match self {
    :plus => Exact { top: a.top.mul(b.bottom).add(b.top.mul(a.bottom)), bottom }
    :minus => Exact { top: a.top.mul(b.bottom).sub(b.top.mul(a.bottom)), bottom }
    :times => Exact { top: a.top.mul(b.top), bottom }
    :over if b.sign() == 0 => fail NoValue {}
    :over => Exact { top: a.top.mul(b.bottom), bottom: a.bottom.mul(b.top) }
  }
}

fn order(a: Exact, b: Exact) -> Str fails NoValue {
  ["<", "=", ">"][Operator.minus.apply(a, b).sign() + 1]
}

pub fn Formula.value(self, situation: Situation) -> Exact fails NoValue {
  match self {
    :whole(number) | :kilograms(number) => exact(number)
    :precise(number) => exact(number, 1_000_000)
    :fact(:weight) => exact(situation.chargeable_grams, 1000)
    :fact(:actual_weight) => exact(situation.actual_grams, 1000)
    :fact(:volume) => exact(situation.cubic_centimeters, 1_000_000)
    :fact(:freight) => exact(situation.freight_cents, 100)
    :operation(a, operator, b) => operator.apply(a.value(situation), b.value(situation))
    :percentage(a, b) => {
      Operator.over.apply(Operator.times.apply(a.value(situation), b.value(situation)), exact(100))
    }
    :lesser(a, b) | :greater(a, b) => {
      left = a.value(situation)
      right = b.value(situation)
      if (order(left, right) == "<") == (self is :lesser(_, _)) { left } else { right }
    }
    :rounded_up(a) => {
      below_zero = Operator.minus.apply(exact(0), a.value(situation))
      Exact { ..exact(1), top: below_zero.floor().neg() }
    }
    :choice(question, a, b) => if question.answer(situation) {
      a.value(situation)
    } else {
      b.value(situation)
    }
  }
}

pub fn Question.answer(self, situation: Situation) -> Bool fails NoValue {
  match self {
    :cargo(names) => names.all().has(situation.cargo) != names.is_denied
    :origin(names) => names.all().has(situation.origin) != names.is_denied
    :destination(names) => names.all().has(situation.destination) != names.is_denied
    :comparing(a, comparison, b) =>
      comparison.orders.contains(order(a.value(situation), b.value(situation)))
    :denial(inner) => not inner.answer(situation)
    :both(a, b) => a.answer(situation) and b.answer(situation)
    :either(a, b) => a.answer(situation) or b.answer(situation)
  }
}

// What becomes of a `kg`. Where a comparison or a surcharge's amount has no weight, its first `kg`
// is reported, and any others are refused with it.
pub type Kg = unjudged | allowed | reported | refused

// The amounts that a formula is made of, which leaves out the condition of an `if`.
fn Formula.parts(self) -> List<Formula> {
  match self {
    :whole(_) | :kilograms(_) | :precise(_) | :fact(_) => []
    :rounded_up(a) => [a]
    :operation(a, _, b) | :choice(_, a, b) => [a, b]
    :percentage(a, b) | :lesser(a, b) | :greater(a, b) => [a, b]
  }
}

fn Formula.has_weight(self) -> Bool {
  self is :fact(:weight) | :fact(:actual_weight) or @parts().any(part => part.has_weight())
}

// Lists each `kg` in the order written. Only those in conditions have been judged.
fn Formula.kgs(self) -> List<Kg> {
  inner = @parts().flat_map(part => part.kgs())
  match self {
    :kilograms(_) => [:unjudged]
    :choice(question, _, _) => question.judged_kgs() + inner
    else => inner
  }
}

// Judges a surcharge's amount, or the two sides of a comparison.
pub fn judged_kgs(sides: [Formula]) -> List<Kg> {
  var kgs = sides.flat_map(side => side.kgs())
  var verdict: Kg = if sides.any(side => side.has_weight()) { :allowed } else { :reported }
  for edit kg in kgs {
    if kg is not :unjudged { continue }
    kg = verdict
    if verdict is :reported { verdict = :refused }
  }

  kgs
}

pub fn Question.judged_kgs(self) -> List<Kg> {
  match self {
    :cargo(_) | :origin(_) | :destination(_) => []
    :comparing(a, _, b) => judged_kgs([a, b])
    :denial(inner) => inner.judged_kgs()
    :both(a, b) | :either(a, b) => a.judged_kgs() + b.judged_kgs()
  }
}

// A surcharge's formulas as drawn, with what becomes of each `kg` in them.
pub data Wording { text: Text, kgs: List<Kg> }

pub fn wording(amount: Formula, condition: Question?) -> Wording {
  question = condition else return Wording { text: amount.phrase().text, kgs: judged_kgs([amount]) }
  Wording {
    text: "{amount.phrase().text} when {question.phrase().text}",
    kgs: judged_kgs([amount]) + question.judged_kgs(),
  }
}

// The text with only the `kg`s that are allowed, which has the same value.
pub fn Wording.corrected(self) -> Text {
  pieces = @text.split_text(" kg").map(piece => Text(piece))
  var text = copy pieces[0]
  for at, kg in @kgs {
    text += "{if kg is :allowed { " kg" } else { "" }}{pieces[at + 1]}"
  }

  text
}
