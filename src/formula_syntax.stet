// Parses formulas, and checks that amounts and conditions are each used where they belong.
//
//   expression = "if" expression "then" expression "else" expression | either
//   either     = both { "or" both }
//   both       = negation { "and" negation }
//   negation   = [ "not" ] test
//   test       = subject "is" [ "not" ] name | subject [ "not" ] "in" "(" name { "," name } ")"
//              | sum [ relation sum ]
//   sum        = product { ( "+" | "-" ) product }
//   product    = factor { "*" factor | "/" operand }
//   factor     = operand [ "%" "of" operand ]
//   operand    = number [ "kg" ] | quantity | "(" expression ")" | "ceil" "(" expression ")"
//              | ( "min" | "max" ) "(" expression "," expression ")"
import ./formula { Amount, Condition, Quantity, Relation, Subject }
import ./fraction { Fraction }
import ./places { Mistake, Placed }
import ./tokens { Tokens }

// An airport or a type of cargo that a condition or a `for` names, which the tariff has to have.
pub data Mention { subject: Subject, name: Placed<Text> }

// What follows a surcharge's colon: an amount, and then perhaps `when` and a condition. Returns
// those, and all that they mention.
pub fn parse_formulas(edit input: Tokens) -> (Amount, Condition?, List<Mention>) fails Mistake {
  var parser = Parser { input }
  amount = parser.outermost().amount()
  condition = if parser.input.eat("when") { some(parser.outermost().condition()) } else { none }
  input = parser.input  // The parser read from a copy, so this moves on past the formulas.
  (amount, condition, parser.mentions)
}

// Its methods are the rules of the grammar.
type Parser { input: Tokens, mentions: List<Mention> = [] }

// A parenthesis may open either an amount or a condition, so each rule returns whichever it found.
type Term { at: Size, kind: Kind }
type Kind = amount(Amount) | condition(Condition)

fn Term.amount(take self) -> Amount {
  match take @kind {
    :amount(amount) => amount
    :condition(_) => fail Mistake { at: @at, message: "expected an amount, but found a condition" }
  }
}

fn Term.condition(take self) -> Condition {
  match take @kind {
    :condition(condition) => condition
    :amount(_) => fail Mistake { at: @at, message: "expected a condition, but found an amount" }
  }
}

fn Parser.outermost(edit self) -> Term {
  at = @input.here()
  @expression() catch TooDeep {} {
    fail Mistake { at, message: "this formula is nested too deeply" }
  }
}

fn Parser.expression(edit self) -> Term {
  max_depth 500  // Every recursion passes through here, and this keeps it within the stack.

  at = @input.here()
  if not @input.eat("if") { return @either() }

  condition = @expression().condition()
  @input.demand("then")
  if_so = @expression().amount()
  @input.demand("else")
  otherwise = @expression().amount()
  Term { at, kind: :amount(:choice(condition, if_so, otherwise)) }
}

fn Parser.either(edit self) -> Term {
  first = @both()
  if not @input.is_next("or") { return first }

  at = first.at
  var parts: List<Condition> = [first.condition()]
  while @input.eat("or") { parts.push(@both().condition()) }
  Term { at, kind: :condition(:any_of(parts)) }
}

fn Parser.both(edit self) -> Term {
  first = @negation()
  if not @input.is_next("and") { return first }

  at = first.at
  var parts: List<Condition> = [first.condition()]
  while @input.eat("and") { parts.push(@negation().condition()) }
  Term { at, kind: :condition(:all_of(parts)) }
}

fn Parser.negation(edit self) -> Term {
  at = @input.here()
  if not @input.eat("not") { return @single_test() }

  Term { at, kind: :condition(:opposite(@single_test().condition())) }
}

fn Parser.single_test(edit self) -> Term {
  at = @input.here()
  for subject in Subject.all {
    if @input.eat(subject.name) { return Term { at, kind: :condition(@membership(subject)) } }
  }

  left = @sum()
  for relation in Relation.all {
    if @input.eat(relation.symbol) {
      comparison = Condition.comparison(left.amount(), relation, @sum().amount())
      return Term { at, kind: :condition(comparison) }
    }
  }

  left
}

fn Parser.membership(edit self, subject: Subject) -> Condition {
  is_single = @input.eat("is")
  is_negated = @input.eat("not")
  if not is_single {
    if not @input.eat("in") { fail @input.expected("'is', 'is not', 'in' or 'not in'") }
    @input.demand("(")
  }

  var names = List<Text>()
  loop {
    name = if subject is :cargo { @input.cargo_type() } else { @input.airport() }
    names.push(name.value)
    @mentions.push(Mention { subject, name })
    if is_single or not @input.eat(",") { break }
  }

  if not is_single { @input.demand(")") }
  if is_negated { :opposite(:one_of(subject, names)) } else { :one_of(subject, names) }
}

fn Parser.sum(edit self) -> Term {
  first = @product()
  if not @input.is_next("+") and not @input.is_next("-") { return first }

  at = first.at
  var terms: List<Amount> = [first.amount()]
  loop {
    if @input.eat("+") {
      terms.push(@product().amount())
    } else if @input.eat("-") {
      terms.push(:negated(@product().amount()))
    } else {
      return Term { at, kind: :amount(:sum(terms)) }
    }
  }
}

fn Parser.product(edit self) -> Term {
  first = @factor()
  if not @input.is_next("*") and not @input.is_next("/") { return first }

  at = first.at
  var factors: List<Amount> = [first.amount()]
  loop {
    if @input.eat("*") {
      factors.push(@factor().amount())
    } else if @input.eat("/") {
      factors.push(:reciprocal(@divisor()))
    } else {
      return Term { at, kind: :amount(:product(factors)) }
    }
  }
}

fn Parser.factor(edit self) -> Term {
  first = @operand()
  if not @input.eat("%") { return first }

  // A bare 12% would charge 0.12, which is never what was meant.
  if not @input.eat("of") { fail @input.expected("'of', as in '12% of freight'") }
  at = first.at
  percent = first.amount()
  whole = @operand().amount()
  Term { at, kind: :amount(:product([percent, :constant(Fraction.ratio(1, 100)), whole])) }
}

// A clerk means 3/4% as three quarters of a percent, which isn't 3 divided by a percentage.
fn Parser.divisor(edit self) -> Amount {
  term = @operand()
  if @input.is_next("%") {
    fail Mistake {
      at: term.at,
      message: "dividing by a percentage needs parentheses: "
        + "write (3/4)% of freight or 3 / (4% of freight)",
    }
  }

  term.amount()
}

type Literal = Decimal(6)

fn Parser.operand(edit self) -> Term {
  at = @input.here()
  for quantity in Quantity.all {
    if @input.eat(quantity.name) { return Term { at, kind: :amount(:quantity(quantity)) } }
  }

  kind: Kind = if @input.is_number_next() {
    number = Fraction.of(@input.number<Literal>("a number"))
    kg_at = @input.here()
    :amount(if @input.eat("kg") { :kilograms(Frozen.of(number), kg_at) } else { :constant(number) })
  } else if @input.is_next("(") {
    @parenthesized().kind
  } else if @input.eat("ceil") {
    :amount(:ceiling(@parenthesized().amount()))
  } else if @input.eat("min") {
    (left, right) = @pair()
    :amount(:least(left, right))
  } else if @input.eat("max") {
    (left, right) = @pair()
    :amount(:greatest(left, right))
  } else {
    fail @input.expected("a number, weight, actual_weight, volume, freight, min, max, ceil or '('")
  }

  Term { at, kind }
}

fn Parser.parenthesized(edit self) -> Term {
  @input.demand("(")
  inner = @expression()
  @input.demand(")")
  inner
}

fn Parser.pair(edit self) -> (Amount, Amount) {
  @input.demand("(")
  left = @expression().amount()
  @input.demand(",")
  right = @expression().amount()
  @input.demand(")")
  (left, right)
}
