// Parses formulas, and checks that amounts and conditions are each used where they belong.
//
//   expression = "if" expression "then" expression "else" expression | either
//   either     = both { "or" both }
//   both       = [ "not" ] test { "and" [ "not" ] test }
//   test       = subject "is" [ "not" ] name | subject [ "not" ] "in" "(" name { "," name } ")"
//              | sum [ relation sum ]
//   sum        = product { ( "+" | "-" ) product }
//   product    = factor { "*" factor | "/" operand }
//   factor     = operand [ "%" "of" operand ]
//   operand    = number [ "kg" ] | quantity | "(" expression ")" | "ceil" "(" expression ")"
//              | ( "min" | "max" ) "(" expression "," expression ")"
import ./formula { Amount, Condition, Quantity, Relation, Subject }
import ./fraction { Fraction }
import ./places { Mistake, Placed }
import ./tokens { Tokens }

// An airport or a type of cargo that a condition or a `for` names, which the tariff has to have.
pub data Mention { subject: Subject, name: Placed<Text> }

pub fn parse_amount(edit input: Tokens, edit found: List<Mention>) -> Amount fails Mistake {
  outermost(edit input, edit found).amount()
}

pub fn parse_condition(edit input: Tokens, edit found: List<Mention>) -> Condition fails Mistake {
  outermost(edit input, edit found).condition()
}

// A parenthesis may open either an amount or a condition, so each rule returns whichever it found.
type Term { at: Size, kind: Kind }
type Kind = amount(Amount) | condition(Condition)

fn Term.amount(take self) -> Amount {
  match take @kind {
    :amount(amount) => amount
    :condition(_) => fail Mistake { at: @at, message: "expected an amount, but found a condition" }
  }
}

fn Term.condition(take self) -> Condition {
  match take @kind {
    :condition(condition) => condition
    :amount(_) => fail Mistake { at: @at, message: "expected a condition, but found an amount" }
  }
}

fn outermost(edit input: Tokens, edit found: List<Mention>) -> Term {
  at = input.here()
  expression(edit input, edit found) catch TooDeep {} {
    fail Mistake { at, message: "this formula is nested too deeply" }
  }
}

fn expression(edit input: Tokens, edit found: List<Mention>) -> Term {
  max_depth 500  // Every recursion passes through here, and this keeps it within the stack.

  at = input.here()
  if not input.eat("if") { return either(edit input, edit found) }

  condition = expression(edit input, edit found).condition()
  input.demand("then")
  if_so = expression(edit input, edit found).amount()
  input.demand("else")
  otherwise = expression(edit input, edit found).amount()
  Term { at, kind: :amount(:choice(condition, if_so, otherwise)) }
}

fn either(edit input: Tokens, edit found: List<Mention>) -> Term {
  first = both(edit input, edit found)
  if not input.is_next("or") { return first }

  at = first.at
  var parts: List<Condition> = [first.condition()]
  while input.eat("or") { parts.push(both(edit input, edit found).condition()) }
  Term { at, kind: :condition(:any_of(parts)) }
}

fn both(edit input: Tokens, edit found: List<Mention>) -> Term {
  first = negation(edit input, edit found)
  if not input.is_next("and") { return first }

  at = first.at
  var parts: List<Condition> = [first.condition()]
  while input.eat("and") { parts.push(negation(edit input, edit found).condition()) }
  Term { at, kind: :condition(:all_of(parts)) }
}

fn negation(edit input: Tokens, edit found: List<Mention>) -> Term {
  at = input.here()
  if not input.eat("not") { return single_test(edit input, edit found) }

  Term { at, kind: :condition(:opposite(single_test(edit input, edit found).condition())) }
}

fn single_test(edit input: Tokens, edit found: List<Mention>) -> Term {
  at = input.here()
  for subject in Subject.all {
    if input.eat(subject.name) {
      return Term { at, kind: :condition(membership(edit input, edit found, subject)) }
    }
  }

  left = sum(edit input, edit found)
  for relation in Relation.all {
    if input.eat(relation.symbol) {
      comparison =
        Condition.comparison(left.amount(), relation, sum(edit input, edit found).amount())
      return Term { at, kind: :condition(comparison) }
    }
  }

  left
}

fn membership(edit input: Tokens, edit found: List<Mention>, subject: Subject) -> Condition {
  is_single = input.eat("is")
  is_negated = input.eat("not")
  if not is_single {
    if not input.eat("in") { fail input.expected("'is', 'is not', 'in' or 'not in'") }
    input.demand("(")
  }

  var names = List<Text>()
  loop {
    name = if subject is :cargo { input.cargo_type() } else { input.airport() }
    names.push(name.value)
    found.push(Mention { subject, name })
    if is_single or not input.eat(",") { break }
  }

  if not is_single { input.demand(")") }
  if is_negated { :opposite(:one_of(subject, names)) } else { :one_of(subject, names) }
}

fn sum(edit input: Tokens, edit found: List<Mention>) -> Term {
  first = product(edit input, edit found)
  if not input.is_next("+") and not input.is_next("-") { return first }

  at = first.at
  var terms: List<Amount> = [first.amount()]
  loop {
    if input.eat("+") {
      terms.push(product(edit input, edit found).amount())
    } else if input.eat("-") {
      terms.push(:negated(product(edit input, edit found).amount()))
    } else {
      return Term { at, kind: :amount(:sum(terms)) }
    }
  }
}

fn product(edit input: Tokens, edit found: List<Mention>) -> Term {
  first = factor(edit input, edit found)
  if not input.is_next("*") and not input.is_next("/") { return first }

  at = first.at
  var factors: List<Amount> = [first.amount()]
  loop {
    if input.eat("*") {
      factors.push(factor(edit input, edit found).amount())
    } else if input.eat("/") {
      factors.push(:reciprocal(divisor(edit input, edit found)))
    } else {
      return Term { at, kind: :amount(:product(factors)) }
    }
  }
}

fn factor(edit input: Tokens, edit found: List<Mention>) -> Term {
  first = operand(edit input, edit found)
  if not input.eat("%") { return first }

  // A bare 12% would charge 0.12, which is never what was meant.
  if not input.eat("of") { fail input.expected("'of', as in '12% of freight'") }
  at = first.at
  percent = first.amount()
  whole = operand(edit input, edit found).amount()
  Term { at, kind: :amount(:product([percent, :constant(Fraction.ratio(1, 100)), whole])) }
}

// A clerk means 3/4% as three quarters of a percent, which isn't 3 divided by a percentage.
fn divisor(edit input: Tokens, edit found: List<Mention>) -> Amount {
  term = operand(edit input, edit found)
  if input.is_next("%") {
    fail Mistake {
      at: term.at,
      message: "dividing by a percentage needs parentheses: "
        + "write (3/4)% of freight or 3 / (4% of freight)",
    }
  }

  term.amount()
}

type Literal = Decimal(6)

fn operand(edit input: Tokens, edit found: List<Mention>) -> Term {
  at = input.here()
  for quantity in Quantity.all {
    if input.eat(quantity.name) { return Term { at, kind: :amount(:quantity(quantity)) } }
  }

  kind: Kind = if input.is_number_next() {
    number = Fraction.of(input.number<Literal>("a number"))
    kg_at = input.here()
    :amount(if input.eat("kg") { :kilograms(number, kg_at) } else { :constant(number) })
  } else if input.is_next("(") {
    parenthesized(edit input, edit found).kind
  } else if input.eat("ceil") {
    :amount(:ceiling(parenthesized(edit input, edit found).amount()))
  } else if input.eat("min") {
    (left, right) = pair(edit input, edit found)
    :amount(:least(left, right))
  } else if input.eat("max") {
    (left, right) = pair(edit input, edit found)
    :amount(:greatest(left, right))
  } else {
    fail input.expected("a number, weight, actual_weight, volume, freight, min, max, ceil or '('")
  }

  Term { at, kind }
}

fn parenthesized(edit input: Tokens, edit found: List<Mention>) -> Term {
  input.demand("(")
  inner = expression(edit input, edit found)
  input.demand(")")
  inner
}

fn pair(edit input: Tokens, edit found: List<Mention>) -> (Amount, Amount) {
  input.demand("(")
  left = expression(edit input, edit found).amount()
  input.demand(",")
  right = expression(edit input, edit found).amount()
  input.demand(")")
  (left, right)
}
