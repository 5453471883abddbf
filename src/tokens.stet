// Reads the words, numbers and symbols of a tariff file. Line breaks count as spaces, and a comment
// runs from # to the end of its line.
import scan
import unicode
import ./characters { char_text, is_rare_line_break }
import ./names { name_key }
import ./periods { Day, bad_day, read_day }
import ./places { Mistake, Placed }
import ./units

pub type Tokens { scanner: scan.Scanner }

const digits = ascii_set("0123456789")
const number_chars = ascii_set("0123456789.")
const quote_or_line_break = ascii_set("\"\n")
const word_chars = ascii_set_where(c => c is 'a'..='z' | 'A'..='Z' | '0'..='9' | '_')
const date_chars = ascii_set_where(c => word_chars.has(c) or c is '-' | '/' | '.')

pub fn Tokens.new(text: Str) -> Tokens {
  Tokens { scanner: scan.new(text, scan.Comments { line: "#" }) }
}

// There's no telling whether the clerk sees what follows a rare line break as a definition or as
// the rest of a comment.
pub fn check_tariff_line_breaks(text: Str) fails Mistake {
  for (at, char) in unicode.char_indices(text) {
    if is_rare_line_break(char) {
      fail Mistake {
        at,
        message: "only some editors end a line at {char_text(char)}: use an ordinary line break",
      }
    }
  }
}

// Returns the offset at which the next token starts.
pub fn Tokens.here(edit self) -> Size {
  _ = @scanner.skip_to_token()
  @scanner.offset()
}

pub fn Tokens.is_at_end(edit self) -> Bool { @scanner.skip_to_token() is none }

// Consumes a keyword or a symbol if it comes next, and returns whether it did.
pub fn Tokens.eat(edit self, token: Str) -> Bool {
  if word_chars.has(token[0]) {
    @scanner.eat_keyword(token, word_chars)
  } else {
    @scanner.eat_token(token)
  }
}

pub fn Tokens.is_next(edit self, token: Str) -> Bool {
  _ = @here()
  var ahead = copy self
  ahead.eat(token)
}

pub fn Tokens.is_number_next(edit self) -> Bool {
  @scanner.skip_to_token() is some(byte) and number_chars.has(byte)
}

// Consumes each token of a phrase such as "cm3 per kg".
pub fn Tokens.demand(edit self, phrase: Str) {
  for token in phrase.words() {
    if not @eat(token) { fail @expected("'{phrase}'") }
  }
}

// Describes the next token as the wrong one.
pub fn Tokens.expected(edit self, what: Str) -> Mistake {
  at = @here()
  var ahead = copy @scanner
  word = ahead.eat_while(word_chars)
  found = match ahead.peek() {
    _ if not word.is_empty() => "'{word}'"
    some(char) => char_text(char)
    none => "the end of the file"
  }

  Mistake { at, message: "expected {what}, but found {found}" }
}

// Reads a name that `is_valid` accepts.
pub fn Tokens.name(edit self, what: Str, is_valid: fn(Str) -> Bool) -> Placed<Text> {
  at = @here()
  var ahead = copy @scanner
  word = ahead.eat_while(word_chars)
  if word.is_empty() or not is_valid(word) { fail @expected(what) }

  @scanner = ahead
  Placed { at, value: word }
}

// Reads an airport's or a currency's code. Case doesn't matter, so this returns it in capitals.
pub fn Tokens.code(edit self, what: Str) -> Placed<Text> {
  code = @name(what, word => word.size == 3 and word.bytes.all(byte => byte.is_letter()))
  Placed { at: code.at, value: code.value.upper_ascii() }
}

pub fn Tokens.airport(edit self) -> Placed<Text> { @code("an airport's three-letter code") }

// Case doesn't matter, so this returns the name in lower case.
pub fn Tokens.cargo_type(edit self) -> Placed<Text> {
  name = @name("a type of cargo", word => word[0].is_letter())
  Placed { at: name.at, value: name.value.lower_ascii() }
}

// Reads text between double quotes, on one line.
pub fn Tokens.quoted(edit self, what: Str) -> Placed<Text> {
  at = @here()
  if not @eat("\"") { fail @expected(what) }
  text = @scanner.eat_until_one_of(quote_or_line_break)
  if not @scanner.eat("\"") {
    fail Mistake { at, message: "this quote isn't closed on its line" }
  }

  if name_key(text).is_empty() { fail Mistake { at, message: "a name can't be blank" } }

  Placed { at, value: text.trim() }
}

// Takes in all that looks like part of a date, so that one in another form is quoted whole.
pub fn Tokens.day(edit self) -> Day {
  at = @here()
  if not @is_number_next() { fail @expected("a date, such as 2027-03-31") }

  written = @scanner.eat_while(date_chars)
  read_day(written) else fail Mistake { at, message: "{written} {bad_day}" }
}

// Reads a number that has no sign and that D holds exactly.
pub fn Tokens.number<D: Decimal>(edit self, what: Str) -> D {
  claim if succeeds { result.units >= 0 }

  at = @here()
  written = @scanner.eat_while(number_chars)
  if written.is_empty() { fail @expected(what) }

  // Without this, max(0,85 * weight, 10) would be read as the greatest of three amounts.
  if @scanner.rest.bytes is [',', next, ..] and digits.has(next) {
    fail Mistake { at, message: "a number can't have a comma: write 1200.50, not 1,200.50" }
  }

  number = units.read<D>(written) catch flaw {
    fail Mistake { at, message: "{written} {flaw.complaint(D.places)}" }
  }

  // Zeros count too, or a divisor of 6.000 would be read as 6.
  if written.cut('.').1 is some(decimals) and decimals.size > D.places {
    fail Mistake {
      at,
      message: "{written} has too many decimal places: a point can't separate thousands",
    }
  }

  number
}
