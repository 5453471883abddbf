// Periods and versions' terms that tests can draw, with their text and a slow, plain model that
// goes day by day. It follows README.md, and calls none of the program's code.
import ./formula_model { Cargo }

// So few days that periods often meet, overlap or miss by one.
pub const dates = [
  "2028-02-27", "2028-02-28", "2028-02-29", "2028-03-01", "2028-03-02", "2028-03-03",
]

pub type Day = Int where 0 <= it <= 5

pub data Span { first: Day? = none, last: Day? = none } where (first else 0) <= (last else 5)

pub fn Span.days(self) -> List<Int> {
  List.filled_by(dates.size, day => day).filter(day => (@first else 0) <= day <= (@last else 5))
}

pub fn Span.meets(self, other: Span) -> Bool { @days().any(day => other.days().has(day)) }

pub fn Span.text(self) -> Text {
  (@first.map(day => " from {dates[day]}") else "")
    + (@last.map(day => " until {dates[day]}") else "")
}

pub type Cargoes = List<Cargo> where it.size <= 2
pub data Terms { cargoes: Cargoes = [], span: Span = Span {} }

pub fn Terms.text(self) -> Text {
  names = @cargoes.map(cargo => Text(cargo.name)).join(", ")
  "{if names.is_empty() { "" } else { " for " }}{names}{@span.text()}"
}

pub fn Terms.clash(self, other: Terms) -> Bool {
  is_named_twice = Cargo.all.any(cargo => @cargoes.has(cargo) and other.cargoes.has(cargo))
  @span.meets(other.span) and (is_named_twice or @cargoes.size + other.cargoes.size == 0)
}
