// Writes small tariffs and lists their problems, for the tests of the checker's rules.
import ./tariff

pub const settings = "currency EUR  divisor 6000 cm3 per kg  cargo general\n"

pub fn problems_in(text: Str) -> List<Text> {
  _ = tariff.read(text) catch rejected {
    return rejected.problems.map(each => "{each.line}:{each.column}: {each.message}")
  }

  []
}

// Returns a tariff with one route, in which the first of these lines is line 3.
pub fn with_route(lines: [Str]) -> Text {
  "{settings}route FRA -> JFK \{ minimum 75\n{lines.join("\n")}\n}"
}
