import server/scenarios
import ./harness { fuel, header, rejected, run_check, run_price, usual_row, usual_tariff }
import ./samples { all_line_breaks }
import ./tariff_helpers { problems_in, with_route }

test "a surcharge that's pasted in again with a no-break space isn't charged twice" {
  text = with_route([
    "break 0 kg and over at 5",
    "surcharge \"War risk\": 1",
    "surcharge \"War\u{a0}risk\": 1",
  ])

  expect problems_in(text) == ["5:1: surcharge \"War\u{a0}risk\" is already defined on line 4"]
}

type Word = war | risk | warrisk

table Space | text: Str {
  plain     | " "
  double    | "  "
  tab       | "\t"
  no_break  | "\u{a0}"
  narrow    | "\u{202f}"
}

table Hidden       | text: Str {
  nothing          | ""
  soft_hyphen      | "\u{ad}"
  zero_width_space | "\u{200b}"
  direction_mark   | "\u{200e}"
  byte_order_mark  | "\u{feff}"
  null             | "\u{0}"
  unit_separator   | "\u{1f}"
  delete           | "\u{7f}"
  high_control     | "\u{9d}"
  blank_braille    | "\u{2800}"
}

// How a name was typed or pasted, which makes no difference to what a customer reads.
data Typing { space: Space, hidden: Hidden, is_padded: Bool, is_in_capitals: Bool }
type Words = List<Word> where it.size <= 3

fn Typing.surcharge(self, words: [Word]) -> Text {
  padding = if @is_padded { "{@space.text}{@hidden.text}" } else { "" }
  name = words
    .map(word => "{word.name[..2]}{@hidden.text}{word.name[2..]}")
    .join("{@space.text}{@hidden.text}")
  "surcharge \"{padding}{if @is_in_capitals { name.upper_ascii() } else { name }}{padding}\": 1"
}

test "surcharges are accepted just when their names have words, and the words differ" (
  first: Words,
  other: Words,
  typings: [Typing; 2],
) {
  second = each(first, other)
  problems = problems_in(with_route([
    "break 0 kg and over at 5",
    typings[0].surcharge(first),
    typings[1].surcharge(second),
  ]))

  if first.is_empty() or second.is_empty() {
    expect problems == ["{if first.is_empty() { 4 } else { 5 }}:11: a name can't be blank"]
  } else if first == second {
    expect problems is [problem]
      and problem.starts_with("5:1: ")
      and problem.ends_with("is already defined on line 4")
  } else {
    expect problems == []
  }
}

test "a character added to a name makes another name just when it can be seen" {
  route = with_route(["break 0 kg and over at 5"])
  for code in List.filled_by(0x100, at => at) + List.filled_by(0x100, at => 0x2800 + at) {
    char = Char.of(u32(code)) else panic("none of these is a surrogate")
    if char == '"' or all_line_breaks().has("{char}") { continue }

    is_seen = not (code is 0..=0x20 | 0x7f..=0xa0 | 0xad | 0x2800)
    is_space = code is 0x09 | 0x20 | 0xa0
    expect problems_in("{route}\nsurcharge \"{char}\": 1")
      == if is_seen { [] } else { ["5:11: a name can't be blank"] }

    for (name, is_other) in [
      ("{char}Fuel", is_seen),
      ("Fu{char}el", is_seen or is_space),
      ("Fuel {char}", is_seen),
    ] {
      problems = problems_in("{route}\nsurcharge \"Fuel\": 1\nsurcharge \"{name}\": 1")
      expect problems.map(problem => problem.ends_with("is already defined on line 5"))
        == if is_other { [] } else { [true] }
    }
  }
}

test "case doesn't tell names apart outside ASCII, and nor does the way an accent was typed" {
  (first, second) = each(
    ("Zollgebühr", "ZOLLGEBÜHR"),
    ("Sûreté", "SÛRETÉ"),
    ("Opłata", "OPŁATA"),
    ("Сбор", "СБОР"),
    ("Τέλος", "ΤΈΛΟΣ"),
    ("Zollgebühr", "ZOLLGEBU\u{308}HR"),
  )

  route = with_route(["break 0 kg and over at 5"])
  expect problems_in("{route}\nsurcharge \"{first}\": 12\nsurcharge \"{second}\": 12")
    == ["6:1: surcharge \"{second}\" is already defined on line 5"]
}

test "names that differ in an accent or in a character outside ASCII are both accepted" {
  (first, second) = each(("Zollgebühr", "Zollgebuhr"), ("Сбор", "Сыр"), ("X-ray", "X\u{2011}ray"))
  route = with_route(["break 0 kg and over at 5"])
  expect problems_in("{route}\nsurcharge \"{first}\": 12\nsurcharge \"{second}\": 12") == []
}

test "check refuses two surcharges whose names differ only in the case of an umlaut"
    with scenarios {
  surcharges = "surcharge \"Zollgebühr\": 12\nsurcharge \"ZOLLGEBÜHR\": 12\n"
  expect run_check(usual_tariff + surcharges)
    == rejected([`11:1: surcharge "ZOLLGEBÜHR" is already defined on line 10`])
}

test "fuel that's pasted in again with an unseen character isn't charged twice" with scenarios {
  unseen = each("\u{1f}", "\u{0}", "\u{1}", "\u{7f}", "\u{9d}", "\u{2800}")
  shown = if unseen == "\u{2800}" { unseen } else { "\u{fffd}" }
  expect run_price(
    usual_tariff + fuel + fuel.replace("Fuel", "Fuel{unseen}"),
    "{header}{usual_row}\n",
  ) == rejected(["11:1: surcharge \"Fuel{shown}\" is already defined on line 10"])
}

test "a blank Braille cell isn't a name" with scenarios {
  expect run_price(usual_tariff + fuel.replace("Fuel", "\u{2800}"), "{header}{usual_row}\n")
    == rejected(["10:11: a name can't be blank"])
}
