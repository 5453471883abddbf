import server/scenarios
import ./formula_model { Formula, Question, wording }
import ./harness { header, rejected, run_check, run_price, usual_row, usual_tariff }
import ./tariff_helpers { problems_in, settings, with_route }

const stray_kg = "this 'kg' has no weight or actual_weight with it: "
  + "to charge by the kilogram, multiply by the weight, as in 0.85 * weight"

// Every airport starts a route and ends one, so any drawn condition is valid. The surcharge's
// formulas are line 3.
fn with_formulas(formulas: Str, is_tariff_wide: Bool = true) -> Text {
  route = "\{ minimum 0 break 0 kg and over at 1"
  (before, after) = if is_tariff_wide { ("}", "") } else { ("", "}") }
  "{settings.trim()}, perishable, dangerous route FRA -> JFK {route} } route JFK -> NBO {route} }\n"
    + "route NBO -> FRA {route} {before} surcharge \"Fee\":\n{formulas}\n{after}"
}

test "drawn formulas are refused at just the model's kg, and accepted once that's corrected" (
  amount: Formula,
  condition: Question?,
  is_tariff_wide: Bool,
) {
  written = wording(amount, condition)
  offsets =
    List.filled_by(written.text.size, at => at).filter(at => written.text[at..].starts_with("kg"))
  expect offsets.size == written.kgs.size

  var expected = List<Text>()
  for at, kg in written.kgs {
    if kg is :reported { expected.push("3:{offsets[at] + 1}: {stray_kg}") }
  }

  expect problems_in(with_formulas(written.text, is_tariff_wide)) == expected
  expect problems_in(with_formulas(written.corrected(), is_tariff_wide)) == []
}

test "each comparison and each amount needs a weight of its own for its kg" {
  // A ^ marks each kg that's reported.
  marked = each(
    "0.1 * max(weight, 45 kg)",
    "if weight < 100 kg then 20 else 35 when 10 kg < actual_weight",
    "0.1 * weight + 0.85 kg",
    "if volume > 1 then weight else 45 kg",
    "1 when (if volume > 1 then weight else 0) > 45 kg",
    "max(25, 0.85 ^kg)",
    "0.85^kg + 1 kg",
    "if weight < 100 kg then 0.85 ^kg else 35",
    "0.85 ^kg when weight > 100 kg",
    "weight when volume > 100 ^kg",
    "if freight > 100 ^kg then weight else 0",
    "1 when (if weight > 1 then 2 else 3) > 2 ^kg",
    "max(1 ^kg, if volume > 2 ^kg then 3 kg else 4) when 5 ^kg < 6 kg",
  )

  marks = List.filled_by(marked.size, at => at).filter(at => marked[at] == '^')
  expect problems_in(with_formulas(marked.replace("^", "")))
    == marks.map(at => "3:{at + 1 - marked[..at].count("^")}: {stray_kg}")
}

test "a kg that has no weight doesn't keep a gap from being reported" {
  text = with_route([`surcharge "Fuel": 0.85 kg`, "break 5 kg and over at 5"])
  expect problems_in(text)
    == ["3:24: {stray_kg}", "4:1: gap before this break: no rate covers 0 kg to 5 kg"]
}

test "fuel of 0.85 kg isn't charged as a flat 0.85" with scenarios {
  expect run_price(usual_tariff + "surcharge \"Fuel\": 0.85 kg\n", "{header}{usual_row}\n")
    == rejected(["10:24: {stray_kg}"])
}

test "a volume isn't compared with kilograms, even beside a weight that is" with scenarios {
  bulky = "surcharge \"Bulky\": if weight < 100 kg then 20 else 35 "
    + "when actual_weight > 5 kg and volume > 100 kg\n"
  expect run_check(usual_tariff + bulky) == rejected(["10:98: {stray_kg}"])
}
