// Values that the tests of several modules use.
import ./formula { Facts }
import ./lanes { Lane }
import ./shipments { Shipment }

// The line breaks that every editor agrees on.
pub table LineBreak | text: Str {
  lf                | "\n"
  cr_lf             | "\r\n"
  cr                | "\r"
}

// All that Unicode counts as the end of a line, apart from CR and LF.
pub table RareBreak   | text: Str  | code: Str {
  vertical_tab        | "\u{b}"    | "U+000B"
  form_feed           | "\u{c}"    | "U+000C"
  next_line           | "\u{85}"   | "U+0085"
  line_separator      | "\u{2028}" | "U+2028"
  paragraph_separator | "\u{2029}" | "U+2029"
}

pub fn all_line_breaks() -> List<Text> {
  LineBreak.all.map(each => Text(each.text)) + RareBreak.all.map(each => Text(each.text))
}

const flowers = Shipment {
  id: "A",
  lane: Lane { origin: "FRA", destination: "JFK" },
  cargo: "perishable",
  weight: 30,
  volume: 0.24,
}

// What a formula is told of some flowers, whose chargeable weight is 40 kg.
pub fn flower_facts() -> Facts { Facts { shipment: flowers, weight: 40, freight: 184.50 } }
