// A tariff that has passed every check, and `read`, which is the only way to get one. The checks
// are parts of this module, so that no other module needs to be able to build a Tariff.
import scan
import ./breaks { Break, Fault, Ladder, fits, is_seamless }
import ./characters { byte_order_mark }
import ./formula { Surcharge }
import ./formula_syntax { Mention }
import ./lanes { Lane }
import ./names { name_key }
import ./periods { Day, Period, day_text, find_gaps, is_left_out }
import ./places { Mistake, Placed }
import ./syntax { Definitions, VersionDefinition, SurchargeDefinition }
import ./units { Weight, weight_text }
import ./versions { Scope, Version, clash, have_no_clash }
import ./weighing { Scale, Step }

part tariff_checks, tariff_problems, tariff_routes, tariff_surcharges, tariff_terms

pub type Tariff {
  pub readonly currency: Text,
  pub readonly scale: Scale,
  pub readonly cargo_types: Set<Text>,
  pub readonly routes: Map<Lane, List<Version>>,
  pub readonly surcharges: List<Surcharge>,  // for every route
  pub readonly has_dates: Bool,              // and so each shipment needs one
}
  claim every _, route in @routes { have_no_clash(route) }

  // No version of a route can charge under the same name twice on one day.
  claim every _, route in @routes {
    every version in route { are_each_once(@surcharges + version.surcharges) }
  }

pub spec fn are_each_once(surcharges: [Surcharge]) -> Bool {
  every j in 0..surcharges.size {
    every i in 0..j {
      surcharges[i].name != surcharges[j].name
        or not surcharges[i].period.shares_a_day_with(surcharges[j].period)
    }
  }
}

pub fn read(file: Str) -> Tariff fails Rejected {
  claim if syntax.parse(plain_text(file)) returns written { succeeds == is_sound(written) }
  claim if succeeds {
    syntax.parse(plain_text(file)) returns written and result.is_as_written(written)
  }

  // The harm: a tariff is accepted though one of its versions has a gap or an overlap.
  claim if succeeds {
    syntax.parse(plain_text(file)) returns written
      and every version in written.versions { has_no_gap_or_overlap(version) }
  }

  // The harm: a tariff is accepted though a surcharge would go unbilled between two of its periods.
  claim if succeeds {
    syntax.parse(plain_text(file)) returns written and has_no_day_left_out(written)
  }

  // Each gap and overlap, in any version, is reported at the line and column of its break.
  claim if fails rejected and syntax.parse(plain_text(file)) returns written {
    every version in written.versions {
      every at: Size {
        if is_faulty_break_at(version, at) {
          rejected.reports(scan.LineIndex.new(plain_text(file)).position(at))
        }
      }
    }
  }

  text = plain_text(file)
  var checker = Checker { lines: scan.LineIndex.new(text) }
  definitions = syntax.parse(text) catch mistake {
    checker.mistakes.push(mistake)
    fail checker.rejection()
  }

  checker.tariff(definitions) else fail checker.rejection()
}

// Drops a byte-order mark, and ends every line with LF. An editor shows a lone CR as the end of a
// line, so a comment that ran on past one would hide definitions that the clerk can see.
fn plain_text(file: Str) -> Text {
  file.trim_prefix(byte_order_mark).replace("\r\n", "\n").replace("\r", "\n")
}
