// Checks that surcharges of one name have periods that meet, and that no `kg` lacks a weight.
part of tariff

// The periods of each surcharge's name, in the order of the file.
type Namesakes = Map<Text, List<Placed<Period>>>

// A name that's there twice on one day would be charged twice, and on a day that's missed between
// its periods it would go unbilled.
fn Checker.check_surcharge_periods_meet(edit self, definitions: Definitions) {
  claim (@mistakes.size == old @mistakes.size)
    == (has_no_surcharge_twice(definitions) and has_no_day_left_out(definitions))
  claim (old @mistakes).is_prefix_of(@mistakes)

  tariff_wide = @check_periods_meet_in_group(definitions.surcharges, taken: Map())
  for version in definitions.versions {
    _ = @check_periods_meet_in_group(version.surcharges, taken: tariff_wide)
  }
}

// A group is the tariff-wide surcharges, or those of one version. Returns each name's periods.
fn Checker.check_periods_meet_in_group(
  edit self,
  surcharges: [SurchargeDefinition],
  taken: Namesakes,
) -> Namesakes {
  claim (@mistakes.size == old @mistakes.size)
    == (are_named_apart(surcharges)
      and leave_no_day_out(surcharges)
      and every each in surcharges { not is_named_in(each, taken) })
  claim every each in surcharges { is_named_in(each, result) }
  claim every key, _ in result {
    any each in surcharges { key_of(each) == key }
  }

  claim (old @mistakes).is_prefix_of(@mistakes)

  namesakes = @check_no_name_twice(surcharges, taken)
  @check_no_day_left_out(namesakes)
  proof days_left_out_are_in_namesakes(namesakes, surcharges)
  namesakes
}

// Notes each surcharge that shares a day with an earlier one of its name, and returns each name's
// periods. A name in `taken` can't be used at all, whatever the periods.
fn Checker.check_no_name_twice(
  edit self,
  surcharges: [SurchargeDefinition],
  taken: Namesakes,
) -> Namesakes {
  claim (@mistakes.size == old @mistakes.size)
    == (are_named_apart(surcharges) and every each in surcharges { not is_named_in(each, taken) })
  claim are_periods_of(result, surcharges)
  claim (old @mistakes).is_prefix_of(@mistakes)

  var namesakes: Namesakes = Map()
  for index, next in surcharges {
    invariant (@mistakes.size == old @mistakes.size)
      == (are_named_apart(surcharges[..index])
        and every each in surcharges[..index] { not is_named_in(each, taken) })
    invariant are_periods_of(namesakes, surcharges[..index])

    key = name_key(next.surcharge.name)
    prove key_of(next) == key
    period = next.surcharge.period
    edit earlier = namesakes.get_or_insert(key, [])
    repeated = if taken.get(key) is some(tariff_wide) {
      some(tariff_wide[0])
    } else {
      earlier.first_where(each => each.value.shares_a_day_with(period))
    }

    if repeated is some(first) {
      @note_repeat("surcharge \"{next.surcharge.name}\"", next.at, first.at)
    }

    earlier.push(Placed { at: next.at, value: period })
  }

  namesakes
}

fn Checker.check_no_day_left_out(edit self, namesakes: Namesakes) {
  claim (@mistakes.size == old @mistakes.size) == have_no_day_left_out(namesakes)
  claim (old @mistakes).is_prefix_of(@mistakes)

  for _, periods in namesakes {
    for gap in find_gaps(periods) {
      days = "{day_text(gap.first)} to {day_text(gap.last)}"
      @note(gap.at, "gap before this surcharge: nothing covers {days}")
    }
  }
}

// These aren't mistakes of syntax, so that they don't hide a tariff's other problems.
fn Checker.check_no_stray_kg(edit self, definitions: Definitions) {
  claim (@mistakes.size == old @mistakes.size) == has_no_stray_kg(definitions)
  claim (old @mistakes).is_prefix_of(@mistakes)

  strays = definitions.surcharges.flat_map(each => each.stray_kgs)
    + definitions.versions.flat_map(version => version.surcharges.flat_map(each => each.stray_kgs))
  for at in strays {
    @note(
      at,
      "this 'kg' has no weight or actual_weight with it: "
        + "to charge by the kilogram, multiply by the weight, as in 0.85 * weight",
    )
  }
}
