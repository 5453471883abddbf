// Checks that a route's versions don't clash, and that each has a minimum and breaks that meet.
part of tariff

fn Checker.routes(edit self, definitions: [VersionDefinition]) -> Map<Lane, List<Version>> {
  claim (@mistakes.size == old @mistakes.size) == are_sound(definitions)
  claim (old @mistakes).is_prefix_of(@mistakes)
  claim if @mistakes.size == old @mistakes.size { are_as_written(result, definitions) }
  claim if @mistakes.size == old @mistakes.size {
    every _, route in result { have_no_clash(route) }
  }

  claim every each in definitions { @has_noted_faults(each) }

  var scopes = Map<Lane, List<Placed<Scope>>>(), routes = Map<Lane, List<Version>>()
  for index, definition in definitions {
    invariant (@mistakes.size == old @mistakes.size) == are_sound(definitions[..index])
    invariant every each in definitions[..index] {
      scopes.get(each.lane) is some(seen) and any scope in seen { scope.value == each.scope }
    }

    invariant every lane, seen in scopes {
      every scope in seen {
        any each in definitions[..index] { each.lane == lane and each.scope == scope.value }
      }
    }

    invariant if @mistakes.size == old @mistakes.size {
      are_as_written(routes, definitions[..index])
        and every _, route in routes { have_no_clash(route) }
    }

    edit earlier = scopes.get_or_insert(definition.lane, [])
    if earlier.first_where(each => each.value.clashes_with(definition.scope)) is some(first) {
      @note_repeat("route {definition.lane.text()}", definition.at, first.at)
    }

    earlier.push(Placed { at: definition.at, value: definition.scope })
    if @version(definition) is some(version) {
      routes.get_or_insert(definition.lane, []).push(version)
    }
  }

  routes
}

fn Checker.version(edit self, definition: VersionDefinition) -> Version? {
  claim (@mistakes.size == old @mistakes.size) == is_complete(definition)
  claim (old @mistakes).is_prefix_of(@mistakes)
  claim if @mistakes.size == old @mistakes.size {
    result is some(version) and is_made_from(version, definition)
  }

  claim @has_noted_faults(definition)

  name = "route {definition.lane.text()}"
  minimum = @single("the minimum", definition.minimums)
  if minimum is none {
    @note(definition.at, "{name} has no minimum: if it needs none, write 'minimum 0'")
  }

  if definition.breaks.is_empty() {
    @note(definition.at, "{name} has no breaks")
    return none
  }

  ladder = try @check_breaks_meet(definition)
  Version {
    scope: definition.scope,
    minimum: try minimum,
    ladder,
    surcharges: definition.surcharges.map(each => each.surcharge),
  }
}

// Notes each gap and overlap between a version's breaks, or else returns them as a Ladder.
fn Checker.check_breaks_meet(edit self, definition: VersionDefinition) -> Ladder? {
  require definition.breaks.size > 0
  claim (result is not none) == is_seamless(by_weight(definition).map(each => each.value))
  claim (result is not none) == (@mistakes.size == old @mistakes.size)
  claim (old @mistakes).is_prefix_of(@mistakes)
  claim if result is some(ladder) {
    is_permutation(ladder.breaks, definition.breaks.map(each => each.value))
  }

  claim @has_noted_faults(definition)

  // Breaks may be written in any order. Of two with the same start, the later one is at fault.
  sorted = definition.breaks.sorted_by(each => each.value.start)
  prove identical(sorted, by_weight(definition))
  Ladder.of(sorted.map(each => each.value)) catch faults {
    for index, fault in faults.list {
      invariant every done in faults.list[..index] { @has_noted(sorted[done.culprit()].at) }

      @note_fault(fault, sorted)
    }

    none
  }
}

fn Checker.note_fault(edit self, fault: Fault, sorted: [Placed<Break>]) {
  claim (old @mistakes).is_prefix_of(@mistakes) and @mistakes.size == old @mistakes.size + 1
  claim @has_noted(sorted[fault.culprit()].at)

  match fault {
    :gap(index, start, end) => {
      @note(sorted[index].at, "gap before this break: no rate covers {range_text(start, end)}")
    }
    :overlap(index, other, start, end) => {
      line = @lines.line_at(sorted[other].at)
      shared = range_text(start, end)
      @note(sorted[index].at, "overlap with the break on line {line}: both cover {shared}")
    }
  }
}

fn range_text(start: Weight, end: Weight?) -> Text {
  if end is some(limit) {
    "{weight_text(start)} to {weight_text(limit)}"
  } else {
    "{weight_text(start)} and over"
  }
}
