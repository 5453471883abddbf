// Weight breaks, and the search for gaps and overlaps between them.
import ./units { Rate, Weight }

// A break covers the weights from `start` up to, but not including, `end`. It has no end if it
// covers every heavier weight.
pub data Break { start: Weight, end: Weight?, rate: Rate }
  where end is not some(limit) or start < limit

pub fn Break.covers(self, weight: Weight) -> Bool {
  @start <= weight and (@end is not some(limit) or weight < limit)
}

// A route's breaks, from the lightest to the heaviest. Freight can only be priced from a Ladder,
// and there's no way to make one that has a gap or an overlap.
pub type Ladder { pub readonly breaks: List<Break> }
  claim @breaks.size > 0 and is_seamless(@breaks)

// The first break starts at 0 kg, and each of the others starts just where the one before it ends.
pub spec fn is_seamless(breaks: [Break]) -> Bool {
  (breaks.size == 0 or breaks[0].start == 0)
    and every i in 1..breaks.size { breaks[i - 1].end == breaks[i].start }
}

// `at` is the position of the break at fault, and `other` is that of the break it runs into.
pub type Fault =
  | gap(at: Size, start: Weight, end: Weight)
  | overlap(at: Size, other: Size, start: Weight, end: Weight?)

pub data Faults { list: List<Fault> }

// The breaks have to be in order of their starting weights.
pub fn Ladder.of(take breaks: List<Break>) -> Ladder fails Faults {
  require breaks.size > 0
  claim succeeds == is_seamless(old breaks)
  claim if succeeds { result.breaks == old breaks }

  list = find_faults(breaks)
  if not list.is_empty() { fail Faults { list } }

  Ladder { breaks }
}

// Compares each break with the one that reaches furthest among those before it. Comparing only
// neighbors would miss overlaps under one wide break, and report gaps that it covers.
fn find_faults(breaks: [Break]) -> List<Fault> {
  claim result.is_empty() == is_seamless(breaks)

  var faults = List<Fault>(), reach: Weight? = 0, furthest: Size = 0
  for at, next in breaks {
    // Until there's a fault, the breaks so far are seamless, and the last of them reaches furthest.
    invariant faults.is_empty() == is_seamless(breaks[..at])
    invariant if faults.is_empty() {
      reach == if at == 0 { some(0) } else { breaks[at - 1].end }
    }

    if reach is some(covered) and covered <= next.start {
      if covered < next.start { faults.push(:gap(at, covered, next.start)) }
    } else {
      shared_end = if ends_before(reach, next.end) { reach } else { next.end }
      faults.push(:overlap(at, furthest, next.start, shared_end))
    }

    if ends_before(reach, next.end) {
      reach = next.end
      furthest = at
    }
  }

  faults
}

fn ends_before(end: Weight?, other: Weight?) -> Bool {
  end is some(limit) and (other is not some(other_limit) or limit < other_limit)
}

// The harm of an overlap: no weight has two rates.
pub proof fn no_weight_has_two_rates(ladder: Ladder, weight: Weight, lighter: Size, heavier: Size) {
  require lighter < heavier < ladder.breaks.size
  claim not (ladder.breaks[lighter].covers(weight) and ladder.breaks[heavier].covers(weight))
}

// Returns the position of the break that covers a weight, or none if it's over the route's limit.
pub fn Ladder.find(self, weight: Weight) -> Size? {
  claim if result is some(at) { at < @breaks.size and @breaks[at].covers(weight) }

  // The harm of a gap: no weight under the limit is left without a rate.
  claim (result is none) == (@limit() is some(limit) and weight >= limit)

  for at, each in @breaks {
    if each.covers(weight) { return at }
  }

  none
}

// Returns the weight at which the heaviest break ends, if it does.
pub fn Ladder.limit(self) -> Weight? { @breaks[@breaks.size - 1].end }
