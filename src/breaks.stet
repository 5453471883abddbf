// Weight breaks, and the search for gaps and overlaps between them.
import ./units { Rate, Weight }

// A break covers the weights from `start` up to, but not including, `end`. It has no end if it
// covers every heavier weight.
pub data Break { start: Weight, end: Weight?, rate: Rate }
  where end is not some(limit) or start < limit

pub fn Break.covers(self, weight: Weight) -> Bool {
  @start <= weight and (@end is not some(limit) or weight < limit)
}

// A version's breaks, from the lightest to the heaviest. Freight can only be priced from a Ladder,
// and there's no way to make one that has a gap or an overlap.
pub type Ladder { pub readonly breaks: List<Break> }
  claim @breaks.size > 0 and is_seamless(@breaks)

// The first break starts at 0 kg, and each of the others starts just where the one before it ends.
pub spec fn is_seamless(breaks: [Break]) -> Bool {
  (breaks.size == 0 or breaks[0].start == 0)
    and every i in 1..breaks.size { breaks[i - 1].end == breaks[i].start }
}

// `index` is the position of the break at fault, and `other` is that of the break it runs into.
pub type Fault =
  | gap(index: Size, start: Weight, end: Weight)
  | overlap(index: Size, other: Size, start: Weight, end: Weight?)

pub data Faults { list: List<Fault> }

pub spec fn Fault.culprit(self) -> Size {
  match self {
    :gap(index, _, _) | :overlap(index, _, _, _) => index
  }
}

pub spec fn is_in_order(breaks: [Break]) -> Bool {
  every j in 0..breaks.size {
    every i in 0..j { breaks[i].start <= breaks[j].start }
  }
}

spec fn Break.ends_by(self, weight: Weight) -> Bool { @end is some(limit) and limit <= weight }

spec fn Break.reaches(self, end: Weight?) -> Bool {
  @end is not some(limit) or (end is some(other) and other <= limit)
}

// The break at this position starts at 0 kg and is the first, or starts just where those before it
// leave off. Every other break is at fault.
pub spec fn fits(breaks: [Break], index: Int) -> Bool {
  0 <= index < breaks.size
    and (every i in 0..index { breaks[i].ends_by(breaks[index].start) })
    and (breaks[index].start == 0 or any i in 0..index { breaks[i].end == breaks[index].start })
}

// Whether a fault is really there, with just these weights and these breaks.
pub spec fn Fault.is_true_of(self, breaks: [Break]) -> Bool {
  match self {
    :gap(index, start, end) => {
      index < breaks.size
        and start < end
        and end == breaks[index].start
        and (every i in 0..index { breaks[i].ends_by(start) })
        and (start == 0 or any i in 0..index { breaks[i].end == start })
    }
    :overlap(index, other, start, end) => {
      other < index < breaks.size
        and start == breaks[index].start
        and breaks[other].covers(start)
        and breaks[index].reaches(end)
        and breaks[other].reaches(end)
        and (end == breaks[index].end or end == breaks[other].end)
        and every i in 0..index { breaks[other].reaches(breaks[i].end) }
    }
  }
}

// Each break at fault is listed once, with what's wrong with it, and no other is.
pub spec fn are_faults_of(faults: [Fault], breaks: [Break]) -> Bool {
  (every fault in faults { fault.is_true_of(breaks) })
    and (every index in 0..breaks.size {
      fits(breaks, index) or any fault in faults { fault.culprit() == index }
    })
    and every j in 0..faults.size {
      every i in 0..j { faults[i].culprit() < faults[j].culprit() }
    }
}

pub fn Ladder.of(take breaks: List<Break>) -> Ladder fails Faults {
  require breaks.size > 0
  proved require is_in_order(breaks)
  claim succeeds == is_seamless(old breaks)
  claim if succeeds { result.breaks == old breaks }
  claim if succeeds {
    every index in 0..result.breaks.size { fits(old breaks, index) }
  }

  claim if fails Faults { list } { list.size > 0 and are_faults_of(list, old breaks) }

  list = find_faults(breaks)
  if not list.is_empty() { fail Faults { list } }

  Ladder { breaks }
}

// Compares each break with the one that reaches furthest among those before it. Comparing only
// neighbors would miss overlaps under one wide break, and report gaps that it covers.
fn find_faults(breaks: [Break]) -> List<Fault> {
  proved require is_in_order(breaks)
  claim result.is_empty() == is_seamless(breaks)
  claim are_faults_of(result, breaks)

  var faults = List<Fault>(), reach: Weight? = 0, furthest: Size = 0
  for index, next in breaks {
    // Until there's a fault, the breaks so far are seamless.
    invariant faults.is_empty() == is_seamless(breaks[..index])

    // `reach` is the end of the break at `furthest`, and none of the breaks so far goes past it.
    invariant if index == 0 {
      reach == 0
    } else {
      furthest < index and reach == breaks[furthest].end
    }

    invariant every i in 0..index { breaks[furthest].reaches(breaks[i].end) }
    invariant every fault in faults { fault.culprit() < index and fault.is_true_of(breaks) }
    invariant every i in 0..index {
      fits(breaks, i) or any fault in faults { fault.culprit() == i }
    }

    invariant every j in 0..faults.size {
      every i in 0..j { faults[i].culprit() < faults[j].culprit() }
    }

    if reach is some(covered) and covered <= next.start {
      if covered < next.start { faults.push(:gap(index, covered, next.start)) }
    } else {
      shared_end = if ends_before(reach, next.end) { reach } else { next.end }
      faults.push(:overlap(index, furthest, next.start, shared_end))
    }

    if ends_before(reach, next.end) {
      reach = next.end
      furthest = index
    }
  }

  faults
}

fn ends_before(end: Weight?, other: Weight?) -> Bool {
  end is some(limit) and (other is not some(other_limit) or limit < other_limit)
}

// The harm of a missed overlap: a weight has two rates, and the clerk isn't told. It's reported at
// the later of the two breaks.
pub proof fn every_overlap_is_listed(
  faults: [Fault],
  breaks: [Break],
  weight: Weight,
  earlier: Size,
  later: Size,
) {
  require is_in_order(breaks), are_faults_of(faults, breaks), earlier < later < breaks.size
  require breaks[earlier].covers(weight), breaks[later].covers(weight)
  claim any fault in faults {
    fault is :overlap(index, _, start, end)
      and index == later
      and start <= weight
      and (end is not some(limit) or weight < limit)
  }
}

// The harm of a missed gap: a weight below some break has no rate, and the clerk isn't told. It's
// reported at the first break above that weight.
pub proof fn every_gap_is_listed(faults: [Fault], breaks: [Break], weight: Weight, above: Size) {
  require is_in_order(breaks), are_faults_of(faults, breaks), above < breaks.size
  require every each in breaks { not each.covers(weight) }
  require weight < breaks[above].start, every i in 0..above { breaks[i].start <= weight }
  claim any fault in faults {
    fault is :gap(index, start, end) and index == above and start <= weight < end
  }
}

// The harm of a false report: the clerk is sent to mend weights that have just one rate.
pub proof fn no_fault_is_made_up(fault: Fault, breaks: [Break], weight: Weight) {
  require is_in_order(breaks), fault.is_true_of(breaks)
  claim if fault is :gap(_, start, end) and start <= weight < end {
    every each in breaks { not each.covers(weight) }
  }

  claim if fault is :overlap(index, other, start, end)
      and start <= weight
      and (end is not some(limit) or weight < limit) {
    index != other and breaks[index].covers(weight) and breaks[other].covers(weight)
  }
}

// The harm of an overlap: no weight has two rates. Seamless breaks give a weight just one, unless
// it's past the end of them all.
pub proof fn count_rates(breaks: [Break], weight: Weight) {
  require is_seamless(breaks)
  claim breaks.count(each => each.covers(weight))
    == if breaks.size == 0 or breaks[breaks.size - 1].ends_by(weight) { 0 } else { 1 }
  claim if breaks.size > 0 and breaks[breaks.size - 1].ends_by(weight) {
    every each in breaks { each.start <= weight }
  }

  if breaks.size > 0 { count_rates(breaks[..breaks.size - 1], weight) }
}

// Returns the position of the break that covers a weight, or none if it's over the version's limit.
pub fn Ladder.find(self, weight: Weight) -> Size? {
  claim if result is some(index) { index < @breaks.size and @breaks[index].covers(weight) }

  // The harm of a gap: no weight under the limit is left without a rate.
  claim (result is none) == (@limit() is some(limit) and weight >= limit)

  for index, each in @breaks {
    if each.covers(weight) { return index }
  }

  none
}

// Returns the weight at which the heaviest break ends, if it does.
pub fn Ladder.limit(self) -> Weight? { @breaks[@breaks.size - 1].end }
