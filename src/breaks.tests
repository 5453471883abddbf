fn span(start: Weight, end: Weight?) -> Break { Break { start, end, rate: 1 } }

test "a break includes its start and not its end" {
  ladder = Ladder.of([span(0, 45), span(45, 100), span(100, none)])
  expect ladder.find(44.999) == 0
  expect ladder.find(45) == 1
  expect ladder.find(1_000_000) == 2
}

test "the end of the heaviest break is the version's limit" {
  ladder = Ladder.of([span(0, 45), span(45, 100)])
  expect ladder.find(99.999) == 1
  expect ladder.find(100) is none
}

test "a gap of one gram is found, and so is one below the first break" {
  expect find_faults([span(0, 45), span(45.001, none)]) == [:gap(1, 45, 45.001)]
  expect find_faults([span(10, none)]) == [:gap(0, 0, 10)]
}

test "an overlap names the weights that two breaks share" {
  expect find_faults([span(0, 50), span(45, none)]) == [:overlap(1, 0, 45, 50)]
  expect find_faults([span(0, none), span(45, none)]) == [:overlap(1, 0, 45, none)]
  expect find_faults([span(0, 45), span(0, 45)]) == [:overlap(1, 0, 0, 45)]
}

test "a wide break overlaps all those inside it, and leaves no gap between them" {
  expect find_faults([span(0, 500), span(45, 100), span(200, 300), span(500, none)])
    == [:overlap(1, 0, 45, 100), :overlap(2, 0, 200, 300)]
}

type Small = Int where 0 <= it <= 6

test "the faults hold just the weights with no rate or several" (spans: List<(Small, Small)>) {
  breaks = spans.sorted().map(((start, width)) => {
    span(Weight(start), if width == 0 { none } else { Weight(start + width) })
  })

  faults = find_faults(breaks)
  for kilograms in 0..14 {
    weight = Weight(kilograms)
    rates = breaks.count(each => each.covers(weight))
    is_in_gap = faults.any(fault => fault is :gap(_, start, end) and start <= weight < end)
    is_in_overlap = faults.any(fault => {
      fault is :overlap(_, _, start, end) and span(start, end).covers(weight)
    })

    expect is_in_gap == (rates == 0 and breaks.any(each => each.start > weight))
    expect is_in_overlap == (rates > 1)
  }
}
