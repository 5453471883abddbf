test "a day is read just when it's in the calendar, and prints as it was written" {
  year = each(0, 1900, 2000, 2027, 2028, 9999)
  is_leap = year % 4 == 0 and (year % 100 != 0 or year % 400 == 0)
  february = if is_leap { 29 } else { 28 }
  for month, length in [0, 31, february, 31, 30, 31, 30, 31, 31, 30, 31, 30, 31, 0] {
    for day in 0..=32 {
      text = "{year.zero_pad(4)}-{month.zero_pad(2)}-{day.zero_pad(2)}"
      expect read_day(text).map(read => day_text(read))
        == if 1 <= day <= length { some(text) } else { none }
    }
  }
}

test "a day in any other form is refused" {
  text = each("", "2027-4-1", "27-04-01", "20270401", "2027/04/01", "01-04-2027", "2027-04-011")
  expect read_day(text) is none
  expect read_day(each("+027-04-01", "2027-+4-01", "2027-04- 1", "2027-04-01T00:00")) is none
}

test "two periods share a day just when one of a few days is in both" {
  ends: List<Day?> = [none, 1, 2, 3]
  var periods = List<Period>()
  for first in ends {
    for last in ends {
      if (first else 0) <= (last else 4) { periods.push(Period { first, last }) }
    }
  }

  days: List<Day> = [0, 1, 2, 3, 4]
  for one in periods {
    expect days.all(day => one.covers(day) == ((one.first else 0) <= day <= (one.last else 4)))
    for other in periods {
      expect one.shares_a_day_with(other) == days.any(day => one.covers(day) and other.covers(day))
    }
  }
}
