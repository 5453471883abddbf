// Days, and the periods that versions of a route and surcharges hold for.
import time
import ./places { Placed }

pub type Day = time.DayNumber       // Consecutive days have consecutive numbers.
const earliest_day: Day = -719_528  // 0000-01-01

// Finishes a sentence that begins with what `read_day` refused.
pub const bad_day = "isn't a real day written YYYY-MM-DD"

pub fn read_day(text: Str) -> Day? { (try time.Date.parse(text)).day_number() }

pub fn day_text(day: Day) -> Text { time.Date.from_day_number(day).text() }

// A period includes both of its ends, and is open where it has none.
pub data Period { first: Day? = none, last: Day? = none }
  where first is not some(start) or last is not some(end) or start <= end

pub fn Period.has_date(self) -> Bool { @first is not none or @last is not none }

// A shipment has no date if its tariff has none, and then every period covers it.
pub fn Period.covers(self, date: Day?) -> Bool {
  day = date else return not @has_date()
  (@first is not some(start) or start <= day) and (@last is not some(end) or day <= end)
}

pub fn Period.shares_a_day_with(self, other: Period) -> Bool {
  claim result == any day: Day { @covers(day) and other.covers(day) }

  not @is_before(other) and not other.is_before(self)
}

fn Period.is_before(self, other: Period) -> Bool {
  @last is some(end) and other.first is some(start) and end < start
}

pub spec fn Period.ends_before(self, day: Day) -> Bool { @last is some(end) and end < day }

pub spec fn Period.starts_after(self, day: Day) -> Bool { @first is some(start) and day < start }

// The day is between two of the periods, and in none of them.
pub spec fn is_left_out(day: Day, periods: [Placed<Period>]) -> Bool {
  (any each in periods { each.value.ends_before(day) })
    and (any each in periods { each.value.starts_after(day) })
    and every each in periods { not each.value.covers(day) }
}

// The days from `first` to `last` are left out before the period that's written at `at`.
pub data Gap { at: Size, first: Day, last: Day }

// Periods may be written in any order. Of two that start together, the first follows the gap.
pub fn find_gaps(periods: [Placed<Period>]) -> List<Gap> {
  // The gaps have each day that's left out, and no other.
  claim every day: Day {
    is_left_out(day, periods) == any gap in result { gap.first <= day <= gap.last }
  }

  claim every gap in result { is_left_out(gap.first, periods) }

  sorted = periods.sorted_by(each => each.value.first else earliest_day)
  var gaps = List<Gap>(), reach: Day? = none
  for index, next in sorted {
    // `reach` is the latest end of the periods so far.
    invariant if reach is some(covered) {
      (any each in sorted[..index] { each.value.last == covered })
        and every each in sorted[..index] { each.value.last is some(end) and end <= covered }
    } else {
      index == 0
    }

    invariant every day: Day {
      (reach is some(covered) and day <= covered and is_left_out(day, sorted))
        == any gap in gaps { gap.first <= day <= gap.last }
    }

    if reach is some(covered) and next.value.first is some(start) and covered + 1 < start {
      gaps.push(Gap { at: next.at, first: covered + 1, last: start - 1 })
    }

    end = next.value.last else break
    reach = max(reach else end, end)
  }

  gaps
}
