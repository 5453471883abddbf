// Days, and the periods that versions of a route and surcharges hold for.
import time
import ./tokens { Placed }

pub type Day = time.DayNumber  // Consecutive days have consecutive numbers.

// Finishes a sentence that begins with what `read_day` refused.
pub const bad_day = "isn't a real day written YYYY-MM-DD"

pub fn read_day(text: Str) -> Day? { (try time.Date.parse(text)).day_number() }

pub fn day_text(day: Day) -> Text { time.Date.from_day_number(day).text() }

// A period includes both of its ends, and is open where it has none.
pub data Period { first: Day? = none, last: Day? = none }
  where first is not some(start) or last is not some(end) or start <= end

pub fn Period.has_date(self) -> Bool { @first is not none or @last is not none }

// A shipment has no date if its tariff has none, and then every period covers it.
pub fn Period.covers(self, date: Day?) -> Bool {
  day = date else return not @has_date()
  (@first is not some(start) or start <= day) and (@last is not some(end) or day <= end)
}

pub fn Period.shares_a_day_with(self, other: Period) -> Bool {
  not @is_before(other) and not other.is_before(self)
}

fn Period.is_before(self, other: Period) -> Bool {
  @last is some(end) and other.first is some(start) and end < start
}

// The days from `first` to `last` are left out before the period that's written at `at`.
pub data Gap { at: Size, first: Day, last: Day }

// Periods may be written in any order. Of two that start together, the first follows the gap.
pub fn find_gaps(periods: [Placed<Period>]) -> List<Gap> {
  sorted = periods.sorted_by(each => each.value.first else Int.min_value())
  var gaps = List<Gap>(), reach: Day? = none
  for next in sorted {
    if reach is some(covered) and next.value.first is some(start) and covered + 1 < start {
      gaps.push(Gap { at: next.at, first: covered + 1, last: start - 1 })
    }

    end = next.value.last else break
    reach = max(reach else end, end)
  }

  gaps
}
