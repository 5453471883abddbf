// Days, and the periods that versions of a route and surcharges hold for.
import time

pub type Day = time.DayNumber  // Consecutive days have consecutive numbers.

// Finishes a sentence that begins with what `read_day` refused.
pub const bad_day = "isn't a real day written YYYY-MM-DD"

pub fn read_day(text: Str) -> Day? { (try time.Date.parse(text)).day_number() }

pub fn day_text(day: Day) -> Text { time.Date.from_day_number(day).text() }

// A period includes both of its ends, and is open where it has none.
pub data Period { first: Day? = none, last: Day? = none }
  where first is not some(start) or last is not some(end) or start <= end

pub fn Period.has_date(self) -> Bool { @first is not none or @last is not none }

// A shipment has no date if its tariff has none, and then every period covers it.
pub fn Period.covers(self, date: Day?) -> Bool {
  day = date else return not @has_date()
  (@first is not some(start) or start <= day) and (@last is not some(end) or day <= end)
}

pub fn Period.shares_a_day_with(self, other: Period) -> Bool {
  not @is_before(other) and not other.is_before(self)
}

fn Period.is_before(self, other: Period) -> Bool {
  @last is some(end) and other.first is some(start) and end < start
}
