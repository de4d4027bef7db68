// Days and ranges of days. The rules work on day numbers, and only input and output see dates.
import time

pub type Day = time.DayNumber

// A range of days that includes both of its ends.
pub data Span { first: Day, last: Day } where first <= last

pub fn Span.has(self, day: Day) -> Bool { @first <= day <= @last }

pub fn date_of(day: Day) -> Text { time.Date.from_day_number(day).text() }
