// Days and ranges of days. The rules work on day numbers, and only input and output see dates.
import time

pub type Day = time.DayNumber

// The ends of the calendar, which stand for a range that's open at one end.
pub const first_day: Day = time.Date { year: 0, month: 1, day: 1 }.day_number()
pub const last_day: Day = time.Date { year: 9999, month: 12, day: 31 }.day_number()

// A range of days that includes both of its ends.
pub data Span { first: Day, last: Day } where first <= last

pub fn only(day: Day) -> Span { Span { first: day, last: day } }

pub fn Span.has(self, day: Day) -> Bool { @first <= day <= @last }
pub fn Span.covers(self, other: Span) -> Bool { @first <= other.first and other.last <= @last }
pub fn Span.overlaps(self, other: Span) -> Bool { @first <= other.last and other.first <= @last }

pub fn date_of(day: Day) -> Text { time.Date.from_day_number(day).text() }
pub fn Span.dates(self) -> Text { "{date_of(@first)} to {date_of(@last)}" }
