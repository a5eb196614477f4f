// Days in Iceland, which keeps UTC all year.
import time

// A day is its number, which is easier to count with than a date.
pub type Day = time.DayNumber

// A run of days, including both ends.
pub data Span { first: Day, last: Day } where first <= last

pub fn Span.length(self) -> Int { @last - @first + 1 }

pub fn day_at(moment: Moment) -> Day {
  // The rules and the mutations both get today from this, so they'd agree on a wrong day.
  claim if 0 <= moment.ms() < 253_402_300_800_000 { result == moment.ms() / 86_400_000 }

  time.date(moment).day_number()
}

pub fn date_of(day: Day) -> time.Date { time.Date.from_day_number(day) }

// Returns `count` days in a row, less any that are outside the calendar.
pub fn run_from(first: Int, count: Int) -> List<Day> {
  List.filled_by(count, i => first + i).filter_map(day => Day.of(day))
}

const weekdays: [Str] = [
  "Monday", "Tuesday", "Wednesday", "Thursday", "Friday", "Saturday", "Sunday",
]

pub fn weekday_text(day: Day) -> Str { weekdays[date_of(day).weekday() - 1] }

pub fn long_text(day: Day) -> Text {
  date = date_of(day)
  "{weekday_text(day)} {date.day} {time.month_names[date.month - 1]} {date.year}"
}

pub fn day_text(day: Day) -> Text {
  date = date_of(day)
  "{date.day} {time.month_names[date.month - 1].first_bytes(3)}"
}

pub fn day_text_with_year(day: Day) -> Text { "{day_text(day)} {date_of(day).year}" }

// Says no more than it has to, as in "3–5 Mar". It has the year unless it ends in today's.
pub fn Span.text(self, today: Day) -> Text {
  if date_of(@last).year == date_of(today).year { @text_without_year() } else { @text_with_year() }
}

// The same, but with both years if they differ, for a span that may be of any length.
pub fn Span.text_with_each_year(self, today: Day) -> Text {
  if date_of(@first).year == date_of(@last).year { return @text(today) }
  "{day_text_with_year(@first)} – {day_text_with_year(@last)}"
}

pub fn Span.text_with_year(self) -> Text { "{@text_without_year()} {date_of(@last).year}" }

fn Span.text_without_year(self) -> Text {
  (from, to) = (date_of(@first), date_of(@last))
  if from == to { return day_text(@first) }
  if from.year_month() == to.year_month() { return "{from.day}–{day_text(@last)}" }
  "{day_text(@first)} – {day_text(@last)}"
}

expect Span { first: 0, last: 0 }.text_with_year() == "1 Jan 1970"
expect Span { first: 2, last: 4 }.text(0) == "3–5 Jan"
expect Span { first: 30, last: 31 }.text(364) == "31 Jan – 1 Feb"
expect Span { first: 30, last: 31 }.text(365) == "31 Jan – 1 Feb 1970"
expect Span { first: 364, last: 365 }.text(0) == "31 Dec – 1 Jan 1971"
