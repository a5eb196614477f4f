import time
import ./planning { failure }

fn day_of(year: Int, month: Int, day: Int) -> Day { time.Date { year, month, day }.day_number() }

fn closed_text(first: Day, last: Day, today: Day) -> Text {
  Failure { ..failure(:sensor, "god1", first), closed_on: last }.days_text(today)
}

test "a failure names both years just when it ends in another than it began" {
  (in_2027, in_2028) = (day_of(2027, 6, 1), day_of(2028, 6, 1))
  expect closed_text(day_of(2027, 12, 20), day_of(2028, 1, 5), each(in_2028, in_2028 + 365))
    == "on 20 Dec 2027 – 5 Jan 2028"
  expect closed_text(day_of(2027, 3, 1), day_of(2027, 3, 5), in_2027) == "on 1–5 Mar"
  expect closed_text(day_of(2027, 3, 1), day_of(2027, 3, 5), in_2028) == "on 1–5 Mar 2027"
}

// Reads "1", "1 Mar" or "1 Mar 2027" as a person would, taking what's left out from `context`.
fn read_day(text: Str, context: Day) -> Day {
  (words, near) = (text.words().list(), days.date_of(context))
  month = if words.get(1) is some(name) {
    1 + (time.month_names.find_where(it => it.starts_with(name)) else panic("that's no month"))
  } else {
    near.month
  }

  year = words.get(2)?.to_int() else near.year
  day_of(year, month, words[0].to_int() else panic("that's no day"))
}

type Gap = Int where 0 <= it <= 1200

test "whoever reads a failure's days gets back those on which it began and ended" (
  start: Gap,
  length: Gap,
  since: Gap,
) {
  first: Day = day_of(2027, 1, 1) + start
  last: Day = first + length
  today: Day = last + since
  text = closed_text(first, last, today)
  (from, to) = (text.strip_prefix("on ") else "").cut_text("–")
  read_last = read_day(to else from, today)
  expect (read_day(from, read_last), read_last) == (first, last)

  open = failure(:sensor, "god1", first).days_text(today)
  expect read_day(open.strip_prefix("since ") else "", today) == first
}
