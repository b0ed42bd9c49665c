// Times as the clock on the salon's wall shows them, to the minute.
import json { Json }
import time { Date }
import zone

pub const minutes_per_day = 24 * 60

// Minutes since midnight. The last value is the midnight that ends the day.
pub type Minute = Int where 0 <= it <= minutes_per_day

pub data Now { date: Date, minute: Minute }

// How much of a day has gone by.
pub fn Now.minute_on(self, date: Date) -> Minute {
  if date > @date { 0 } else if date == @date { @minute } else { minutes_per_day }
}

// The minutes from `start` up to, but not including, `end`.
pub data Span { start: Minute, end: Minute } where start < end
pub Span is Json

pub fn Span.has(self, minute: Int) -> Bool { @start <= minute < @end }
pub fn Span.overlaps(self, other: Span) -> Bool { @start < other.end and other.start < @end }
pub fn Span.covers(self, other: Span) -> Bool { @start <= other.start and other.end <= @end }
pub fn Span.text(self) -> Text { "{time_text(@start)}-{time_text(@end)}" }

// The minutes at which something may begin, including both ends.
pub data Window { earliest: Minute, latest: Minute } where earliest <= latest

pub fn Window.has(self, minute: Int) -> Bool { @earliest <= minute <= @latest }

pub fn date_text(date: Date) -> Text { zone.format("%A %-d %B %Y", date.start_of_day()) }
pub fn time_text(minute: Minute) -> Text { "{minute / 60}:{(minute % 60).zero_pad(2)}" }

// Reads "9" or "17:30".
pub fn parse_time(text: Str) -> Minute? {
  (hour_digits, after_colon) = text.trim().cut(':')
  minute_digits = after_colon else "00"
  hour = try hour_digits.parse_digits(10)
  minute = try minute_digits.parse_digits(10)
  if hour > 24 or minute > 59 or minute_digits.size != 2 { return none }
  Minute.of(hour * 60 + minute)
}

// Reads "9-17:30".
pub fn parse_span(text: Str) -> Span? {
  (first, second) = text.cut('-')
  start = try parse_time(first)
  end = try parse_time(try second)
  if start < end { Span { start, end } } else { none }
}

test "a span reads back as it's written" (span: Span) { expect parse_span(span.text()) == span }

expect parse_span(" 9 - 17:30 ") == Span { start: 540, end: 1050 }
expect parse_span(each("", "9", "9-5", "9-9", "9:5-12", "9:60-12", "9-24:01", "-1-9")) is none
