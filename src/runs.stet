// How runs and their files are named.
import time

// A whole hour in UTC, counted from 1970, in a year of four digits. It's written as 2027010812.
pub type RunTime = distinct Int where -17_268_672 <= Int(it) <= 70_389_527

// A year. Without some limit, a total over the hours could overflow.
pub const max_hour = 366 * 24

// A forecast hour, counted from the start of its run.
pub type Hour = Int where 0 <= it <= max_hour

pub RunTime is Shown, FromText {
  misfit = "must be a date and an hour, as in 2027010812"

  fn text(self) -> Text {
    claim RunTime.parse(result) == self

    date = time.date(@moment())
    hour = Int(self).floor_mod(24)
    proof time.date_round_trip_from_day(Int(self).floor_div(24))
    prove time.epoch_day(date) == Int(self).floor_div(24)
    proof digits_read_back(date.year, date.month, date.day, hour)
    "{date.year.zero_pad(4)}{date.month.zero_pad(2)}{date.day.zero_pad(2)}{hour.zero_pad(2)}"
  }

  fn read(text: Str) -> RunTime? { RunTime.parse(text) }
}

pub fn RunTime.parse(text: Str) -> RunTime? {
  if text.size != 10 { return none }
  digits = try text.parse_digits(10)
  date = try time.Date.of(digits / 1_000_000, digits / 10_000 % 100, digits / 100 % 100)
  hour = try time.Hour.of(digits % 100)
  RunTime(date.day_number() * 24 + hour)
}

pub fn RunTime.moment(self) -> Moment { Moment.from_seconds(Int(self) * 3600) }

// Which of the ensemble's files something is.
pub data FileId { run: RunTime, member: Size, hour: Hour }

// Where the file belongs, below the inbox.
pub fn FileId.path(self) -> Text { "{member_folder(@run, @member)}/{file_name(@hour)}" }

pub fn member_folder(run: RunTime, member: Size) -> Text { "{run}/m{member.zero_pad(2)}" }
pub fn file_name(hour: Hour) -> Text { "f{hour.zero_pad(3)}.txt" }

// Whether it's the name of a member's folder, with this number or above. That may not fit an Int.
pub fn is_member_from(name: Str, lowest: Int) -> Bool {
  digits = name.strip_prefix("m") else return false
  digits.bytes.all(c => c.is_digit()) and match digits.to_int() {
    some(number) => number >= lowest and digits == number.zero_pad(2)
    none => not digits.is_empty() and not digits.starts_with("0")
  }
}

// The parts of a run's name, written side by side, are one number of ten digits.
proof fn digits_read_back(year: Int, month: Int, day: Int, hour: Int) {
  require 0 <= year <= 9999, 0 <= month <= 99, 0 <= day <= 99, 0 <= hour <= 99

  spec name =
    zero_padded(year, 4) + zero_padded(month, 2) + zero_padded(day, 2) + zero_padded(hour, 2)
  claim name.size == 10
  claim name.parse_digits(10) == year * 1_000_000 + month * 10_000 + day * 100 + hour

  number_reads_back(year, 4)
  two_more_digits(zero_padded(year, 4), month)
  two_more_digits(zero_padded(year, 4) + zero_padded(month, 2), day)
  two_more_digits(zero_padded(year, 4) + zero_padded(month, 2) + zero_padded(day, 2), hour)
}

proof fn two_more_digits(digits: [u8], number: Int) {
  require 0 <= number <= 99

  spec added = zero_padded(number, 2)
  claim added.size == 2 and every c in added { '0' <= c <= '9' }
  claim value_of_digits(digits + added, 10) == value_of_digits(digits, 10) * 100 + number
}
