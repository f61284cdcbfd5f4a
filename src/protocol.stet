// Reads a researcher's request. README.md describes each one.
import time
import ./filling { Basis }
import ./periods { Period, UtcOffset }

const max_days = 366

// Both days are included.
pub data Days { first: time.Date, last: time.Date }

pub fn Days.dates(self) -> List<time.Date> { @first.through(@last) }

pub fn Days.periods(self, offset: UtcOffset) -> List<Period> {
  // **Days.** They run from the first day's local midnight to the last's end, with none left out.
  claim result.size == 48 * max(time.days_between(@first, @last) + 1, 0)
  claim every index, period in result {
    period.start.micros() == periods.start_of(@first, offset, index)
  }

  var all = List<Period>()
  for done, date in @dates() {
    invariant all.size == 48 * done

    all.append(periods.of_day(date, offset))
  }

  all
}

pub type Request =
  | status
  | periods(Basis, Days)
  | days(Basis, Days)
  | total(Basis, Days)
  | export(Days)

pub fn Request.day_count(self) -> Int {
  match self {
    :status => 0
    :periods(_, days) | :days(_, days) | :total(_, days) | :export(days) =>
      time.days_between(days.first, days.last) + 1
  }
}

// The client gets "ERR" and the case's name.
pub type Rejection =
  | unknown  // There's no such request.
  | dates    // It needs one date, or two in order.
  | long     // It covers too many days.

pub fn parse(line: [u8]) -> Request fails Rejection {
  words = (line.utf8() else fail :unknown).words().list()
  match words {
    ["STATUS"] => :status
    ["EXPORT", ..] => :export(parse_days(words[1..]))
    ["NET", ..] => parse_report(words[1..], :net)
    else => parse_report(words, :plain)
  }
}

// These have both a plain form and a net one.
fn parse_report(words: [Str], basis: Basis) -> Request fails Rejection {
  match words {
    ["PERIODS", ..] => :periods(basis, parse_days(words[1..]))
    ["DAYS", ..] => :days(basis, parse_days(words[1..]))
    ["TOTAL", ..] => :total(basis, parse_days(words[1..]))
    else => fail :unknown
  }
}

fn parse_days(words: [Str]) -> Days fails Rejection {
  if words.size is not 1 | 2 { fail :dates }
  first = time.Date.parse(words[0]) else fail :dates
  last = time.Date.parse(words[words.size - 1]) else fail :dates
  if last < first { fail :dates }
  if time.days_between(first, last) >= max_days { fail :long }
  Days { first, last }
}

expect parse("PERIODS 2028-01-01 2028-12-31") is :periods(:plain, _)
expect parse("PERIODS 2028-01-01 2029-01-01") fails :long
expect parse("PERIODS 2027-01-02 2027-01-01") fails :dates
expect parse("PERIODS 2027-02-29") fails :dates
expect parse("PERIODS") fails :dates
expect parse("") fails :unknown
expect parse("NET PERIODS 2028-01-01 2029-01-01") fails :long
expect parse("NET") fails :unknown
expect parse("NET NET PERIODS 2027-01-01") fails :unknown
expect parse("NET EXPORT 2027-01-01") fails :unknown
expect parse("NET TOTAL 2028-01-01 2028-12-31").day_count() == 366
