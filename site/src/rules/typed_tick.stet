// What the secretary types to tick someone: part of a name, and perhaps periods, as in "11A 5-6".
// It may go on with "until" and a last day, or with "back".
import time { Date }
import ./away { When }
import ./holidays { Holiday }
import ./names { name_contains, single_spaced }
import ./school { Period }
import ./typed_day { DayRefusal, read_day }
import ./until_and_back { Span, back_on, out_through }

// The days that a tick is for.
pub type Extent = open_day(When) | days(Span)

pub type Reading = tick(name: Text, Extent) | refused(reason: Text)

pub fn read_tick(
  typed: Str,
  names: [Text],
  period_count: Period,
  open_day: Date,
  holidays: Set<Holiday>,
) -> Reading {
  plain = read_name_and_periods(typed, names, period_count)
  spaced = single_spaced(typed)
  words = spaced.split(' ').list()
  at = words.find_last_where(word => word.lower_ascii() is "until" | "back") else return plain
  (who, day) = (words[..at].join(" "), words[at + 1..].join(" "))
  if who.is_blank() or is_in_a_name(typed, names) { return plain }

  is_until = words[at].equals_no_case_ascii("until")
  is_open_day = day.is_blank() and not is_until
  date = (if is_open_day { open_day } else { read_day(day, open_day) }) catch refusal {
    // Unless a day follows, the word may be part of a name, as in "Jo Back 3".
    is_name = refusal == :unreadable and is_in_a_name(words[..=at].join(" "), names)
    return if is_name { plain } else { :refused(refusal.reason()) }
  }

  match read_name_and_periods(who, names, period_count) {
    :tick(name, :open_day(when)) if is_until =>
      :tick(name, :days(out_through(when, open_day, date, holidays)))
    :tick(name, :open_day(:all_day)) => :tick(name, :days(back_on(date, holidays)))
    :tick(_, _) => :refused("Back unticks the whole spell, so leave out the periods.")
    refused => refused
  }
}

fn is_in_a_name(text: Str, names: [Text]) -> Bool { names.any(known => name_contains(known, text)) }

// The name is as much of the text as is found in one of `names`, so "Year 3" can be a class.
fn read_name_and_periods(typed: Str, names: [Text], period_count: Period) -> Reading {
  spaced = single_spaced(typed)
  words = spaced.split(' ').list()
  for count in reverse 1..=words.size {
    (name, rest) = (words[..count].join(" "), words[count..].join(" "))
    if not is_in_a_name(name, names) { continue }
    if not rest.bytes.any(byte => byte.is_digit()) { break }
    return read_periods(name, rest.replace("–", "-"), period_count)
  }

  :tick(spaced, :open_day(:all_day))
}

fn read_periods(name: Str, periods: Str, period_count: Period) -> Reading {
  (start, end) = periods.cut('-')
  (from, to) = (start.trim(), (end else start).trim())
  if not (is_number(from) and is_number(to)) {
    return :refused("After the name, give one period or a range, such as 2 or 2-3.")
  }

  first = period_of(from, period_count) else return no_such_period(from, period_count)
  last = period_of(to, period_count) else return no_such_period(to, period_count)
  if first > last {
    return :refused("{first}-{last} runs backwards. Put the earlier period first.")
  }

  :tick(name, :open_day(if first == last { :during(first) } else { :between(first, last) }))
}

fn is_number(text: Str) -> Bool {
  not text.is_empty() and text.bytes.all(byte => byte.is_digit())
}

fn period_of(digits: Str, period_count: Period) -> Period? {
  number = try digits.to_int()
  if number <= period_count { Period.of(number) } else { none }
}

fn no_such_period(digits: Str, period_count: Period) -> Reading {
  :refused("There's no period {digits}. The day runs from period 1 to {period_count}.")
}
