// What the secretary types to tick someone: part of a name, and perhaps periods, as in "11A 5-6".
import text_search
import ./away { When }
import ./school { Period }

pub type Reading = tick(name: Text, When) | refused(reason: Text)

// The name is as much of the text as is found in one of `names`, so "Year 3" can be a class.
pub fn read_tick(typed: Str, names: [Text], period_count: Period) -> Reading {
  words = typed.trim().split(' ').list()
  for count in reverse 1..=words.size {
    (name, rest) = (words[..count].join(" "), words[count..].join(" "))
    if not names.any(known => text_search.contains(known, name.trim())) { continue }
    if not rest.bytes.any(byte => byte.is_digit()) { break }
    return read_periods(name.trim(), rest.replace("–", "-"), period_count)
  }

  :tick(typed.trim(), :all_day)
}

fn read_periods(name: Str, periods: Str, period_count: Period) -> Reading {
  (start, end) = periods.cut('-')
  (from, to) = (start.trim(), (end else start).trim())
  if not (is_number(from) and is_number(to)) {
    return :refused("After the name, give one period or a range, such as 2 or 2-3.")
  }

  first = period_of(from, period_count) else return no_such_period(from, period_count)
  last = period_of(to, period_count) else return no_such_period(to, period_count)
  if first > last {
    return :refused("{first}-{last} runs backwards. Put the earlier period first.")
  }

  :tick(name, if first == last { :during(first) } else { :between(first, last) })
}

fn is_number(text: Str) -> Bool {
  not text.is_empty() and text.bytes.all(byte => byte.is_digit())
}

fn period_of(digits: Str, period_count: Period) -> Period? {
  number = try digits.to_int()
  if number <= period_count { Period.of(number) } else { none }
}

fn no_such_period(digits: Str, period_count: Period) -> Reading {
  :refused("There's no period {digits}. The day runs from period 1 to {period_count}.")
}
