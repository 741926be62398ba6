// Who is out of school on one day, and for which periods. It serves for both staff and classes.
import ./school { Period, max_periods }

pub type When =
  | all_day
  | during(Period)
  | between(first: Period, last: Period)
  | among(List<Period>)

pub fn When.includes(self, period: Period) -> Bool {
  // Other claims rely on this, so it's pinned down here. A range takes in both of its ends.
  claim if self is :all_day { result }
  claim if self is :during(only) { result == (period == only) }
  claim if self is :between(first, last) { result == not (period < first or period > last) }
  claim if self is :among(listed) {
    result == any one in listed { one == period }
  }

  match self {
    :all_day => true
    :during(only) => only == period
    :between(first, last) => first <= period <= last
    :among(listed) => listed.has(period)
  }
}

// A whole day is every period that a school could have, so it's still whole if the day gets longer.
pub data Away<Who: Key> { periods: Map<Who, Set<Period>> = Map() }

pub fn Away.has<Who: Key>(self, who: Who, period: Period) -> Bool {
  @periods.get(who) is some(periods) and periods.has(period)
}

pub fn Away.mark<Who: Key + Copy>(edit self, who: Who, when: When) {
  from who

  claim every anyone: Who {
    every period: Period {
      @has(anyone, period)
        == ((old self).has(anyone, period) or (anyone == who and when.includes(period)))
    }
  }

  edit periods = @periods.get_or_insert(who, Set())
  for period in 1..=max_periods {
    invariant every done: Period {
      done >= period or periods.has(done) or not when.includes(done)
    }

    invariant every other: Period {
      when.includes(other) or periods.has(other) == (old self).has(who, other)
    }

    if when.includes(period) { periods.add(period) }
  }
}

pub fn Away.unmark<Who: Key>(edit self, who: Who, when: When) {
  claim every anyone: Who {
    every period: Period {
      @has(anyone, period)
        == ((old self).has(anyone, period) and not (anyone == who and when.includes(period)))
    }
  }

  match when {
    :all_day => @periods.swap_remove(who)
    else => if edit @periods.get(who) is some(periods) {
      periods.retain(period => not when.includes(period))
    }
  }
}
