// Retention periods, and the day on which each one ends.
import time { Date }

pub table Unit | singular: Str {
  days         | "day"
  months       | "month"
  years        | "year"
}

pub type Count = Int where it >= 0
pub data Period { count: Count, unit: Unit }

Period is Shown {
  fn text(self) -> Text {
    "{@count} {if @count == 1 { @unit.singular } else { @unit.name }}"
  }
}

// Reads a period such as "7 years", "1 month" or "90 days".
pub fn Period.read(text: Str) -> Period? {
  [digits, word] = text.words().list() else return none
  name = word.lower_ascii()
  Period {
    count: try Count.of(try digits.parse_digits(10)),
    unit: try Unit.all.first_where(unit => name == unit.name or name == unit.singular),
  }
}

spec fn month_number(date: Date) -> Int { date.year * 12 + date.month }

// Whether a period that starts on `start` has `last` as its last day. A period of months or years
// ends on the same day of the month, or on the last day of a month that's too short to have it.
pub spec fn Period.ends_on(self, start: Date, last: Date) -> Bool {
  has_same_day = last.day == min(start.day, time.month_length(last.year, last.month))
  match @unit {
    :days => time.epoch_day(last) == time.epoch_day(start) + @count
    :months => month_number(last) == month_number(start) + @count and has_same_day
    :years => last.year == start.year + @count and last.month == start.month and has_same_day
  }
}

// Returns the period's last day, or none if that's after the year 9999.
pub fn Period.last_day(self, start: Date) -> Date? {
  claim if result is some(last) { @ends_on(start, last) }
  claim if result is none {
    every last: Date { not @ends_on(start, last) }
  }

  // Nothing runs out before its trigger has happened.
  claim if result is some(last) { time.epoch_day(last) >= time.epoch_day(start) }

  match @unit {
    :days => start.plus_days(@count)
    :months => start.plus_months(@count)
    :years => start.plus_months(try @count.checked_mul(12))
  }
}

// How long something has to be kept. The cases are in order, from the shortest to the longest.
pub type End =
  | through(Date)  // It's kept on this day, and may go on the next.
  | undetermined   // There's no date yet.
  | forever

// An End as a number, so that a later one is larger. A date's rank is its day number.
pub type Rank = Int

pub const no_rank = -719_529         // The day before 0000-01-01, for what nothing has ever kept.
const undetermined_rank = 2_932_897  // The day after 9999-12-31.

pub fn End.rank(self) -> Rank {
  match self {
    :through(last) => last.day_number()
    :undetermined => undetermined_rank
    :forever => undetermined_rank + 1
  }
}

pub fn End.of_rank(rank: Rank) -> End {
  require no_rank < rank <= undetermined_rank + 1
  claim result.rank() == rank

  if rank < undetermined_rank { return :through(Date.from_day_number(rank)) }
  if rank == undetermined_rank { :undetermined } else { :forever }
}

// Whether something with this end still has to be kept on a date.
pub spec fn End.lasts_to(self, on: Date) -> Bool {
  if self is :through(last) { time.epoch_day(on) <= time.epoch_day(last) } else { true }
}

pub proof fn ranks_compare_with_dates(end: End, on: Date) {
  claim end.lasts_to(on) == (end.rank() >= on.day_number())
}

// Whether something with this end is kept longer than something with the other.
pub spec fn End.outlasts(self, other: End) -> Bool {
  match self {
    :through(last) => other is :through(sooner) and time.epoch_day(sooner) < time.epoch_day(last)
    :undetermined => other is :through(_)
    :forever => other is not :forever
  }
}

pub proof fn ranks_compare_as_ends(one: End, other: End) {
  claim one.outlasts(other) == (one.rank() > other.rank())
  claim (one == other) == (one.rank() == other.rank())
}
